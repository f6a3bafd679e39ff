// An adjustment as clients see it. These are apart from the stored types, so that either can
// change.
import error
import json { Json }
import time { Timestamp }
import server/http { Response }
import /src/adjustment { Act, Adjustment, Correction, Status }
import /src/period { timestamp_of }
import /src/staffing { Assessment }
import /src/state { State }

pub data ActView is Json { by: Text, at: Moment, note: Text }

pub fn act_view(act: Act) -> ActView { ActView { by: act.by, at: act.at, note: act.note } }

pub data AssessmentView is Json {
  agents_moved: Int,
  limit: Int,
  is_large: Bool,
  is_late: Bool,
  undoes_signature: Bool,
}

pub fn assessment_view(assessment: Assessment) -> AssessmentView {
  Assessment { agents_moved, limit, is_late, undoes_signature } = assessment
  AssessmentView { agents_moved, limit, is_large: assessment.is_large(), is_late, undoes_signature }
}

pub data CorrectionView { old_cause: Text, new_cause: Text, by: Text, at: Moment, note: Text }

pub CorrectionView is Json {
  old_cause as "old"
  new_cause as "new"
}

fn correction_view(correction: Correction) -> CorrectionView {
  Correction { old_cause, new_cause, act } = correction
  CorrectionView { old_cause, new_cause, by: act.by, at: act.at, note: act.note }
}

// `is_frozen` says that its period has begun, after which it can't enter or leave the forecast,
// except by being revised. An open revision isn't frozen until its `changes_from` begins.
pub data AdjustmentView is Json {
  id: Text,
  status: Status,
  is_frozen: Bool,
  authors: List<Text>,
  causes: List<Text>,
  from: Timestamp,
  to: Timestamp,
  calls: Int,
  replaces: List<Text>,
  changes_from: Timestamp?,
  submission: ActView,
  assessment: AssessmentView?,
  approval: ActView?,
  signature: ActView?,
  ending: ActView?,
  merged_into: Text?,
  revised_into: Text?,
  corrections: List<CorrectionView>,
}

pub fn adjustment_view(
  state: State,
  id: Str,
  adjustment: Adjustment,
  now: Moment,
) -> AdjustmentView {
  terms = adjustment.terms
  freezes_at = if adjustment.status.is_open {
    adjustment.first_change()
  } else {
    adjustment.period().from
  }

  AdjustmentView {
    id,
    status: adjustment.status,
    is_frozen: state.has_begun(freezes_at, now),
    authors: terms.authors,
    causes: terms.causes,
    from: timestamp_of(adjustment.period().from),
    to: timestamp_of(adjustment.period().to),
    calls: terms.spread.total,
    replaces: terms.replaces,
    changes_from: terms.changes_from.map(timestamp_of),
    submission: act_view(terms.submission),
    assessment: adjustment.assessment.map(assessment_view),
    approval: adjustment.approval.map(act_view),
    signature: adjustment.signature.map(act_view),
    ending: adjustment.ending.map(act_view),
    merged_into: adjustment.merged_into,
    revised_into: adjustment.revised_into,
    corrections: adjustment.corrections.map(correction_view),
  }
}

pub fn adjustment_reply(status: u16, state: State, id: Str, now: Moment) -> Response {
  http.json_of(status, adjustment_view(state, id, error.found(state.adjustments.get(id)), now))
}
