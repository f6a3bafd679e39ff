// Creating accounts, logging in, and handing out roles.
import error
import json { Json }
import server/account
import server/http { Anyone, NoLimit, Request, Response, SignedIn, Staff }
import server/members { Member }
import server/verbs { Verbs }
import /src/access { Author, Role, refuse_unless }
import /src/state { database }
import ./paging { Page, Wanted }

pub fn add_routes(edit router: http.Router<Text>) {
  router.write("POST /logout", log_out)
  router.read("GET /people", list)
  router.write("PUT /people/:id/role", set_role)

  // These hash a password, so they get a longer time limit.
  router.with(members.slow, group => {
    group.write("POST /people", add)
    group.write("POST /login", log_in)
    group.write("POST /password", change_password)
  })
}

data Person is Json { id: Text, name: Text, role: Role }

fn person(member: Member) -> Person {
  Person { id: member.id, name: member.name, role: access.role_with_rank(member.role) }
}

// `sign_up` has the rules for names and passwords. Its change is made for the new person, so the
// admin is looked up again, in case their role was lowered while the password was being hashed.
fn add(admin: Staff<Text>, request: Request) -> Response {
  members.sign_up(request, members.login_in(request, "name"), database, (draft, member) => {
    if draft.tx.members.get(admin.id)?.role != Role.admin.rank {
      fail error.forbidden("that takes the role of admin")
    }

    http.json_of(201, person(member.to_member()))
  })
}

// server/members limits the rate of this itself.
fn log_in(_: Anyone<NoLimit>, request: Request) -> Response {
  members.log_in(request, members.login_in(request, "name"), database, (_, member) => {
    http.json_of(200, person(member))
  })
}

fn log_out(caller: SignedIn<Text>, request: Request) -> Response {
  members.log_out(request, caller, database)
}

data Passwords is Json { old_password: account.Password, password: account.Password }

fn change_password(caller: SignedIn<Text>, request: Request, given: Passwords) -> Response {
  members.new_password(
    request,
    caller,
    given.old_password,
    given.password,
    database,
    (_, member) => { http.json_of(200, person(member)) },
  )
}

fn list(_: Author, wanted: Wanted) -> Page<Person> {
  page = database.members().list(wanted.cursor, wanted.limit)
  Page { items: page.items.map(person), next: page.next }
}

data NewRole is Json { role: Role }

fn set_role(admin: Staff<Text>, request: Request, id: Str, new: NewRole) -> Response {
  database.write(request, admin, (_, tx) => {
    refuse_unless(tx, :admin)

    // A staff permission covers no admin, so it's what refuses those who lower themselves.
    lowers_another = id != tx.user_id and new.role is not :admin
    permission = if lowers_another { members.allowed_by_app() } else { members.as_staff(admin) }
    members.set_role(edit tx, id, new.role.rank, permission, database)
    http.json_of(200, person(error.found(tx.members.get(id))))
  })
}
