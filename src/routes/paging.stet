// How every list is asked for and sent.
import json { Json }
import server/http

pub type PageSize = Int where 1 <= it <= 200

pub data Wanted { cursor: Text = "", limit: PageSize = 50 }
pub Wanted is http.Query

// `next` is the cursor for the following page, and is left out of the last one.
pub data Page<T> { items: List<T>, next: Text? }
pub Page<T: Json> is Json
