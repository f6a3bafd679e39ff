// Signing up, logging in, and handing out roles.
import error
import json { Json }
import server/account
import server/http { Anyone, NoLimit, Request, Response, SignedIn, Staff }
import server/members { Member }
import server/verbs { Verbs }
import /src/access { Author, Role }
import /src/state { database }
import ./paging { Page, Wanted }

pub fn add_routes(edit router: http.Router<Text>) {
  router.write("POST /logout", log_out)
  router.read("GET /people", list)
  router.write("PUT /people/:id/role", set_role)

  // These hash a password, so they get a longer time limit.
  router.with(members.slow, group => {
    group.write("POST /join", join)
    group.write("POST /login", log_in)
    group.write("POST /password", change_password)
  })
}

data Person is Json { id: Text, name: Text, role: Role }

fn person(member: Member) -> Person {
  Person { id: member.id, name: member.name, role: access.role_with_rank(member.role) }
}

// server/members limits the rate of these two itself.
fn join(_: Anyone<NoLimit>, request: Request) -> Response {
  members.sign_up_and_log_in(request, members.login_in(request, "name"), database, (_, member) => {
    http.json_of(201, person(member.to_member()))
  })
}

fn log_in(_: Anyone<NoLimit>, request: Request) -> Response {
  members.log_in(request, members.login_in(request, "name"), database, (_, member) => {
    http.json_of(200, person(member))
  })
}

fn log_out(caller: SignedIn<Text>, request: Request) -> Response {
  members.log_out(request, caller, database)
}

data Passwords is Json { old_password: account.Password, password: account.Password }

fn change_password(caller: SignedIn<Text>, request: Request, given: Passwords) -> Response {
  members.new_password(
    request,
    caller,
    given.old_password,
    given.password,
    database,
    (_, member) => { http.json_of(200, person(member)) },
  )
}

fn list(_: Author, wanted: Wanted) -> Page<Person> {
  page = database.members().list(wanted.cursor, wanted.limit)
  Page { items: page.items.map(person), next: page.next }
}

data NewRole is Json { role: Role }

fn set_role(admin: Staff<Text>, request: Request, id: Str, new: NewRole) -> Response {
  database.write(request, admin, (_, tx) => {
    members.set_role(edit tx, id, new.role.rank, members.as_staff(admin), database)
    http.json_of(200, person(error.found(tx.members.get(id))))
  })
}
