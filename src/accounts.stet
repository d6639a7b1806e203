// Logging in and out, and the accounts that administrators hand out. Nobody signs up by themselves.
import error
import json { Json }
import server/account
import server/http { Anyone, Created, NoLimit, Reply, Request, Response, SignedIn, Staff }
import server/members
import server/verbs { Verbs }
import ./access { Role }
import ./repeats
import ./state { database }

pub fn add_routes(edit router: http.Router<Text>) {
  router.write("POST /logout", log_out)
  router.read("GET /people", list_people)
  router.write("PATCH /people/:id", change_person)

  // These hash a password, so they get a longer time limit.
  router.with(members.slow, group => {
    group.write("POST /login", log_in)
    group.write("PUT /me/password", change_password)
    group.write("POST /people", add_person)
  })
}

// server/members limits this itself.
fn log_in(_: Anyone<NoLimit>, request: Request) -> Response {
  members.log_in_by_name(request, database)
}

fn log_out(caller: SignedIn<Text>, request: Request) -> Response {
  members.log_out(request, caller, database)
}

data Passwords is Json { old_password: account.Password, new_password: account.Password }

fn change_password(caller: SignedIn<Text>, request: Request, given: Passwords) -> Response {
  Passwords { old_password, new_password } = given
  key = request.header_bytes("idempotency-key")
  members.new_password(request, caller, old_password, new_password, database, (draft, member) => {
    if key is some(sent) { repeats.use_password_key(edit draft.state, draft.tx, sent) }
    http.json_of(200, person(member))
  })
}

data Person is Json { id: Text, name: Text, role: Role, disabled: Bool }
data People is Json { people: List<Person> }

fn person(member: members.Member) -> Person {
  role = access.role_with_rank(member.role)
  Person { id: member.id, name: member.name, role, disabled: member.disabled }
}

fn list_people(_: SignedIn<Text>) -> People {
  People { people: database.members().list().items.map(person) }
}

data NewPerson is Json { name: Text, password: Text, role: Role }

fn add_person(caller: Staff<Text>, request: Request, new: NewPerson) -> Response {
  password = members.hash_password(new.password, database)
  database.write(request, caller, (_, tx) => {
    member = members.add_account(edit tx, new.name, password, database)
    members.set_role(edit tx, member.id, new.role.rank, members.as_staff(caller), database)
    Created(person(error.found(tx.members.get(member.id)))).respond()
  })
}

data PersonChange is Json { role: Role? = none, disabled: Bool? = none }

fn change_person(caller: Staff<Text>, request: Request, id: Str, change: PersonChange) -> Response {
  database.write(request, caller, (_, tx) => {
    permission = access.permit_account_change(tx, id)
    if change.role is some(role) {
      members.set_role(edit tx, id, role.rank, permission, database)
    }

    match change.disabled {
      some(true) => members.disable(edit tx, id, permission, database)
      some(false) => members.enable(edit tx, id, permission, database)
      none => {}
    }

    http.json_of(200, person(error.found(tx.members.get(id))))
  })
}
