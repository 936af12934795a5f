// Accounts. Nobody signs up by themselves: an admin adds each crew and reviewer.
import json { Json }
import server/account
import server/http { Anyone, NoLimit, Request, Response, SignedIn, Staff }
import server/members
import server/verbs { Verbs }
import ./access { Role }
import ./state { database }

pub fn add_routes(edit router: http.Router<Text>) {
  router.write("POST /logout", log_out)
  router.read("GET /members", list)
  router.write("POST /members/:id/disable", disable)

  // These hash a password, so they get a longer time limit.
  router.with(members.slow, group => {
    group.write("POST /login", log_in)
    group.write("POST /password", change_password)
    group.write("POST /members", add)
  })
}

// server/members limits the attempts itself.
fn log_in(_: Anyone<NoLimit>, request: Request) -> Response {
  members.log_in_by_name(request, database)
}

fn log_out(caller: SignedIn<Text>, request: Request) -> Response {
  members.log_out(request, caller, database)
}

data NewPassword is Json { old_password: account.Password, password: account.Password }

fn change_password(caller: SignedIn<Text>, request: Request, new: NewPassword) -> Response {
  members.new_password(request, caller, new.old_password, new.password, database, (_, member) => {
    member.to_response()
  })
}

data NewMember is Json { name: Text, password: Text, role: Role }
data MemberView is Json { id: Text, name: Text, role: Role, disabled: Bool = false }
data MemberList is Json { members: List<MemberView> }

fn add(caller: Staff<Text>, request: Request, new: NewMember) -> Response {
  access.require_admin(caller)
  hash = members.hash_password(new.password, database)
  database.write(request, caller, (_, tx) => {
    member = members.add_account(edit tx, new.name, hash, database)
    members.set_role(edit tx, member.id, new.role.rank, members.as_staff(caller), database)
    http.json_of(201, MemberView { id: member.id, name: member.name, role: new.role })
  })
}

fn list(_: Staff<Text>) -> MemberList {
  MemberList {
    members: database.members().list().items.map(member => MemberView {
      id: member.id,
      name: member.name,
      role: access.role_of(member.role),
      disabled: member.disabled,
    }),
  }
}

// An account is disabled and not removed, since the records say who uploaded and reviewed what.
fn disable(caller: Staff<Text>, request: Request, id: Str) -> Response {
  access.require_admin(caller)
  database.write(request, caller, (_, tx) => {
    members.disable(edit tx, id, members.as_staff(caller), database)
    http.empty(204)
  })
}
