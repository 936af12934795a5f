// Who may do what. Everyone works for the city, so anyone who is signed in may read its records.
// A route for reviewers takes `http.Staff`.
import error
import server/http

// A role can do all that a lower one can. Accounts store the rank, so it mustn't change.
pub table Role | rank: Int {
  crew         | 0
  reviewer     | 1
  admin        | 2
}

pub fn is_reviewer(rank: Int) -> Bool { rank >= Role.reviewer.rank }

pub fn role_of(rank: Int) -> Role {
  Role.all.first_where(role => role.rank == rank) else panic("an account's rank is a role's")
}

pub fn require_admin(caller: http.Staff<Text>) {
  if caller.role < Role.admin.rank { fail error.forbidden("only an admin manages accounts") }
}
