// Who may do what. Everyone works for the city, so anyone who is signed in may read its records.
// A route for reviewers takes `http.Staff`.

// A role can do all that a lower one can. Accounts store the rank, so it mustn't change.
pub table Role | rank: Int {
  crew         | 0
  reviewer     | 1
  admin        | 2
}

pub fn is_reviewer(rank: Int) -> Bool { rank >= Role.reviewer.rank }
