// Each account has one role, which is saved as its rank. An export that takes `Staff` in place of
// `User` is only for general secretaries. Being a branch's secretary isn't a rank, since it's an
// appointment to one branch, so that's kept in `State.secretaries`.

// The gap is for roles that are added later, since a saved rank can't change its meaning.
pub table Role      | rank: Int | title: Str {
  member            | 0         | "Member"
  general_secretary | 5         | "General secretary"
}

pub fn with_rank(rank: Int) -> Role {
  if rank >= Role.general_secretary.rank { :general_secretary } else { :member }
}
