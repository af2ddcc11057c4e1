// Whether people can create their own accounts. Any account can read the cooperative's business, so
// the general secretary invites each person.
pub const anyone_may_join = false
