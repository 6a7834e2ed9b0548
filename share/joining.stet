// Whether people can create their own accounts. They can't, since a stranger's reports would skew
// the ranking, so a lead invites each tutor.
pub const anyone_may_join = false
