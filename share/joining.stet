// Whether people can create their own accounts. They can't, since this app moves cash.
pub const anyone_may_join = false
