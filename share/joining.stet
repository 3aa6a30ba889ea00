// Whether people can create their own accounts. If not, a producer or an admin invites each one.
pub const anyone_may_join = false
