// Whether people can create their own accounts. Every account can read the newcomers' phone
// numbers, so this has to stay false, and an owner invites each person.
pub const anyone_may_join = false
