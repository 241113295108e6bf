// Whether people can create their own accounts. Here a lead has to invite each of them, since one
// stranger's "hidden" would outweigh every other report.
pub const anyone_may_join = false
