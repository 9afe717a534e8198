// The app holds children's names and whereabouts, so a supervisor has to invite everyone.
pub const anyone_may_join = false
