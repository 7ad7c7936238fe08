// Planners invite everyone, since a stranger with an account could claim every trip.
pub const anyone_may_join = false
