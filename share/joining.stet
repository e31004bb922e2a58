// Everyone who has an account can read the restaurant's plan, so the admin has to invite them.
pub const anyone_may_join = false
