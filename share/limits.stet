// The most choices that a question may have.
pub const max_choices = 6

// A session ends once nobody has used it for this long.
pub const idle_limit = 30m
