// The most choices that a question may have.
pub const max_choices = 6
