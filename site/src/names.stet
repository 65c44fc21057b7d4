// Draw every person's name with this, and never put one in a string with other words. A name can
// run from right to left, or hold characters that turn the rest of its line backward.
pub view Name(name: Str) { <bdi>{name}</bdi> }

pub view NameAndAddress(name: Str, email: Str) { <Name name={name}/>" ({email})" }
