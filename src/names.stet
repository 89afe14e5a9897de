// The names of models, sites and steps. They appear in paths and in filters, so they're kept plain.

const allowed = ascii_set("abcdefghijklmnopqrstuvwxyz0123456789-_")

pub type Name = Text where is_name(it), "must be 1 to 64 lower-case letters, digits, - or _"

fn is_name(text: Str) -> Bool { 1 <= text.size <= 64 and text.skip(0, allowed) == text.size }

expect is_name("x1-rev_b") and is_name("a".repeat(64))
expect not is_name(each("", "X1", "a b", "a@b", "a/b", "..", "é", "a".repeat(65)))
