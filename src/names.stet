// The names of models, sites and steps. They appear in paths and in filters, so they're kept plain.
import sql { Sql }

const allowed = ascii_set("abcdefghijklmnopqrstuvwxyz0123456789-_")

pub type Name = Text where is_name(it), "must be 1 to 64 lower-case letters, digits, - or _"

fn is_name(text: Str) -> Bool { 1 <= text.size <= 64 and text.skip(0, allowed) == text.size }

expect is_name("x1-rev_b") and is_name("a".repeat(64))
expect not is_name(each("", "X1", "a b", "a@b", "a/b", "..", "é", "a".repeat(65)))

// The id of a site's table. A base table's is its model's name. Ids are made of names, since a
// serial number would tell how many other tables there are.
pub fn site_table_id(model: Name, site: Name) -> Text { "{model}@{site}" }

// The same, for a row that has a `model` and a `site`. src/database.stet indexes this expression.
pub const site_table_id_sql: Sql = "model || '@' || site"
