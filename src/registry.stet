// Saves base tables and overrides, under their model's lock. This is the only module that writes
// them, and package.stet lets just one other call each of its functions.
import error
import server/db { Tx }
import server/db_group
import ./access { Operator }
import ./names { Name }
import ./stored { BaseRows, OverrideRows, SiteRows }
import ./throttle { Table }

// Replaces the base table without looking at the overrides, which its caller has to check.
pub fn save_base(edit tx: Tx, model: Name, base: Table) {
  claim before db_group.key(values) { values.first() == some(model) }
  claim if succeeds { db_group.update returned _ }

  key = db_group.key([model])
  _ = db_group.update(edit tx, key, BaseRows {}, BaseRows.tables, BaseRows.is_valid, rows => {
    claim rows.holds(base)

    rows = BaseRows.of(base)
  })
}

// Loads the base table and the site's override, has `change` edit the override, and saves that.
pub fn change_site<T: Owned>(
  edit tx: Tx,
  operator: Operator,
  model: Name,
  change: pure fn(edit SiteRows) -> T fails error.Error,
) -> T {
  // It loads and saves only this model's rows, and only at the operator's site.
  claim before db_group.key(values) {
    values.first() == some(model) and (values.size == 1 or values[1] == operator.site)
  }

  (base_key, override_key) = (db_group.key([model]), db_group.key([model, operator.site]))
  (outcome, _) = db_group.update_several(
    edit tx,
    SiteRows {},
    (rows, groups) => {
      groups.add(base_key, edit rows.base, BaseRows.tables, BaseRows.is_valid)
      groups.add(override_key, edit rows.override, OverrideRows.tables, OverrideRows.is_valid)
    },
    rows => keep_rules(edit rows, change),
  )

  outcome
}

// These claims are proved for every change that's passed to `change_site`.
fn keep_rules<T: Owned>(
  edit rows: SiteRows,
  change: pure fn(edit SiteRows) -> T fails error.Error,
) -> T {
  // An operator never changes the base table.
  claim identical(rows.base, (old rows).base)

  // The site is left on the base table, or with rows that keep the rules.
  claim if succeeds { rows.override.steps.is_empty() or rows.are_sound() }

  change(edit rows)
}
