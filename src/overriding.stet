// Files a site's override, withdraws it, or drops one of its steps.
import error
import server/db { Tx }
import ./access { Operator }
import ./names { Name }
import ./refusals
import ./registry { change_site }
import ./stored { OverrideRows, damaged }
import ./throttle { Override, Table }

// Replaces the site's override, and returns the merged table. Fails with 422 if it doesn't fit the
// base table, and with 404 if there's none.
pub fn file_override(edit tx: Tx, operator: Operator, model: Name, override: Override) -> Table {
  claim if succeeds {
    any change_site<Table>(model: changed) returned merged { changed == model and merged == result }
  }

  change_site(edit tx, operator, model, rows => {
    // What's saved is the override that was sent, and the reply is its merge.
    claim if succeeds { rows.override.holds(override) }
    claim if succeeds {
      (old rows).base.to_table() is some(base)
        and result.margin == base.margin
        and result.steps == throttle.overlaid(base, override)
    }

    // It's refused only if it has to be.
    claim succeeds == ((old rows).base.to_table() is some(base) and throttle.fits(base, override))

    if rows.base.header is none { fail error.not_found() }
    base = rows.base.to_table() else fail damaged(model)
    merged = throttle.merge(base, override) catch fault { fail refusals.of_fault(fault) }
    rows.override = OverrideRows.of(override)
    merged
  })
}

// Puts the site back on the base table. Fails with 404 if it has no override.
pub fn withdraw_override(edit tx: Tx, operator: Operator, model: Name) {
  claim if succeeds { change_site(model: model) returned _ }

  change_site(edit tx, operator, model, rows => {
    claim succeeds == ((old rows).override.filed is not none)
    claim if succeeds {
      rows.override.filed is none and rows.override.steps.is_empty()
    }

    if rows.override.filed is none { fail error.not_found() }
    rows.override = OverrideRows {}
  })
}

// Takes one step out of the site's override, and returns the merged table. Fails with 404 if the
// override doesn't name the step, and with 422 if the rest of it doesn't fit the base table alone.
pub fn drop_step(edit tx: Tx, operator: Operator, model: Name, step: Name) -> Table {
  claim if succeeds {
    any change_site<Table>(model: changed) returned merged { changed == model and merged == result }
  }

  change_site(edit tx, operator, model, rows => {
    // That step goes, and every other stays as it was. The override goes with its last step.
    claim if succeeds {
      (old rows).override.steps.has(step) and not rows.override.steps.has(step)
    }

    claim every other: Text {
      other == step or rows.override.steps.get(other) == (old rows).override.steps.get(other)
    }

    claim if succeeds {
      (rows.override.filed is none) == rows.override.steps.is_empty()
    }

    // The reply is the merge of what's saved.
    claim if succeeds {
      (old rows).base.to_table() is some(base) and any throttle.merge(_, rest) returned _ {
        rows.override.have_steps_of(rest)
          and result.margin == base.margin
          and result.steps == throttle.overlaid(base, rest)
      }
    }

    // It's refused only if it has to be.
    claim succeeds
      == ((old rows).override.steps.has(step)
        and (old rows).base.to_table() is some(base)
        and (old rows).override.to_override() is some(filed)
        and throttle.fits(base, without(filed, step)))

    if not rows.override.steps.has(step) { fail error.not_found() }
    base = rows.base.to_table() else fail damaged(model)
    var rest = rows.override.to_override() else fail damaged(model)
    rest.swap_remove(step)
    merged = throttle.merge(base, rest) catch fault { fail refusals.of_fault(fault) }
    rows.override = if rest.is_empty() { OverrideRows {} } else { OverrideRows.of(rest) }
    merged
  })
}

spec fn without(override: Override, step: Name) -> Override {
  var rest = override
  rest.swap_remove(step)
  rest
}
