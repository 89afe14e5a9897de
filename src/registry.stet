// Saves base tables and overrides. This is the only module that writes them.
import error
import server/db { Tx }
import server/db_group
import ./access { Operator, Owner, Person }
import ./names { Name }
import ./refusals
import ./stored { BaseRows, OverrideRows, SiteChange, SiteRows, damaged }
import ./throttle { Misfit, Override, Table }

// ## Base tables

// Replaces the model's base table. Fails with 409 if a site's override doesn't fit the new one, and
// the caller's transaction then has to be rolled back.
pub fn publish(edit tx: Tx, owner: Owner, base: Table) {
  claim if succeeds {
    any save_base(_, model, saved) returned _ { model == owner.model and identical(saved, base) }
  }

  // It lists the sites that have an override, reads that of each one, and finds that it fits.
  claim if succeeds {
    any overriding_sites(_, _) returned sites { are_accounted_for(sites, base, []) }
  }

  // It's refused only if an override that it read doesn't fit.
  claim before refusal_for(_, _, _) {
    any overrides_at(_, _, _) returned by_site {
      any _, override in by_site { not throttle.fits(base, override) }
    }
  }

  // It doesn't stop at a hidden misfit, or an owner could tell when one came before their own.
  claim before refusal_for(_, _, misfits) {
    any overriding_sites(_, _) returned sites { are_accounted_for(sites, base, misfits) }
  }

  // Only `refusal_for` words a refusal, so no other can say more about an override.
  claim if fails error.Error(failure) {
    (any refusal_for(_, _, _) returned refusal { identical(refusal, failure) })
      or save_base failed _
      or overriding_sites failed _
      or overrides_at failed _
      or refusal_for failed _
  }

  // Saving comes first because it takes the model's lock. Otherwise a steady run of new overrides
  // could make a long check start again and again.
  save_base(edit tx, owner.model, base)

  // The overrides are read a batch at a time, since a large fleet's wouldn't all fit in memory.
  sites = overriding_sites(edit tx, owner)
  var misfits = List<Misfit>()
  var done: Size = 0
  while done < sites.size {
    invariant are_accounted_for(sites[..done], base, misfits)

    batch = sites[done..].first_items(100)
    misfits.append(throttle.misfits(base, overrides_at(edit tx, owner, batch)))
    done += batch.size
  }

  if not misfits.is_empty() { fail refusal_for(edit tx, owner.person, misfits) }
}

// Whether each of the sites is a misfit, or has had its override read and found to fit.
spec fn are_accounted_for(sites: [Name], base: Table, misfits: [Misfit]) -> Bool {
  every site in sites {
    (any misfit in misfits { misfit.site == site }) or any overrides_at(_, _, _) returned by_site {
      by_site.get(site) is some(override) and throttle.fits(base, override)
    }
  }
}

fn save_base(edit tx: Tx, model: Name, base: Table) {
  claim before db_group.key(values) { values.first() == some(model) }
  claim if succeeds { db_group.update returned _ }

  key = db_group.key([model])
  _ = db_group.update(edit tx, key, BaseRows {}, BaseRows.tables, BaseRows.is_valid, rows => {
    claim rows.holds(base)

    rows = BaseRows.of(base)
  })
}

fn overriding_sites(edit tx: Tx, owner: Owner) -> List<Name> {
  claim if succeeds { Tx.all<Name> returned result }

  tx.all<Name>("select distinct site from {owner.steps_at_every_site()} order by site")
}

// Each of the sites has to have an override.
fn overrides_at(edit tx: Tx, owner: Owner, sites: [Name]) -> Map<Name, Override> {
  claim if succeeds {
    every site in sites { result.has(site) }
  }

  claim if succeeds {
    any Tx.all<SiteChange>(_, _) returned rows { stored.is_grouped(rows, result) }
  }

  steps = owner.steps_at_every_site().where("site = any({sites})")
  by_site = stored.group_by_site(tx.all<SiteChange>("select * from {steps} order by site, name"))
  if not sites.all(site => by_site.has(site)) { panic("a listed override wasn't read") }
  by_site
}

fn refusal_for(edit tx: Tx, person: Person, misfits: [Misfit]) -> error.Error {
  claim if succeeds {
    any access.managed_among(_, _, _) returned managed {
      identical(result, refusals.of_misfits(misfits, managed))
    }
  }

  refusals.of_misfits(
    misfits,
    access.managed_among(edit tx, person, misfits.map(each => each.site)),
  )
}

// ## Overrides

// Replaces the site's override, and returns the merged table. Fails with 422 if it doesn't fit the
// base table, and with 404 if there's none.
pub fn file_override(edit tx: Tx, operator: Operator, model: Name, override: Override) -> Table {
  claim if succeeds {
    any change_site<Table>(model: changed) returned merged { changed == model and merged == result }
  }

  change_site(edit tx, operator, model, rows => {
    // What's saved is the override that was sent, and the reply is its merge.
    claim if succeeds { rows.override.holds(override) }
    claim if succeeds {
      (old rows).base.to_table() is some(base)
        and result.margin == base.margin
        and result.steps == throttle.overlaid(base, override)
    }

    // It's refused only if it has to be.
    claim succeeds == ((old rows).base.to_table() is some(base) and throttle.fits(base, override))

    if rows.base.header is none { fail error.not_found() }
    base = rows.base.to_table() else fail damaged(model)
    merged = throttle.merge(base, override) catch fault { fail refusals.of_fault(fault) }
    rows.override = OverrideRows.of(override)
    merged
  })
}

// Puts the site back on the base table. Fails with 404 if it has no override.
pub fn withdraw_override(edit tx: Tx, operator: Operator, model: Name) {
  claim if succeeds { change_site(model: model) returned _ }

  change_site(edit tx, operator, model, rows => {
    claim succeeds == ((old rows).override.filed is not none)
    claim if succeeds {
      rows.override.filed is none and rows.override.steps.is_empty()
    }

    if rows.override.filed is none { fail error.not_found() }
    rows.override = OverrideRows {}
  })
}

// Takes one step out of the site's override, and returns the merged table. Fails with 404 if the
// override doesn't name the step, and with 422 if the rest of it doesn't fit the base table alone.
pub fn drop_step(edit tx: Tx, operator: Operator, model: Name, step: Name) -> Table {
  claim if succeeds {
    any change_site<Table>(model: changed) returned merged { changed == model and merged == result }
  }

  change_site(edit tx, operator, model, rows => {
    // That step goes, and every other stays as it was. The override goes with its last step.
    claim if succeeds {
      (old rows).override.steps.has(step) and not rows.override.steps.has(step)
    }

    claim every other: Text {
      other == step or rows.override.steps.get(other) == (old rows).override.steps.get(other)
    }

    claim if succeeds {
      (rows.override.filed is none) == rows.override.steps.is_empty()
    }

    // The reply is the merge of what's saved.
    claim if succeeds {
      (old rows).base.to_table() is some(base) and any throttle.merge(_, rest) returned _ {
        rows.override.have_steps_of(rest)
          and result.margin == base.margin
          and result.steps == throttle.overlaid(base, rest)
      }
    }

    // It's refused only if it has to be.
    claim succeeds
      == ((old rows).override.steps.has(step)
        and (old rows).base.to_table() is some(base)
        and (old rows).override.to_override() is some(filed)
        and throttle.fits(base, without(filed, step)))

    if not rows.override.steps.has(step) { fail error.not_found() }
    base = rows.base.to_table() else fail damaged(model)
    var rest = rows.override.to_override() else fail damaged(model)
    rest.swap_remove(step)
    merged = throttle.merge(base, rest) catch fault { fail refusals.of_fault(fault) }
    rows.override = if rest.is_empty() { OverrideRows {} } else { OverrideRows.of(rest) }
    merged
  })
}

spec fn without(override: Override, step: Name) -> Override {
  var rest = override
  rest.swap_remove(step)
  rest
}

fn change_site<T: Owned>(
  edit tx: Tx,
  operator: Operator,
  model: Name,
  change: pure fn(edit SiteRows) -> T fails error.Error,
) -> T {
  // It loads and saves only this model's rows, and only at the operator's site.
  claim before db_group.key(values) {
    values.first() == some(model) and (values.size == 1 or values[1] == operator.site)
  }

  (base_key, override_key) = (db_group.key([model]), db_group.key([model, operator.site]))
  (outcome, _) = db_group.update_several(
    edit tx,
    SiteRows {},
    (rows, groups) => {
      groups.add(base_key, edit rows.base, BaseRows.tables, BaseRows.is_valid)
      groups.add(override_key, edit rows.override, OverrideRows.tables, OverrideRows.is_valid)
    },
    rows => keep_rules(edit rows, change),
  )

  outcome
}

// These claims are proved for every change that's passed to `change_site`.
fn keep_rules<T: Owned>(
  edit rows: SiteRows,
  change: pure fn(edit SiteRows) -> T fails error.Error,
) -> T {
  // An operator never changes the base table.
  claim identical(rows.base, (old rows).base)

  // The site is left on the base table, or with rows that keep the rules.
  claim if succeeds { rows.override.steps.is_empty() or rows.are_sound() }

  change(edit rows)
}
