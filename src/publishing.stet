// Publishes a base table, if every site's override fits it.
import error
import server/db { Tx }
import ./access { Owner, Person }
import ./names { Name }
import ./refusals
import ./registry { save_base }
import ./stored { ChangedStep }
import ./throttle { Misfit, Override, Table }

// Replaces the model's base table. Fails with 409 if a site's override doesn't fit the new one, and
// the caller's transaction then has to be rolled back.
pub fn publish(edit tx: Tx, owner: Owner, base: Table) {
  claim if succeeds {
    any save_base(_, model, saved) returned _ { model == owner.model and identical(saved, base) }
  }

  // It lists the sites that have an override, reads that of each one, and finds that it fits.
  claim if succeeds {
    any overriding_sites(_, _) returned sites { are_accounted_for(sites, base, []) }
  }

  // It's refused only if an override that it read doesn't fit.
  claim before refusal_for(_, _, _) {
    any overrides_at(_, _, _) returned by_site {
      any _, override in by_site { not throttle.fits(base, override) }
    }
  }

  // It doesn't stop at a hidden misfit, or an owner could tell when one came before their own.
  claim before refusal_for(_, _, misfits) {
    any overriding_sites(_, _) returned sites { are_accounted_for(sites, base, misfits) }
  }

  // Only `refusal_for` words a refusal, so no other can say more about an override.
  claim if fails error.Error(failure) {
    (any refusal_for(_, _, _) returned refusal { identical(refusal, failure) })
      or save_base failed _
      or overriding_sites failed _
      or overrides_at failed _
      or refusal_for failed _
  }

  // Saving comes first because it takes the model's lock. Otherwise a steady run of new overrides
  // could make a long check start again and again.
  save_base(edit tx, owner.model, base)

  // The overrides are read a batch at a time, since a large fleet's wouldn't all fit in memory.
  sites = overriding_sites(edit tx, owner)
  var misfits = List<Misfit>()
  var done: Size = 0
  while done < sites.size {
    invariant are_accounted_for(sites[..done], base, misfits)

    batch = sites[done..].first_items(100)
    misfits.append(throttle.misfits(base, overrides_at(edit tx, owner, batch)))
    done += batch.size
  }

  if not misfits.is_empty() { fail refusal_for(edit tx, owner.person, misfits) }
}

// Whether each of the sites is a misfit, or has had its override read and found to fit.
spec fn are_accounted_for(sites: [Name], base: Table, misfits: [Misfit]) -> Bool {
  every site in sites {
    (any misfit in misfits { misfit.site == site }) or any overrides_at(_, _, _) returned by_site {
      by_site.get(site) is some(override) and throttle.fits(base, override)
    }
  }
}

fn overriding_sites(edit tx: Tx, owner: Owner) -> List<Name> {
  claim if succeeds { Tx.all<Name> returned result }

  tx.all<Name>("select distinct site from {owner.steps_at_every_site()} order by site")
}

// Each of the sites has to have an override.
fn overrides_at(edit tx: Tx, owner: Owner, sites: [Name]) -> Map<Name, Override> {
  claim if succeeds {
    every site in sites { result.has(site) }
  }

  claim if succeeds {
    any Tx.all<ChangedStep>(_, _) returned rows { stored.is_grouped(rows, result) }
  }

  steps = owner.steps_at_every_site().where("site = any({sites})")
  by_site = stored.group_by_site(tx.all<ChangedStep>("select * from {steps} order by site, name"))
  if not sites.all(site => by_site.has(site)) { panic("a listed override wasn't read") }
  by_site
}

fn refusal_for(edit tx: Tx, person: Person, misfits: [Misfit]) -> error.Error {
  claim if succeeds {
    any access.managed_among(_, _, _) returned managed {
      identical(result, refusals.of_misfits(misfits, managed))
    }
  }

  refusals.of_misfits(
    misfits,
    access.managed_among(edit tx, person, misfits.map(each => each.site)),
  )
}
