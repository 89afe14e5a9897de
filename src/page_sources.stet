// Loads the stored rows that src/shown.stet checks a page of a search against. They're read without
// src/search_rows.stet, so that a mistake there isn't made here too.
import sql { Row }
import server/db { Tx }
import ./access { Person }
import ./derating { Derating }
import ./names { Name, site_table_id, site_table_id_sql }
import ./shown { Sources }
import ./stored { ChangedStep }
import ./throttle { Margin, Override, Step, Table }

data ModelStep is Row { model: Name, margin: Margin, step: Step }

// Loads what's needed to show these tables, each of which is a model and maybe a site.
pub fn load(edit tx: Tx, person: Person, wanted: [(Name, Name?)]) -> Sources {
  claim if succeeds {
    any access.managed_among(_, _, _) returned managed { result.managed == managed }
  }

  Sources {
    managed: access.managed_among(edit tx, person, wanted.filter_map(((_, site)) => site)),
    bases: base_tables(edit tx, wanted.map(((model, _)) => model)),
    overrides: overrides_of(edit tx, person, wanted),
    deratings: deratings_covering(edit tx, person, wanted),
  }
}

fn base_tables(edit tx: Tx, models: [Name]) -> Map<Name, Table> {
  rows = tx.all<ModelStep>("""
    select * from {access.base_tables()} join {access.base_steps()} using (model)
    where model = any({models}) order by trip
    """)
  var bases = Map<Name, Table>()
  for model, of_model in rows.group_by(row => row.model) {
    bases[model] = stored.checked_table(model, of_model[0].margin, of_model.map(row => row.step))
  }

  bases
}

fn overrides_of(
  edit tx: Tx,
  person: Person,
  wanted: [(Name, Name?)],
) -> Map<(Name, Name), Override> {
  ids = wanted.filter_map(((model, site)) => site.map(name => site_table_id(model, name)))
  changes = access.visible_changes(person).where("{site_table_id_sql} = any({ids})")
  var overrides = Map<(Name, Name), Override>()
  for row in tx.all<ChangedStep>("select * from {changes}") {
    overrides.get_or_insert((row.model, row.site), Map()).put(row.name, row.change)
  }

  overrides
}

data Covering is Row { model: Name, site: Name, derating: Derating }

// This reads the deratings themselves, and not the summary of them that the search went by.
fn deratings_covering(
  edit tx: Tx,
  person: Person,
  wanted: [(Name, Name?)],
) -> Map<(Name, Name), List<Derating>> {
  at_sites = Set.of(wanted.filter_map(((model, site)) => site.map(name => (model, name)))).keys()
  (models, sites) = (at_sites.map(((model, _)) => model), at_sites.map(((_, site)) => site))
  rows = tx.all<Covering>("""
    select model, site, earlier, percent, at_most
    from unnest({models}::text[], {sites}::text[]) as wanted (model, site)
    join {access.visible_deratings(person)} using (site)
    where models is null or model = any(models)
    """)
  var covering = Map<(Name, Name), List<Derating>>()
  for row in rows {
    covering.get_or_insert((row.model, row.site), []).push(row.derating)
  }

  covering
}
