// Owners publish base tables.
import json { Json }
import server/db { Tx }
import server/http
import server/verbs { Verbs }
import ./access { Owner, Person }
import ./names { Name }
import ./refusals
import ./registry
import ./throttle { Margin, Step, Table }

pub fn add_routes(edit router: http.Router<Text>) {
  router.query("GET /models/:model/table", show_base)
  router.with_errors(refusals.respond, group => group.change("PUT /models/:model/table", publish))
}

// A table as it's sent. A base table has no site.
pub data TableView { model: Text, site: Text?, margin: Int, steps: List<Step> }
pub TableView is Json { writes_null = true }

pub fn view(model: Name, site: Name?, shown: Table) -> TableView {
  TableView { model, site, margin: shown.margin, steps: shown.steps }
}

// ## Base tables

// With no steps, a machine would never be throttled.
type Steps = List<Step> where 1 <= it.size <= 100, "must have 1 to 100 steps"
data NewTable is Json { margin: Margin, steps: Steps }

fn show_base(_: Person, edit tx: Tx, model: Name) -> TableView {
  view(model, none, registry.base_table(edit tx, model))
}

fn publish(owner: Owner, edit tx: Tx, new: NewTable) -> TableView {
  base = Table(new.margin, new.steps) catch fault { fail refusals.of_fault(fault) }
  registry.publish(edit tx, owner, base)
  view(owner.model, none, base)
}
