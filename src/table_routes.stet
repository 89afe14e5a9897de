// Owners publish base tables, and operators override them for their sites.
import error
import json { Json }
import server/db { Tx }
import server/http
import server/verbs { Verbs }
import ./access { Operator, Owner, Person }
import ./names { Name }
import ./refusals
import ./registry
import ./throttle { Margin, Override, Step, Table }

pub fn add_routes(edit router: http.Router<Text>) {
  router.query("GET /models/:model/table", show_base)
  router.query("GET /sites/:site/tables/:model", show_merged)
  router.query("GET /sites/:site/overrides/:model", show_override)
  router.change("DELETE /sites/:site/overrides/:model", withdraw_override)
  router.with_errors(refusals.respond, group => {
    group.change("PUT /models/:model/table", publish)
    group.change("PUT /sites/:site/overrides/:model", file_override)
  })
}

// A table as it's sent. A base table has no site.
pub data TableView { model: Text, site: Text?, margin: Int, steps: List<Step> }
pub TableView is Json { writes_null = true }

pub fn view(model: Name, site: Name?, shown: Table) -> TableView {
  TableView { model, site, margin: shown.margin, steps: shown.steps }
}

// ## Base tables

// With no steps, a machine would never be throttled.
type Steps = List<Step> where 1 <= it.size <= 100, "must have 1 to 100 steps"
data NewTable is Json { margin: Margin, steps: Steps }

fn show_base(_: Person, edit tx: Tx, model: Name) -> TableView {
  view(model, none, registry.base_table(edit tx, model))
}

fn publish(owner: Owner, edit tx: Tx, new: NewTable) -> TableView {
  base = Table(new.margin, new.steps) catch fault { fail refusals.of_fault(fault) }
  registry.publish(edit tx, owner, base)
  view(owner.model, none, base)
}

// ## Overrides

type Changes = Override where not it.is_empty(), "must name a step"
data NewOverride is Json { steps: Changes }
data OverrideView is Json { steps: Override }

fn show_merged(operator: Operator, edit tx: Tx, model: Name) -> TableView {
  view(model, operator.site, registry.merged_table(edit tx, operator.override_steps(), model))
}

fn show_override(operator: Operator, edit tx: Tx, model: Name) -> OverrideView {
  steps = registry.override(edit tx, operator.override_steps(), model)
  if steps.is_empty() { fail error.not_found() }
  OverrideView { steps }
}

fn file_override(operator: Operator, edit tx: Tx, model: Name, new: NewOverride) -> TableView {
  view(model, operator.site, registry.file_override(edit tx, operator, model, new.steps))
}

fn withdraw_override(operator: Operator, edit tx: Tx, model: Name) {
  registry.withdraw_override(edit tx, operator, model)
}
