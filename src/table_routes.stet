// Owners publish base tables, and operators override them for their sites.
import error
import json { Json }
import server/db { Tx }
import server/http { Request, Response }
import server/verbs { Verbs }
import ./access { Operator, Owner, Person }
import ./derating { DeratedStep, DeratedTable }
import ./fetching
import ./names { Name }
import ./overriding
import ./publishing
import ./refusals
import ./tags
import ./throttle { Margin, Override, Step, Table }

pub fn add_routes(edit router: http.Router<Text>) {
  router.query("GET /models/:model/table", show_base)
  router.query("GET /sites/:site/tables/:model", show_merged)
  router.query("GET /sites/:site/overrides/:model", show_override)
  router.change("DELETE /sites/:site/overrides/:model", withdraw_override)
  router.with_errors(refusals.respond, group => {
    group.change("PUT /models/:model/table", publish)
    group.change("PUT /sites/:site/overrides/:model", file_override)
    group.change("DELETE /sites/:site/overrides/:model/steps/:step", drop_step)
  })
}

// A table as it's sent, by any route. A base table has no site.
pub type TableView {
  pub readonly model: Name,
  pub readonly site: Name?,
  pub readonly margin: Int,
  pub readonly steps: List<DeratedStep>,
}
  // allow(slow-guard): it's only written, so nothing ever tests this.
  claim not @steps.is_empty() and derating.keeps_rules(@margin, @steps)

pub TableView is Json { writes_null = true }

pub fn view(model: Name, site: Name?, shown: DeratedTable) -> TableView {
  claim result.model == model and result.site == site
  claim result.margin == shown.margin and result.steps == shown.steps

  TableView { model, site, margin: shown.margin, steps: shown.steps }
}

// ## Base tables

fn base_view(model: Name, base: Table) -> TableView { view(model, none, derating.derate(base, [])) }

type Steps = List<Step> where 1 <= it.size <= 100, "must have 1 to 100 steps"
data NewTable is Json { margin: Margin, steps: Steps }

fn show_base(_: Person, edit tx: Tx, model: Name) -> Response {
  tags.show(error.found(current_base(edit tx, model)))
}

fn current_base(edit tx: Tx, model: Name) -> TableView? {
  base_view(model, try fetching.base_table(edit tx, model))
}

fn publish(owner: Owner, edit tx: Tx, request: Request, new: NewTable) -> TableView {
  claim if succeeds {
    any publishing.publish(_, _, base) returned _ {
      base.margin == new.margin and base.steps == new.steps
    }
  }

  tags.require_match(request, () => current_base(edit tx, owner.model))
  base = Table(new.margin, new.steps) catch fault { fail refusals.of_fault(fault) }
  publishing.publish(edit tx, owner, base)
  base_view(owner.model, base)
}

// ## Overrides

type Changes = Override where not it.is_empty(), "must name a step"
data NewOverride is Json { steps: Changes }
data OverrideView is Json { steps: Override }

fn show_merged(operator: Operator, edit tx: Tx, model: Name) -> TableView {
  claim if succeeds {
    any fetching.merged_table(_, _, asked) returned merged {
      asked == model and fetching.is_derated_as_read(result.margin, result.steps, model, merged)
    }
  }

  merged = fetching.merged_table(edit tx, operator.override_steps(), model)
  derated_view(edit tx, operator, model, merged)
}

fn derated_view(edit tx: Tx, operator: Operator, model: Name, merged: Table) -> TableView {
  at_site = operator.deratings().read_only()
  view(model, operator.site, fetching.derated(edit tx, at_site, model, merged))
}

fn show_override(operator: Operator, edit tx: Tx, model: Name) -> Response {
  tags.show(error.found(current_override(edit tx, operator, model)))
}

fn current_override(edit tx: Tx, operator: Operator, model: Name) -> OverrideView? {
  OverrideView { steps: try fetching.override(edit tx, operator.override_steps(), model) }
}

fn file_override(
  operator: Operator,
  edit tx: Tx,
  request: Request,
  model: Name,
  new: NewOverride,
) -> TableView {
  claim if succeeds {
    any overriding.file_override(_, _, filed_for, filed) returned merged {
      filed_for == model
        and identical(filed, new.steps)
        and fetching.is_derated_as_read(result.margin, result.steps, model, merged)
    }
  }

  tags.require_match(request, () => current_override(edit tx, operator, model))
  merged = overriding.file_override(edit tx, operator, model, new.steps)
  derated_view(edit tx, operator, model, merged)
}

fn withdraw_override(operator: Operator, edit tx: Tx, request: Request, model: Name) {
  tags.require_match_to_delete(request, () => current_override(edit tx, operator, model))
  overriding.withdraw_override(edit tx, operator, model)
}

fn drop_step(
  operator: Operator,
  edit tx: Tx,
  request: Request,
  model: Name,
  step: Name,
) -> TableView {
  claim if succeeds {
    any overriding.drop_step(_, _, dropped_from, dropped) returned merged {
      dropped_from == model
        and dropped == step
        and fetching.is_derated_as_read(result.margin, result.steps, model, merged)
    }
  }

  tags.require_match_to_delete(request, () => {
    // A step goes by the tag of the override that names it.
    current = try current_override(edit tx, operator, model)
    if current.steps.has(step) { current } else { none }
  })

  merged = overriding.drop_step(edit tx, operator, model, step)
  derated_view(edit tx, operator, model, merged)
}
