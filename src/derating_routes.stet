// Operators derate their sites. No table is read or written here, so none can get a derating
// refused, and lifting one leaves nothing to undo.
import error
import json { Json }
import sql { Row }
import server/db { Page, Tx }
import server/http { Request, Response }
import server/owned
import server/row
import server/verbs { Verbs }
import ./access { Operator }
import ./derating { Earlier, Percent }
import ./names { Name }
import ./refusals
import ./tags
import ./throttle { Megahertz }

pub fn add_routes(edit router: http.Router<Text>) {
  router.query("GET /sites/:site/deratings", list)
  router.query("GET /sites/:site/deratings/:name", show)
  router.change("DELETE /sites/:site/deratings/:name", lift)
  router.with_errors(refusals.respond, group => {
    group.change("PUT /sites/:site/deratings/:name", save)
  })
}

const max_deratings_each = 100

type Models = List<Name>
  where 1 <= it.size <= 100 and Set.of(it).size == it.size, "must have 1 to 100 different names"

data NewDerating {
  earlier: Earlier? = none,
  percent: Percent? = none,
  at_most: Megahertz? = none,
  models: Models? = none,
}

// A null list of models mustn't be taken to mean all of them.
NewDerating is Json { null_is_none = false }

data DeratingView is Json, Row {
  name: Text,
  earlier: Int?,
  percent: Int?,
  at_most: Int?,
  models: List<Text>?,
}

fn list(operator: Operator, edit tx: Tx, paging: owned.Wanted<100>) -> Page<DeratingView> {
  tx.page<DeratingView>(operator.deratings(), "name", paging.page())
}

fn show(operator: Operator, edit tx: Tx, name: Name) -> Response {
  tags.show(error.found(current(edit tx, operator, name)))
}

fn current(edit tx: Tx, operator: Operator, name: Name) -> DeratingView? {
  tx.one<DeratingView>("select * from {operator.deratings()} where name = {name}")
}

fn save(
  operator: Operator,
  edit tx: Tx,
  request: Request,
  name: Name,
  new: NewDerating,
) -> DeratingView {
  claim if succeeds { tags.require_match returned _ }

  if new.earlier is none and new.percent is none and new.at_most is none {
    fail error.bad_request("A derating needs earlier, percent or at_most.")
  }

  tags.require_match(request, () => current(edit tx, operator, name))
  models: List<Name> = new.models else []
  require_registered(edit tx, models)
  at_site = operator.deratings()
  others = row.required(tx.one<Int>("select count(*) from {at_site} where name <> {name}"))
  if others >= max_deratings_each {
    fail error.conflict(
      "A site may have {max_deratings_each} deratings.",
      code: "too_many_deratings",
    )
  }

  row.required(tx.execute_one<DeratingView>("""
    insert into {at_site} (site, name, earlier, percent, at_most, models)
    values ({operator.site}, {name}, {new.earlier}, {new.percent}, {new.at_most},
      nullif({models}::text[], '\{}'))
    on conflict (site, name) do update
    set earlier = excluded.earlier, percent = excluded.percent, at_most = excluded.at_most,
      models = excluded.models
    returning *
    """))
}

// Fails with a 422 that names the first model that isn't.
fn require_registered(edit tx: Tx, models: [Name]) {
  registered = tx.all<Name>("select name from {access.models()} where name = any({models})")
  for model in models {
    if not registered.has(model) { fail refusals.of_unknown_model(model) }
  }
}

fn lift(operator: Operator, edit tx: Tx, request: Request, name: Name) {
  claim if succeeds { tags.require_match returned _ }

  tags.require_match_to_delete(request, () => current(edit tx, operator, name))
  tx.must_change("delete from {operator.deratings()} where name = {name}")
}
