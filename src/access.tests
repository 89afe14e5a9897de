// These find each route by themselves, including any that's added later.
import server/access_test { Customer }
import server/request_search
import server/scenarios { TestClient }
import server/test_db
import server/two_worlds
import ./samples { critical, hot, warm }
import ./scenes { Fleet, agent_with, log_in, override, with_server }

with scenarios

// A site with two operators and an agent. It overrides and derates x1, which all the sites run.
fn set_up_site(name: Str) -> Customer {
  (admin, site) = (log_in("admin"), "{name}-site")
  _ = admin.put("/models/x1", "")
  _ = scenes.publish(admin, "x1", [warm, hot, critical])

  operator = scenes.add_operator(admin, name, site)
  spare = scenes.add_operator(admin, "{name}-spare", site)
  _ = override(
    operator,
    site,
    "x1",
    `{"warm":{"trip":690,"release":600,"ceiling":2800},"hot":{"trip":860,"release":790,"ceiling":1500}}`,
  )
  _ = scenes.drop_step(operator, site, "x1", "warm")
  _ = scenes.derate(
    operator,
    site,
    "{name}-room",
    `{"earlier":50,"percent":90,"at_most":2500,"models":["x1"]}`,
  )
  for path in ["/tables", "/steps"] { _ = scenes.search(operator, path, "site != null", "-site") }
  _ = operator.put(
    "/searches/{name}-search",
    `{"subject":"steps","filter":"trip > 0","sort":"site"}`,
  )
  agent = agent_with(scenes.add_key(operator, site))
  _ = agent.get("/agent/tables/x1")

  Customer {
    people: [operator, agent],
    staff: [admin],
    staff_only: [
      "/users/*", "/models/:model/owners/*", "/sites/:site/operators/*", "PUT /sites/:site",
      "PUT /models/:model",
    ],
    refused: [(agent, "/* except /agent/* /login /healthz")],
    never_changes: [
      ([operator, agent], "select * from base_step join base_table using (model)"),
      ([operator, agent], "select * from site_operator"),
    ],
    leavers: [(spare, admin.new_request("DELETE", "/sites/{site}/operators/{name}-spare", ""))],
  }
}

test "each route keeps sites apart" {
  set_time_limit(10m)

  exceptions: List<access_test.Exception> = [
    // Models and their base tables are for everyone who has logged in.
    :shared("GET /models"),
    :shared("/models/:model/table"),
    // A search is its writer's, and not a site's. saved_searches.tests shows what it finds later.
    :outlives_removal("GET /searches"),
    :outlives_removal("GET /searches/:name/results"),
  ]

  access_test.run(with_server, set_up_site, exceptions, read_rows: test_db.rows)
}

// `two_worlds` runs past the test runner's limits when it makes up this route's three names, so the
// scenes leave it out of that search and call `try_drops`.
const drop_route: Str = "DELETE /sites/:site/overrides/:model/steps/:step"

// Bo's drop of `critical` at Lima works, and the rest are refused.
fn try_drops(outsider: TestClient) {
  for site in ["oslo", "lima"] {
    for step in ["hot", "critical"] { _ = scenes.drop_step(outsider, site, "x1", step) }
  }
}

// A model's owner can tell, if it's in the way of their new base table. publishing.tests shows what
// they can learn from that.
test "another site's operator can't tell that an override exists" {
  set_time_limit(5m)
  two_worlds.run(with_server, except: [drop_route], worlds => {
    Fleet { ann, bo, .. } = scenes.set_up_fleet()
    _ = override(bo, "lima", "x1", `{"warm":{"ceiling":2500},"critical":{}}`)
    _ = bo.put("/searches/all", `{"subject":"steps","sort":"ceiling"}`)

    _ = worlds.secretly(owner: ann, outsiders: [bo], () => {
      override(ann, "oslo", "x1", `{"hot":{"ceiling":1500}}`)
    })

    try_drops(bo)
    worlds.also_get([
      "/tables?limit=1&sort=-site",
      "/tables?filter=steps.ceiling%3D1500",
      "/steps?limit=2&sort=ceiling",
      "/steps?filter=overridden",
    ])
  })
}

test "neither another site's operator nor an owner can tell that a derating exists" {
  set_time_limit(5m)
  two_worlds.run(with_server, except: [drop_route], worlds => {
    Fleet { mo, ann, bo, .. } = scenes.set_up_fleet()
    _ = scenes.derate(bo, "lima", "room", `{"earlier":10}`)
    _ = override(bo, "lima", "x1", `{"critical":{}}`)
    _ = bo.put("/searches/all", `{"subject":"steps","sort":"ceiling"}`)

    _ = worlds.secretly(owner: ann, outsiders: [bo, mo], () => {
      scenes.derate(ann, "oslo", "chiller", `{"percent":50}`)
    })

    for outsider in [mo, bo] { try_drops(outsider) }
    worlds.also_get([
      "/tables?limit=1&sort=-derated,-site",
      "/tables?filter=steps.ceiling%3D1500",
      "/steps?limit=2&sort=ceiling",
      "/steps?filter=derated",
    ])
  })
}

// Each seed takes half a minute, so this doesn't try all of them.
test "no request gets a 500" {
  set_time_limit(5m)
  request_search.run(with_server, u8(each(0..8)), set_up_site, requests: 150)
}
