import json
import tasks
import server/scenarios { Reply, TestClient }
import ./samples { critical, hot, warm }
import ./scenes { Fleet, derate, override, publish, with_hot_room }
import ./throttle { Step }

with scenarios

// Mo also has a table for x2, and Oslo and Lima each override x1.
fn with_overrides(scene: fn(Fleet)) {
  scenes.with_fleet(fleet => {
    _ = fleet.admin.put("/models/x2", "")
    _ = publish(fleet.admin, "x2", [Step { ..warm, trip: 720, ceiling: 2400 }], margin: 20)
    _ = override(fleet.ann, "oslo", "x1", `{"hot":{"ceiling":1500}}`)
    _ = override(
      fleet.bo,
      "lima",
      "x1",
      `{"warm":{"trip":600,"release":500},"critical":{"ceiling":400}}`,
    )
    scene(fleet)
  })
}

data TableName is json.Json { model: Text, site: Text? }

fn tables_in(reply: Reply) -> Text {
  found = json.decode<List<TableName>>(reply.json_at("items"))
  found.map(each => "{each.model}:{each.site else "base"}").join(" ")
}

fn steps_in(reply: Reply) -> Text {
  found = json.decode<List<FoundStep>>(reply.json_at("items"))
  found.map(each => "{each.table_id}/{each.name}").join(" ")
}

test "tables are found and sorted by model, site, temperature and ceiling" {
  with_overrides((Fleet { admin, .. }) => {
    for (filter, sort, expected) in [
      ("", "", "x1:base x1:lima x1:oslo x2:base"),
      (`model = "x2"`, "", "x2:base"),
      (`site = "oslo"`, "", "x1:oslo"),
      ("site = null", "-model", "x2:base x1:base"),
      ("site != null", "-site", "x1:oslo x1:lima"),
      ("steps.trip < 700", "", "x1:lima"),
      (`steps.any(name = "hot" and ceiling = 2000)`, "", "x1:base x1:lima"),
      ("", "steps.trip", "x1:lima x1:base x1:oslo x2:base"),
      ("", "steps.ceiling,-id", "x1:lima x1:oslo x1:base x2:base"),
    ] {
      expect tables_in(scenes.search(admin, "/tables", filter, sort)) == expected
    }
  })
}

test "steps are found and sorted by their merged values" {
  with_overrides((Fleet { admin, .. }) => {
    for (filter, sort, expected) in [
      (`site = "lima"`, "", "x1@lima/warm x1@lima/hot x1@lima/critical"),
      ("overridden", "-trip", "x1@lima/critical x1@oslo/hot x1@lima/warm"),
      ("ceiling > 800 and ceiling < 2400", "ceiling", "x1@oslo/hot x1/hot x1@lima/hot"),
      ("release <= 500 or margin = 20", "", "x1@lima/warm x2/warm"),
    ] {
      expect steps_in(scenes.search(admin, "/steps", filter, sort)) == expected
    }
  })
}

test "a table that's found is the one that's fetched, and says whether it's derated" {
  with_overrides((Fleet { admin, .. }) => {
    _ = derate(admin, "oslo", "room", `{"earlier":50,"models":["x1"]}`)
    found = admin.get("/tables")
    for at, path in [
      "/models/x1/table", "/sites/lima/tables/x1", "/sites/oslo/tables/x1", "/models/x2/table",
    ] {
      fetched = admin.get(path).body.trim_suffix("}")
      expect found.json_at("items.{at}") == "{fetched},\"derated\":{path.contains("oslo")}}"
    }
  })
}

test "pages hold each match once, and the total counts only what the caller may see" {
  with_overrides((Fleet { ann, .. }) => {
    var pages = List<Text>(), after = ""
    for number in 1..=3 {
      page = scenes.search(ann, "/steps", sort: "ceiling", rest: "&limit=3&after={after}")
      expect page.int_at("total") == 7
      pages.push(steps_in(page))
      if number < 3 { after = page.text_at("next") } else { expect not page.body.contains("next") }
    }

    expect pages
      == ["x1/critical x1@oslo/critical x1@oslo/hot", "x1/hot x2/warm x1/warm", "x1@oslo/warm"]
  })
}

test "no filter reaches an override at someone else's site, or at one that the caller has left" {
  with_overrides((Fleet { admin, mo, ann, .. }) => {
    for (path, filter) in [
      ("/tables", `site = "lima"`),
      ("/tables", `id = "x1@lima"`),
      ("/tables", "steps.ceiling = 400"),
      ("/steps", "trip = 600"),
    ] {
      expect scenes.search(admin, path, filter).int_at("total") == 1
      expect scenes.search(ann, path, filter).body == `{"items":[],"total":0}`
    }

    expect tables_in(ann.get("/tables")) == "x1:base x1:oslo x2:base"
    _ = admin.delete("/sites/oslo/operators/ann")
    for person in [ann, mo] { expect tables_in(person.get("/tables")) == "x1:base x2:base" }
  })
}

// Postgres may try a filter on a row before it hides that row. So these are aimed at Rome's values,
// and several are ones that SQL could fail on.
const probes: List<Text> = [
  "site = 'rome'",
  "site != 'oslo'",
  "site like 'ro%\\\\'",
  "site like 'rom\\\\'",
  "table_id contains '@r'",
  "table_id > 'x1@p'",
  "ceiling = 1234",
  "ceiling in (1234, 9223372036854775807)",
  "ceiling > 1233.5 and ceiling < 99999999999999999999999999.5",
  "not (overridden and trip != 901)",
  "release < trip and overridden",
  "derated",
  "not derated or trip < 0",
]

// `cursors` are the admin's, and point at Rome's rows.
fn probe(person: TestClient, cursors: [(Str, Text)]) -> List<Text> {
  var replies = List<Reply>()
  for filter in probes {
    replies.push(scenes.search(person, "/steps", filter, "-overridden,ceiling", "&limit=2"))
    for through_steps in ["steps.any({filter})", "not steps.any({filter})"] {
      replies.push(scenes.search(person, "/tables", through_steps, "-steps.release", "&limit=1"))
    }
  }

  for (path, after) in cursors { replies.push(person.get("{path}&after={after}")) }
  replies.map(reply => {
    expect reply.status() == 200
    reply.body
  })
}

test "no odd filter or borrowed cursor tells an outsider that an override or a derating is there" {
  with_overrides((Fleet { admin, mo, ann, .. }) => {
    _ = admin.put("/sites/rome", "")
    (hidden, body) = each(
      ("/sites/rome/overrides/x1", `{"steps":{"hot":{"trip":901,"release":-5,"ceiling":1234}}}`),
      ("/sites/rome/deratings/room", `{"earlier":1000,"at_most":1234}`),
    )
    expect admin.put(hidden, body).status() == 200
    cursors = ["/steps?limit=1&sort=-site,ceiling", "/tables?limit=1&sort=-site"].map(path => {
      (path, admin.get("{path}&filter=site%3D'rome'%20or%20site%3D'oslo'").text_at("next"))
    })

    people = [ann, mo, admin]
    with_rome = people.map(person => probe(person, cursors))
    expect admin.delete(hidden).status() == 204
    without = people.map(person => probe(person, cursors))
    expect with_rome[..2] == without[..2] and with_rome[2] != without[2]
  })
}

fn break_override_at_lima() {
  scenes.as_another_program("update override_step set ceiling = 9000 where site = 'lima'")
}

test "a table that another program has broken isn't shown, and other sites can't tell" {
  with_overrides((Fleet { ann, bo, .. }) => {
    path = each("/tables", "/steps")
    before = ann.get(path).body
    break_override_at_lima()
    expect bo.get(path).status() == 500
    expect scenes.search(bo, path, "site = null").status() == 200
    expect tables_in(scenes.search(bo, "/tables", "site = null")) == "x1:base x2:base"
    expect ann.get(path).body == before
  })
}

test "a search that makes no sense gets 400" {
  with_overrides((Fleet { ann, .. }) => {
    for filter in [
      "trip >",
      "colour = 1",
      `trip = "hot"`,
      "name = 'a'; drop table site",
      "(".repeat(5000),
    ] {
      expect scenes.search(ann, "/steps", filter).status() == 400
    }

    expect scenes.search(ann, "/tables", sort: "colour").status() == 400
    expect ann.get("/steps?after=nonsense").status() == 400
  })
}

fn save(person: TestClient, filter: Str) -> Reply {
  person.put("/searches/new", json.object().put("subject", "tables").put("filter", filter).finish())
}

test "a search that compares two steps of a table gets 400, whether it's run or saved" {
  with_overrides((Fleet { ann, .. }) => {
    filter = "steps.any(^steps.any(ceiling = ^ceiling and name != ^name))"
    for refused in [scenes.search(ann, "/tables", filter), save(ann, filter)] {
      expect refused.status() == 400 and refused.body.contains("steps inside steps")
    }
  })
}

// Each way to put a condition inside a larger one.
fn around(condition: Str) -> List<Text> {
  ["@", "not @", "derated or @", "@ and margin > 0", "not (derated and (margin = 0 or not @))"].map(
    form => form.replace("@", condition)
  )
}

test "steps may be mentioned side by side, but never inside steps" {
  with_overrides((Fleet { ann, .. }) => {
    var cases: List<(Text, Int)> = [("steps.trip < steps.release", 400)]
    for (second, status) in [
      ("^steps.any()", 400),
      ("^steps.trip > trip", 400),
      ("trip = ^steps.release", 400),
      ("^steps.name in ('hot')", 400),
      ("trip > ^margin", 200),
    ] {
      for inner in around(second) { cases.push(("steps.any({inner})", status)) }
    }

    for (mention, status) in cases {
      for filter in around(mention) + around("(steps.overridden or {mention})") {
        expect scenes.search(ann, "/tables", filter).status() == status
        expect save(ann, filter).status() == if status == 200 { 204 } else { 400 }
      }
    }
  })
}

test "steps may be mentioned six times, whatever each mention holds" {
  with_overrides((Fleet { ann, .. }) => {
    mention = "steps.any(trip < ^margin or site = ^site or ceiling = 2400)"
    for in_filter in 0..=7 {
      filter = List.filled(in_filter, mention).join(" and ")
      for in_order in max(6 - in_filter, 0)..=7 - in_filter {
        found = scenes.search(ann, "/tables", filter, List.filled(in_order, "steps.trip").join(","))
        if in_filter + in_order > 6 {
          expect found.status() == 400
        } else {
          expect tables_in(found) == "{if in_filter == 0 { "x1:base " } else { "" }}x1:oslo x2:base"
        }
      }
    }
  })
}

test "searches that are sent at once take turns, and each gets its own caller's answer" {
  with_overrides((Fleet { ann, bo, .. }) => {
    (people, sites) = ([ann, bo], ["oslo", "lima"])
    found = tasks.map_index(12, n => tables_in(people[n % 2].get("/tables")))
    for n, tables in found { expect tables == "x1:base x1:{sites[n % 2]} x2:base" }
  })
}

// ## Deratings

test "a derated table is found by its derated values, and only by its site's operators" {
  with_hot_room((Fleet { ann, bo, .. }) => {
    _ = override(ann, "oslo", "x1", `{"hot":{"ceiling":1500}}`)
    for (person, total, derated) in [(ann, 4, 2), (bo, 2, 0)] {
      expect person.get("/tables").int_at("total") == total
      expect scenes.search(person, "/tables", "derated").int_at("total") == derated
    }

    found = scenes.search(ann, "/steps", "ceiling < 1900", "ceiling")
    expect found.body
      == `{"items":[{"table_id":"x1@oslo","model":"x1","site":"oslo","margin":50,`
        + `"name":"hot","trip":800,"release":750,"ceiling":1350,"overridden":true,"derated":true},`
        + `{"table_id":"x2@oslo","model":"x2","site":"oslo","margin":20,"name":"only","trip":850,`
        + `"release":830,"ceiling":1799,"overridden":false,"derated":true}],"total":2}`
    expect scenes.search(bo, "/steps", "ceiling < 1900", "ceiling").body == `{"items":[],"total":0}`

    expect tables_in(scenes.search(ann, "/tables", sort: "-derated,-model"))
      == "x2:oslo x1:oslo x2:base x1:base"
    _ = ann.put(
      "/searches/slow",
      `{"subject":"steps","filter":"derated and ceiling < 1900","sort":"ceiling"}`,
    )
    expect ann.get("/searches/slow/results").body == found.body
  })
}

test "a model that's added later is found derated, once it has a base table" {
  with_hot_room((Fleet { admin, ann, .. }) => {
    _ = derate(ann, "oslo", "room", `{"earlier":1000,"percent":1}`)
    _ = derate(ann, "oslo", "cap", `{"at_most":7,"models":["x1"]}`)
    _ = derate(admin, "lima", "cap", `{"at_most":7,"models":["x1"]}`)
    for _ in 0..2 { expect admin.put("/models/x3", "").status() == 204 }
    expect scenes.search(admin, "/tables", "model = 'x3'").int_at("total") == 0

    _ = publish(
      admin,
      "x3",
      [Step { name: "cold", trip: -2731, release: -2731, ceiling: 50 }],
      margin: 0,
    )
    found = scenes.search(ann, "/steps", "trip < -3000")
    expect steps_in(found) == "x3@oslo/cold" and found.int_at("items.0.ceiling") == 1
    expect tables_in(scenes.search(admin, "/tables", "model = 'x3'")) == "x3:base x3:oslo"
  })
}

test "a table counts as derated even if no value changed" {
  with_hot_room((Fleet { ann, .. }) => {
    agent = scenes.agent_with(scenes.add_key(ann, "oslo"))
    _ = ann.delete("/sites/oslo/deratings/room")
    _ = derate(ann, "oslo", "loose", `{"at_most":5000,"models":["x2"]}`)
    expect scenes.numbers_in(agent.get("/agent/tables/x1")) == "700/650/3000 850/800/2000"
    expect scenes.numbers_in(agent.get("/agent/tables/x2")) == "900/880/1999"

    found = ann.get("/tables")
    expect found.int_at("total") == 3 and tables_in(found) == "x1:base x2:base x2:oslo"
    expect found.json_at("items.2")
      == `{"model":"x2","site":"oslo","margin":20,"steps":[`
        + `{"name":"only","trip":900,"release":880,"ceiling":1999}],"derated":true}`
  })
}

test "a model that's added just as a site is derated or lifted is found as it's fetched" {
  set_time_limit(2m)
  scenes.with_server(() => {
    admin = scenes.log_in("admin")
    for site in ["oslo", "lima"] { _ = admin.put("/sites/{site}", "") }
    _ = derate(admin, "lima", "room", `{"percent":50}`)
    statuses = simulate(only: [], () => tasks.map_index(3, sender => match sender {
      0 => admin.put("/models/x1", "").status()
      1 => derate(admin, "oslo", "room", `{"percent":90}`).status()
      else => admin.delete("/sites/lima/deratings/room").status()
    }))

    expect statuses == [204, 200, 204]
    _ = publish(admin, "x1", [warm])
    expect steps_in(admin.get("/steps")) == "x1/warm x1@oslo/warm"
  })
}

test "a step that doesn't follow from the deratings themselves isn't shown" {
  with_hot_room((Fleet { ann, .. }) => {
    scenes.as_another_program("update derated_model set percent = 50")

    expect ann.get("/steps").status() == 500
    expect scenes.numbers_in(ann.get("/sites/oslo/tables/x2")) == "850/830/1799"
  })
}
