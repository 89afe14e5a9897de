import json
import tasks
import server/scenarios { Reply, TestClient }
import ./samples { warm }
import ./scenes { Fleet, derate, override, publish, tables_found, with_four_tables, with_hot_room }
import ./throttle { Step }

with scenarios

// Writes each step on a page as table_id/name.
fn steps_found(reply: Reply) -> Text {
  found = json.decode<List<FoundStep>>(reply.json_at("items"))
  found.map(each => "{each.table_id}/{each.name}").join(" ")
}

test "tables are found and sorted by model, site, temperature and ceiling" {
  with_four_tables((Fleet { admin, .. }) => {
    for (filter, sort, expected) in [
      ("", "", "x1:base x1:lima x1:oslo x2:base"),
      (`model = "x2"`, "", "x2:base"),
      (`site = "oslo"`, "", "x1:oslo"),
      ("site = null", "-model", "x2:base x1:base"),
      ("site != null", "-site", "x1:oslo x1:lima"),
      ("steps.trip < 700", "", "x1:lima"),
      (`steps.any(name = "hot" and ceiling = 2000)`, "", "x1:base x1:lima"),
      ("", "steps.trip", "x1:lima x1:base x1:oslo x2:base"),
      ("", "steps.ceiling,-id", "x1:lima x1:oslo x1:base x2:base"),
    ] {
      expect tables_found(scenes.search(admin, "/tables", filter, sort)) == expected
    }
  })
}

test "steps are found and sorted by their merged values" {
  with_four_tables((Fleet { admin, .. }) => {
    for (filter, sort, expected) in [
      (`site = "lima"`, "", "x1@lima/warm x1@lima/hot x1@lima/critical"),
      ("overridden", "-trip", "x1@lima/critical x1@oslo/hot x1@lima/warm"),
      ("ceiling > 800 and ceiling < 2400", "ceiling", "x1@oslo/hot x1/hot x1@lima/hot"),
      ("release <= 500 or margin = 20", "", "x1@lima/warm x2/warm"),
    ] {
      expect steps_found(scenes.search(admin, "/steps", filter, sort)) == expected
    }
  })
}

test "a table that's found is the one that's fetched, and says whether it's derated" {
  with_four_tables((Fleet { admin, .. }) => {
    _ = derate(admin, "oslo", "room", `{"earlier":50,"models":["x1"]}`)
    found = admin.get("/tables")
    for at, path in [
      "/models/x1/table", "/sites/lima/tables/x1", "/sites/oslo/tables/x1", "/models/x2/table",
    ] {
      fetched = admin.get(path).body.trim_suffix("}")
      expect found.json_at("items.{at}") == "{fetched},\"derated\":{path.contains("oslo")}}"
    }
  })
}

test "pages hold each match once, and the total counts only what the caller may see" {
  with_four_tables((Fleet { ann, .. }) => {
    var pages = List<Text>(), after = ""
    for number in 1..=3 {
      page = scenes.search(ann, "/steps", sort: "ceiling", rest: "&limit=3&after={after}")
      expect page.int_at("total") == 7
      pages.push(steps_found(page))
      if number < 3 { after = page.text_at("next") } else { expect not page.body.contains("next") }
    }

    expect pages
      == ["x1/critical x1@oslo/critical x1@oslo/hot", "x1/hot x2/warm x1/warm", "x1@oslo/warm"]
  })
}

test "no filter reaches an override at someone else's site, or at one that the caller has left" {
  with_four_tables((Fleet { admin, mo, ann, .. }) => {
    for (path, filter) in [
      ("/tables", `site = "lima"`),
      ("/tables", `id = "x1@lima"`),
      ("/tables", "steps.ceiling = 400"),
      ("/steps", "trip = 600"),
    ] {
      expect scenes.search(admin, path, filter).int_at("total") == 1
      expect scenes.search(ann, path, filter).body == `{"items":[],"total":0}`
    }

    expect tables_found(ann.get("/tables")) == "x1:base x1:oslo x2:base"
    _ = admin.delete("/sites/oslo/operators/ann")
    for person in [ann, mo] {
      expect tables_found(person.get("/tables")) == "x1:base x2:base"
    }
  })
}

// Postgres may try a filter on a row before it hides that row. So these are aimed at Rome's values,
// and several are ones that SQL could fail on.
const probes: List<Text> = [
  "site = 'rome'",
  "site != 'oslo'",
  "site like 'ro%\\\\'",
  "site like 'rom\\\\'",
  "table_id contains '@r'",
  "table_id > 'x1@p'",
  "ceiling = 1234",
  "ceiling in (1234, 9223372036854775807)",
  "ceiling > 1233.5 and ceiling < 99999999999999999999999999.5",
  "not (overridden and trip != 901)",
  "release < trip and overridden",
  "derated",
  "not derated or trip < 0",
]

// `cursors` are the admin's, and point at Rome's rows.
fn probe(person: TestClient, cursors: [(Str, Text)]) -> List<Text> {
  var replies = List<Reply>()
  for filter in probes {
    replies.push(scenes.search(person, "/steps", filter, "-overridden,ceiling", "&limit=2"))
    for through_steps in ["steps.any({filter})", "not steps.any({filter})"] {
      replies.push(scenes.search(person, "/tables", through_steps, "-steps.release", "&limit=1"))
    }
  }

  for (path, after) in cursors { replies.push(person.get("{path}&after={after}")) }
  replies.map(reply => {
    expect reply.status() == 200
    reply.body
  })
}

test "no odd filter or borrowed cursor tells an outsider that an override or a derating is there" {
  with_four_tables((Fleet { admin, mo, ann, .. }) => {
    _ = admin.put("/sites/rome", "")
    (hidden, body) = each(
      ("/sites/rome/overrides/x1", `{"steps":{"hot":{"trip":901,"release":-5,"ceiling":1234}}}`),
      ("/sites/rome/deratings/room", `{"earlier":1000,"at_most":1234}`),
    )
    expect admin.put(hidden, body).status() == 200
    cursors = ["/steps?limit=1&sort=-site,ceiling", "/tables?limit=1&sort=-site"].map(path => {
      (path, admin.get("{path}&filter=site%3D'rome'%20or%20site%3D'oslo'").text_at("next"))
    })

    people = [ann, mo, admin]
    with_rome = people.map(person => probe(person, cursors))
    expect admin.delete(hidden).status() == 204
    without = people.map(person => probe(person, cursors))
    expect with_rome[..2] == without[..2] and with_rome[2] != without[2]
  })
}

test "a search that makes no sense gets 400" {
  with_four_tables((Fleet { ann, .. }) => {
    for filter in [
      "trip >",
      "colour = 1",
      `trip = "hot"`,
      "name = 'a'; drop table site",
      "(".repeat(5000),
    ] {
      expect scenes.search(ann, "/steps", filter).status() == 400
    }

    expect scenes.search(ann, "/tables", sort: "colour").status() == 400
    expect ann.get("/steps?after=nonsense").status() == 400
  })
}

test "searches that are sent at once take turns, and each gets its own caller's answer" {
  with_four_tables((Fleet { ann, bo, .. }) => {
    (people, sites) = ([ann, bo], ["oslo", "lima"])
    found = tasks.map_index(12, n => tables_found(people[n % 2].get("/tables")))
    for n, tables in found { expect tables == "x1:base x1:{sites[n % 2]} x2:base" }
  })
}

// ## Deratings

test "a derated table is found by its derated values, and only by its site's operators" {
  with_hot_room((Fleet { ann, bo, .. }) => {
    _ = override(ann, "oslo", "x1", `{"hot":{"ceiling":1500}}`)
    for (person, total, derated) in [(ann, 4, 2), (bo, 2, 0)] {
      expect person.get("/tables").int_at("total") == total
      expect scenes.search(person, "/tables", "derated").int_at("total") == derated
    }

    found = scenes.search(ann, "/steps", "ceiling < 1900", "ceiling")
    expect found.body
      == `{"items":[{"table_id":"x1@oslo","model":"x1","site":"oslo","margin":50,`
        + `"name":"hot","trip":800,"release":750,"ceiling":1350,"overridden":true,"derated":true},`
        + `{"table_id":"x2@oslo","model":"x2","site":"oslo","margin":20,"name":"only","trip":850,`
        + `"release":830,"ceiling":1799,"overridden":false,"derated":true}],"total":2}`
    expect scenes.search(bo, "/steps", "ceiling < 1900", "ceiling").body == `{"items":[],"total":0}`

    expect tables_found(scenes.search(ann, "/tables", sort: "-derated,-model"))
      == "x2:oslo x1:oslo x2:base x1:base"
    _ = ann.put(
      "/searches/slow",
      `{"subject":"steps","filter":"derated and ceiling < 1900","sort":"ceiling"}`,
    )
    expect ann.get("/searches/slow/results").body == found.body
  })
}

test "a model that's added later is found derated, once it has a base table" {
  with_hot_room((Fleet { admin, ann, .. }) => {
    _ = derate(ann, "oslo", "room", `{"earlier":1000,"percent":1}`)
    _ = derate(ann, "oslo", "cap", `{"at_most":7,"models":["x1"]}`)
    _ = derate(admin, "lima", "cap", `{"at_most":7,"models":["x1"]}`)
    for _ in 0..2 { expect admin.put("/models/x3", "").status() == 204 }
    expect scenes.search(admin, "/tables", "model = 'x3'").int_at("total") == 0

    _ = publish(
      admin,
      "x3",
      [Step { name: "cold", trip: -2731, release: -2731, ceiling: 50 }],
      margin: 0,
    )
    found = scenes.search(ann, "/steps", "trip < -3000")
    expect steps_found(found) == "x3@oslo/cold" and found.int_at("items.0.ceiling") == 1
    expect tables_found(scenes.search(admin, "/tables", "model = 'x3'")) == "x3:base x3:oslo"
  })
}

test "a table counts as derated even if no value changed" {
  with_hot_room((Fleet { ann, .. }) => {
    agent = scenes.agent_with(scenes.add_key(ann, "oslo"))
    _ = ann.delete("/sites/oslo/deratings/room")
    _ = derate(ann, "oslo", "loose", `{"at_most":5000,"models":["x2"]}`)
    expect scenes.numbers_in(agent.get("/agent/tables/x1")) == "700/650/3000 850/800/2000"
    expect scenes.numbers_in(agent.get("/agent/tables/x2")) == "900/880/1999"

    found = ann.get("/tables")
    expect found.int_at("total") == 3 and tables_found(found) == "x1:base x2:base x2:oslo"
    expect found.json_at("items.2")
      == `{"model":"x2","site":"oslo","margin":20,"steps":[`
        + `{"name":"only","trip":900,"release":880,"ceiling":1999}],"derated":true}`
  })
}

test "a model that's added just as a site is derated or lifted is found as it's fetched" {
  set_time_limit(2m)
  scenes.with_server(() => {
    admin = scenes.log_in("admin")
    for site in ["oslo", "lima"] { _ = admin.put("/sites/{site}", "") }
    _ = derate(admin, "lima", "room", `{"percent":50}`)
    statuses = simulate(only: [], () => tasks.map_index(3, sender => match sender {
      0 => admin.put("/models/x1", "").status()
      1 => derate(admin, "oslo", "room", `{"percent":90}`).status()
      else => admin.delete("/sites/lima/deratings/room").status()
    }))

    expect statuses == [204, 200, 204]
    _ = publish(admin, "x1", [warm])
    expect steps_found(admin.get("/steps")) == "x1/warm x1@oslo/warm"
  })
}
