// The limits on how a search for tables may mention `steps`.
import json
import server/scenarios { Reply, TestClient }
import ./scenes { Fleet, tables_found, with_four_tables }

with scenarios

fn save(person: TestClient, filter: Str) -> Reply {
  person.put("/searches/new", json.object().put("subject", "tables").put("filter", filter).finish())
}

test "a search that compares two steps of a table gets 400, whether it's run or saved" {
  with_four_tables((Fleet { ann, .. }) => {
    filter = "steps.any(^steps.any(ceiling = ^ceiling and name != ^name))"
    for refused in [scenes.search(ann, "/tables", filter), save(ann, filter)] {
      expect refused.status() == 400 and refused.body.contains("steps inside steps")
    }
  })
}

// Each way to put a condition inside a larger one.
fn around(condition: Str) -> List<Text> {
  ["@", "not @", "derated or @", "@ and margin > 0", "not (derated and (margin = 0 or not @))"].map(
    form => form.replace("@", condition)
  )
}

test "steps may be mentioned side by side, but never inside steps" {
  with_four_tables((Fleet { ann, .. }) => {
    var cases: List<(Text, Int)> = [("steps.trip < steps.release", 400)]
    for (second, status) in [
      ("^steps.any()", 400),
      ("^steps.trip > trip", 400),
      ("trip = ^steps.release", 400),
      ("^steps.name in ('hot')", 400),
      ("trip > ^margin", 200),
    ] {
      for inner in around(second) { cases.push(("steps.any({inner})", status)) }
    }

    for (mention, status) in cases {
      for filter in around(mention) + around("(steps.overridden or {mention})") {
        expect scenes.search(ann, "/tables", filter).status() == status
        expect save(ann, filter).status() == if status == 200 { 204 } else { 400 }
      }
    }
  })
}

test "steps may be mentioned six times, whatever each mention holds" {
  with_four_tables((Fleet { ann, .. }) => {
    mention = "steps.any(trip < ^margin or site = ^site or ceiling = 2400)"
    for in_filter in 0..=7 {
      filter = List.filled(in_filter, mention).join(" and ")
      for in_order in max(6 - in_filter, 0)..=7 - in_filter {
        found = scenes.search(ann, "/tables", filter, List.filled(in_order, "steps.trip").join(","))
        if in_filter + in_order > 6 {
          expect found.status() == 400
        } else {
          expect tables_found(found)
            == "{if in_filter == 0 { "x1:base " } else { "" }}x1:oslo x2:base"
        }
      }
    }
  })
}
