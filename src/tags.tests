// ETags, and changes that are sent with If-Match.
import json
import random
import tasks
import server/scenarios { Reply, TestClient }
import ./samples { critical, hot, warm }
import ./scenes { Fleet, derate, matching, override, publish, steps_in }
import ./throttle { Step }

with scenarios

const at_oslo: Str = "/sites/oslo/overrides/x1"
const room: Str = "/sites/oslo/deratings/room"

// Returns the person, who'll send the tag that they've just read.
fn having_read(person: TestClient, path: Str) -> TestClient {
  matching(person, person.get(path).header("etag"))
}

test "a stale change doesn't wipe out a colleague's override" {
  scenes.with_fleet((Fleet { admin, ann, .. }) => {
    _ = override(ann, "oslo", "x1", `{"hot":{"ceiling":1100}}`)
    stale = having_read(ann, at_oslo)
    _ = override(admin, "oslo", "x1", `{"hot":{"ceiling":800}}`)

    edited = `{"warm":{"ceiling":1500},"hot":{"ceiling":1100}}`
    expect override(stale, "oslo", "x1", edited).status() == 412
    expect scenes.drop_step(stale, "oslo", "x1", "hot").status() == 412
    expect stale.delete(at_oslo).status() == 412
    expect ann.get(at_oslo).body == `{"steps":{"hot":{"ceiling":800}}}`

    // These change her site's table, but not her override.
    fresh = having_read(ann, at_oslo)
    expect derate(admin, "oslo", "room", `{"percent":90}`).status() == 200
    expect publish(admin, "x1", [warm, hot, critical], margin: 40).status() == 200
    expect override(fresh, "oslo", "x1", edited).status() == 200
  })
}

test "a base table or a derating is changed with its current tag, and not with a stale one" {
  scenes.with_hot_room((Fleet { admin, .. }) => {
    (stale, before) = (matching(admin, `"stale"`), admin.get(room).body)
    expect publish(stale, "x1", [warm]).status() == 412
    expect stale.put(room, `{"percent":50}`).status() == 412
    expect stale.delete(room).status() == 412
    expect steps_in(admin.get("/models/x1/table")) == [warm, hot] and admin.get(room).body == before

    expect publish(having_read(admin, "/models/x1/table"), "x1", [warm]).status() == 200
    expect having_read(admin, room).put(room, `{"percent":50}`).status() == 200
    expect having_read(admin, room).delete(room).status() == 204
    expect override(matching(admin, "*"), "oslo", "x2", `{"only":{"ceiling":900}}`).status() == 412
  })
}

test "a change's 400 comes before its 412, and its 412 before a 422 or a PUT's 404" {
  scenes.with_two_steps((Fleet { ann, .. }) => {
    stale = matching(ann, `"stale"`)
    expect override(stale, "oslo", "x1", `{"hot":{"ceiling":0}}`).status() == 400
    expect override(stale, "oslo", "x1", `{"hot":{"ceiling":3100}}`).status() == 412
    expect override(ann, "oslo", "x1", `{"hot":{"ceiling":3100}}`).status() == 422

    expect stale.put(room, `{}`).status() == 400
    expect stale.put(room, `{"percent":90,"models":["x9"]}`).status() == 412

    expect override(matching(ann, "*"), "oslo", "x2", `{"hot":{"ceiling":1500}}`).status() == 412
    expect override(ann, "oslo", "x2", `{"hot":{"ceiling":1500}}`).status() == 404
  })
}

test "an If-Match of over 2 KB matches nothing, even if it lists the current tag" {
  scenes.with_two_steps((Fleet { ann, .. }) => {
    _ = override(ann, "oslo", "x1", `{"hot":{"ceiling":1500}}`)
    tag = ann.get(at_oslo).header("etag")
    for (others, status) in [(300, 412), (100, 200)] {
      sender = matching(ann, tag + `, "other"`.repeat(others))
      expect override(sender, "oslo", "x1", `{"hot":{"ceiling":1400}}`).status() == status
    }
  })
}

// ## Every change to every thing

// A request that changes `thing`: a PUT of `body`, or else a DELETE of it or of its `step`.
data Edit { thing: Text, body: Text? = none, step: Text? = none }

fn Edit.send(self, person: TestClient) -> Reply {
  if @body is some(body) { return person.put(@thing, body) }
  person.delete(if @step is some(step) { "{@thing}/steps/{step}" } else { @thing })
}

// Whether it deletes or drops something that isn't in `shown`, which is a read of its thing.
fn Edit.misses(self, shown: Reply) -> Bool {
  @body is none and (shown.status() == 404 or not shown.body.contains(@step else ""))
}

// Any of these tables fits any of these overrides. Each body differs from the first in one way.
fn edits_of(thing: Str) -> List<Edit> {
  bodies: List<Text> = if thing.contains("overrides") {
    [
      `{"steps":{"hot":{"ceiling":1100},"warm":{}}}`,
      `{"steps":{"warm":{},"hot":{"ceiling":900}}}`,
      `{"steps":{"hot":{"ceiling":1100}}}`,
      `{"steps":{"hot":{"ceiling":1100},"warm":{"trip":700}}}`,
    ]
  } else if thing.contains("deratings") {
    [`{"percent":90}`, `{"percent":50}`, `{"earlier":90}`, `{"percent":90,"models":["x1"]}`]
  } else {
    [(50, hot), (40, hot), (50, Step { ..hot, release: 790 })].map(((margin, last)) => {
      json.object().put("margin", margin).put("steps", [warm, last]).finish()
    })
  }

  var edits = bodies.map(body => Edit { thing, body })
  if thing.starts_with("/sites") { edits.push(Edit { thing }) }
  if thing.contains("overrides") {
    for step in ["hot", "warm"] { edits.push(Edit { thing, step }) }
  }

  edits
}

const things: List<Text> = [
  "/models/x1/table",
  at_oslo,
  room,
  "/sites/lima/overrides/x1",
  "/sites/oslo/deratings/roof",
]

fn with_things(scene: fn(TestClient)) {
  scenes.with_server(() => {
    admin = scenes.log_in("admin")
    for path in ["/models/x1", "/sites/oslo", "/sites/lima"] { _ = admin.put(path, "") }
    for thing in things { expect edits_of(thing)[0].send(admin).status() == 200 }
    scene(admin)
  })
}

test "a tag follows its thing's contents alone, and a change is made just if its sender saw those" {
  set_time_limit(2m)
  with_things(admin => {
    var rng = random.new(2027), outcomes = Set<Text>()
    var seen = things.map(_ => Map<Text, Text>())  // each body that a thing has had, and its tag
    for _ in 0..400 {
      before = things.map(thing => admin.get(thing))
      for at, shown in before {
        if shown.status() == 404 { continue }
        tag = shown.header("etag")
        expect seen[at].all((body, earlier) => (body == shown.body) == (earlier == tag))
        seen[at][shown.body] = tag
      }

      which = rng.below(things.size)
      (shown, edits, copies) = (before[which], edits_of(things[which]), seen[which].entry_list())
      (change, held) = (edits[rng.below(edits.size)], copies[rng.below(copies.size)])
      (sender, may) = match rng.below(8) {
        0 => (admin, true)
        1 => (matching(admin, "*"), shown.status() == 200)
        2 => (matching(admin, "W/{held.value}"), false)
        3 => (matching(admin, [",", `"*"`, held.value.replace(`"`, "")][rng.below(3)]), false)
        4 => (matching(admin, `"other", ` + held.value), held.key == shown.body)
        else => (matching(admin, held.value), held.key == shown.body)
      }

      status = change.send(sender).status()
      made = if (change.body else change.step) is none { 204 } else { 200 }
      expect status == if change.misses(shown) { 404 } else if may { made } else { 412 }
      if status != made {
        expect things.map(thing => admin.get(thing).body) == before.map(each => each.body)
      }

      _ = outcomes.add("{made} {status}")
    }

    expect outcomes.size == 6
  })
}

test "of two changes that are sent at once with the same tag, just one is made" {
  set_time_limit(5m)
  with_things(admin => {
    // Two replacements, or a replacement or a drop against a deletion or a drop.
    (thing, one, other) = each(
      (things[0], 1, 2),
      (at_oslo, 1, 2),
      (at_oslo, 1, 4),
      (at_oslo, 1, 5),
      (at_oslo, 5, 6),
      (room, 1, 2),
      (room, 1, 4),
    )
    (edits, sender) = (edits_of(thing), having_read(admin, thing))
    raced = [edits[one], edits[other]]
    statuses = simulate(only: [], () => tasks.map(raced, change => change.send(sender).status()))
    expect statuses.count(status => status == 412) == 1
    left = admin.get(thing).body

    // What's left is what the winner would have left alone.
    winner = if statuses[0] == 412 { 1 } else { 0 }
    _ = edits[0].send(admin)
    expect raced[winner].send(admin).status() == statuses[winner] and admin.get(thing).body == left
  })
}

test "someone without access is refused in the same way, whatever tag they send" {
  scenes.with_hot_room((Fleet { admin, ann, bo, .. }) => {
    _ = edits_of(at_oslo)[0].send(ann)
    for (thing, status) in [("/models/x1/table", 403), (at_oslo, 404), (room, 404)] {
      for tag in [admin.get(thing).header("etag"), `"wrong"`, "*"] {
        for change in edits_of(thing) {
          refused = change.send(matching(bo, tag))
          expect refused.status() == status and refused.body == change.send(bo).body
        }
      }
    }

    expect not bo.get(at_oslo).contains("etag") and not bo.get(room).contains("etag")
  })
}

test "a base table's 412 is the same whether or not a hidden override is in the way" {
  scenes.with_fleet((Fleet { mo, ann, .. }) => {
    alone = publish(matching(mo, `"stale"`), "x1", [warm])
    _ = override(ann, "oslo", "x1", `{"hot":{"ceiling":1500}}`)
    expect alone.status() == 412
      and publish(matching(mo, `"stale"`), "x1", [warm]).body == alone.body
    expect publish(having_read(mo, "/models/x1/table"), "x1", [warm]).status() == 409
  })
}

test "no condition but If-Match holds up a change" {
  with_things(admin => {
    for (header, value) in [
      ("if-none-match", "*"),
      ("if-unmodified-since", "Mon, 01 Jan 2001 00:00:00 GMT"),
    ] {
      for thing in things {
        expect edits_of(thing)[0].send(admin.with_header(header, value)).status() == 200
      }
    }
  })
}
