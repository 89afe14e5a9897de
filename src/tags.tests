// ETags, and changes that are sent with If-Match.
import server/scenarios { TestClient }
import ./scenes { Fleet, critical, derate, hot, override, publish, steps_in, warm }

with scenarios

const at_oslo: Str = "/sites/oslo/overrides/x1"
const room: Str = "/sites/oslo/deratings/room"

fn matching(person: TestClient, tags: Str) -> TestClient { person.with_header("if-match", tags) }

// Returns the person, who'll send the tag that they've just read.
fn having_read(person: TestClient, path: Str) -> TestClient {
  matching(person, person.get(path).header("etag"))
}

test "a stale change doesn't wipe out a colleague's override" {
  scenes.with_fleet((Fleet { admin, ann, .. }) => {
    _ = override(ann, "oslo", "x1", `{"hot":{"ceiling":1100}}`)
    stale = having_read(ann, at_oslo)
    _ = override(admin, "oslo", "x1", `{"hot":{"ceiling":800}}`)

    edited = `{"warm":{"ceiling":1500},"hot":{"ceiling":1100}}`
    expect override(stale, "oslo", "x1", edited).status() == 412
    expect scenes.drop_step(stale, "oslo", "x1", "hot").status() == 412
    expect stale.delete(at_oslo).status() == 412
    expect ann.get(at_oslo).body == `{"steps":{"hot":{"ceiling":800}}}`

    // These change her site's table, but not her override.
    fresh = having_read(ann, at_oslo)
    expect derate(admin, "oslo", "room", `{"percent":90}`).status() == 200
    expect publish(admin, "x1", [warm, hot, critical], margin: 40).status() == 200
    expect override(fresh, "oslo", "x1", edited).status() == 200
  })
}

test "a base table or a derating is changed with its current tag, and not with a stale one" {
  scenes.with_hot_room((Fleet { admin, .. }) => {
    (stale, before) = (matching(admin, `"stale"`), admin.get(room).body)
    expect publish(stale, "x1", [warm]).status() == 412
    expect stale.put(room, `{"percent":50}`).status() == 412
    expect stale.delete(room).status() == 412
    expect steps_in(admin.get("/models/x1/table")) == [warm, hot] and admin.get(room).body == before

    expect publish(having_read(admin, "/models/x1/table"), "x1", [warm]).status() == 200
    expect having_read(admin, room).put(room, `{"percent":50}`).status() == 200
    expect having_read(admin, room).delete(room).status() == 204
    expect override(matching(admin, "*"), "oslo", "x2", `{"only":{"ceiling":900}}`).status() == 412
  })
}
