// Base tables and overrides are saved whole and one at a time, whatever races or fails.
import tasks
import server/scenarios
import ./samples { critical, hot, warm }
import ./scenes { Fleet, log_in, steps_in, with_fleet, with_server }
import ./throttle { Step }

with scenarios

// Each fits the tables as they were, but together they'd make the ceiling rise. `simulate` tries
// them in many orders.
test "of an override and a base table that clash and arrive at once, just one is saved" {
  with_fleet((Fleet { mo, ann, bo, .. }) => {
    statuses = simulate(only: [], () => tasks.map_index(3, sender => match sender {
      0 => scenes.publish(mo, "x1", [Step { ..warm, ceiling: 2200 }, hot, critical]).status()
      1 => scenes.override(ann, "oslo", "x1", `{"hot":{"ceiling":2500}}`).status()
      else => scenes.override(bo, "lima", "x1", `{"hot":{"ceiling":2100}}`).status()
    }))

    expect statuses == [200, 422, 200] or statuses == [409, 200, 200]
    ceilings = steps_in(ann.get("/sites/oslo/tables/x1")).map(step => step.ceiling)
    expect ceilings == if statuses[0] == 200 { [2200, 2000, 800] } else { [3000, 2500, 800] }
  })
}

// This has a short set-up, so that `simulate` has time for more orders than the test above.
test "a step can't be both left out of the base table and overridden at once" {
  with_server(() => {
    admin = log_in("admin")
    for path in ["/models/x1", "/sites/oslo"] { _ = admin.put(path, "") }
    _ = scenes.publish(admin, "x1", [warm, hot])
    statuses = simulate(only: [], () => tasks.map_index(2, sender => match sender {
      0 => scenes.publish(admin, "x1", [warm]).status()
      else => scenes.override(admin, "oslo", "x1", `{"hot":{"ceiling":1500}}`).status()
    }))

    expect statuses == [200, 422] or statuses == [409, 200]
  })
}

// A base table is written before it's checked, so only the rollback keeps a refused one out.
test "whatever fails, a refused base table isn't saved, and an override is saved whole or not at all" {
  set_time_limit(5m)
  with_server(() => {
    admin = log_in("admin")
    for path in ["/models/x1", "/sites/oslo"] { _ = admin.put(path, "") }
    _ = scenes.publish(admin, "x1", [warm, hot])
    before = steps_in(scenes.override(admin, "oslo", "x1", `{"hot":{"ceiling":2500}}`))

    // The base table fits neither override, so it has to be refused in any order.
    (published, filed) = simulate(
      () => (
        scenes.publish(admin, "x1", [Step { ..warm, trip: 800, ceiling: 2200 }, hot]),
        scenes.override(
          admin,
          "oslo",
          "x1",
          `{"warm":{"ceiling":1200},"hot":{"trip":750,"release":0,"ceiling":1000}}`,
        ),
      )
    )

    expect published.end is not :status(200)
    expect steps_in(admin.get("/models/x1/table")) == [warm, hot]
    after = [Step { ..warm, ceiling: 1200 }, Step { ..hot, trip: 750, release: 0, ceiling: 1000 }]
    now = steps_in(admin.get("/sites/oslo/tables/x1"))
    expect now == after or (now == before and filed.end is not :status(200))
  })
}
