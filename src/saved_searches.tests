import server/scenarios
import ./scenes { Fleet, override, with_fleet }

with scenarios

const overridden: Str = `{"subject":"steps","filter":"overridden","sort":"-trip"}`

test "a saved search is its owner's alone, and can be replaced and removed" {
  with_fleet((Fleet { ann, bo, .. }) => {
    expect ann.put("/searches/mine", `{"subject":"tables"}`).status() == 204
    expect ann.get("/searches/mine/results").body == ann.get("/tables").body
    expect ann.put("/searches/mine", overridden).status() == 204
    expect ann.get("/searches").json_at("items")
      == `[{"name":"mine","subject":"steps","filter":"overridden","sort":"-trip"}]`

    expect bo.get("/searches").json_at("items") == "[]"
    expect bo.get("/searches/mine/results").status() == 404
    expect bo.delete("/searches/mine").status() == 404

    expect ann.delete("/searches/mine").status() == 204
    expect ann.get("/searches/mine/results").status() == 404
  })
}

test "a saved search finds only what its owner may see when it's run" {
  with_fleet((Fleet { admin, ann, bo, .. }) => {
    _ = ann.put("/searches/mine", overridden)
    _ = override(ann, "oslo", "x1", `{"warm":{"ceiling":2500},"hot":{"ceiling":1500}}`)
    _ = override(bo, "lima", "x1", `{"critical":{"ceiling":400}}`)
    found = ann.get("/searches/mine/results?limit=1")
    expect found.int_at("total") == 2 and found.text_at("items.0.name") == "hot"

    _ = admin.delete("/sites/oslo/operators/ann")
    expect ann.get("/searches/mine/results").int_at("total") == 0
  })
}

test "a search that couldn't be run isn't saved" {
  with_fleet((Fleet { ann, .. }) => {
    for body in [
      `{"subject":"sites"}`,
      `{"subject":"steps","filter":"trip >"}`,
      `{"subject":"tables","filter":"trip > 1"}`,
      `{"subject":"steps","sort":"colour"}`,
      `{"subject":"steps","filter":"name = '\u0000'"}`,
    ] {
      expect ann.put("/searches/mine", body).status() == 400
    }

    expect ann.get("/searches").json_at("items") == "[]"
  })
}

test "a saved search that's over the limits stays in the list, and gets 400 when it's run" {
  with_fleet((Fleet { ann, .. }) => {
    _ = ann.put("/searches/mine", `{"subject":"tables"}`)
    scenes.as_another_program(`update saved_search set "filter" = 'steps.trip < steps.release'`)
    expect ann.get("/searches").text_at("items.0.filter") == "steps.trip < steps.release"
    expect ann.get("/searches/mine/results").status() == 400
    expect ann.delete("/searches/mine").status() == 204
  })
}

test "someone who is at the quota can replace a search, but not add one" {
  with_fleet((Fleet { ann, .. }) => {
    _ = ann.put("/searches/mine", overridden)
    scenes.as_another_program("""
      insert into saved_search
      select member_id, 'copy' || n, subject, filter, sort from saved_search, generate_series(1, 998) n
      """)

    expect ann.put("/searches/last", overridden).status() == 204
    expect ann.put("/searches/another", overridden).text_at("code") == "too_many_searches"
    expect ann.put("/searches/mine", `{"subject":"tables"}`).status() == 204
  })
}
