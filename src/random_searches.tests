// Compares each person's searches with the plain model, during a run of random changes.
import json
import random { Rng }
import server/scenarios { TestClient }
import ./generators { random_condition }
import ./plain_model { Model, visible_tables }
import ./random_changes { derate_one, drop_one, override_one, publish_one, sites, withdraw_one }
import ./scenes { Fleet, steps_in }
import ./throttle { Step }

with scenarios

// Follows a search to its end. Each page has to be as full as it can be, and to have the total.
fn expect_pages<T: json.Json + Equal + Owned>(
  person: TestClient,
  path: Str,
  filter: Str,
  sort: Str,
  size: Int,
  expected: [T],
) {
  var after = "", done: Size = 0
  loop {
    page = scenes.search(person, path, filter, sort, "&limit={size}&after={after}")
    items = json.decode<List<T>>(page.json_at("items"))
    expect items == expected[done..].first_items(size) and page.int_at("total") == expected.size
    done += items.size
    expect page.body.contains(`"next"`) == (done < expected.size)
    if done == expected.size { return }
    after = page.text_at("next")
  }
}

fn expect_searches_to_match(
  edit rng: Rng,
  models: [Model],
  person: TestClient,
  managed: Set<Text>,
) {
  visible = visible_tables(models, managed)
  wanted = random_condition(edit rng)
  steps = visible.flat_map(((_, rows)) => rows.filter(row => wanted.holds_of(row)))
  by_ceiling = steps.sorted_by(row => (-row.ceiling, row.table_id[..], row.name[..]))
  expect_pages(
    person,
    "/steps",
    wanted.filter(),
    "-ceiling,table_id,name",
    3 + rng.below(6),
    by_ceiling,
  )

  is_negated = rng.below(3) == 0
  filter = "{if is_negated { "not " } else { "" }}steps.any({wanted.filter()})"
  tables = visible
    .filter(((_, rows)) => rows.any(row => wanted.holds_of(row)) != is_negated)
    .map(((shown, _)) => shown)
  by_trip = tables.sorted_by(shown => (shown.steps[0].trip, shown.id()))
  expect_pages(person, "/tables", filter, "steps.trip,id", 1 + rng.below(3), by_trip)
}

// The two models' steps have the same names, so that a statement which mixes them up is noticed.
test "each person's results, counts and pages follow the model, as they gain and lose sites" {
  set_time_limit(5m)
  scenes.with_fleet(fleet => {
    var rng = random.new(each(0..3)), models = List<Model>(), hidden_count = 0, hidden_deratings = 0
    for name in ["x1", "x2"] {
      base = [Step { name: "s0", trip: 700, release: 690, ceiling: 2000 }]
      for path in ["/models/{name}", "/models/{name}/owners/mo"] { _ = fleet.admin.put(path, "") }
      expect scenes.publish(fleet.mo, name, base, margin: 0).status() == 200
      models.push(Model { name, margin: 0, base })
    }

    people = [fleet.ann, fleet.bo, fleet.mo, fleet.admin]
    var managed: List<Set<Text>> = [Set.of(sites[..1]), Set.of(sites[1..]), Set(), Set.of(sites)]
    for _ in 0..180 {
      (site, which, who) = (sites[rng.below(2)], rng.below(2), rng.below(3))
      match rng.below(15) {
        0 | 1 | 2 => _ = publish_one(edit rng, edit models[which], fleet)
        3 => _ = withdraw_one(edit models[which], fleet, site)
        4 => toggle_operator(fleet, people[who], edit managed[who], site)
        5 | 6 | 7 => _ = derate_one(edit rng, edit models, fleet, site)
        8 | 9 => _ = drop_one(edit rng, edit models[which], fleet, site)
        else => _ = override_one(edit rng, edit models[which], fleet, site)
      }

      for model in models {
        expect steps_in(fleet.admin.get("/sites/{site}/tables/{model.name}"))
          == model.steps_at(site)
      }

      asker = rng.below(4)
      expect_searches_to_match(edit rng, models, people[asker], managed[asker])
      if models.any(model => model.overrides.any((at, _) => not managed[asker].has(at))) {
        hidden_count += 1
      }

      if models.any(model => model.deratings.any((key, _) => not managed[asker].has(key.0))) {
        hidden_deratings += 1
      }
    }

    // Many of the searches had something to hide.
    expect hidden_count >= 20 and hidden_deratings >= 20
  })
}

fn toggle_operator(fleet: Fleet, person: TestClient, edit managed: Set<Text>, site: Str) {
  path = "/sites/{site}/operators/{person.name}"
  if managed.has(site) {
    _ = managed.swap_remove(site)
    expect fleet.admin.delete(path).status() == 204
  } else {
    _ = managed.add(site)
    expect fleet.admin.put(path, "").status() == 204
  }
}
