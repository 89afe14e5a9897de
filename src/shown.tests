import ./samples { warm }
import ./throttle { Change }

const shown_warm = DeratedStep { name: "warm", trip: 700, release: 650, ceiling: 3000 }

// No request can try this, since the search's SQL has already left such a table out.
test "a site that isn't managed has no table, even if its override was loaded" {
  slower: Override = Map.of_pairs([("warm", Change { ceiling: 1500 })])
  var sources = Sources { managed: Set(), bases: Map(), overrides: Map(), deratings: Map() }
  sources.bases["x1"] = Table(50, [warm])
  sources.overrides[("x1", "oslo")] = slower
  expect sources.table("x1", "oslo") is none
  expect sources.table("x1", none)?.steps == [shown_warm]

  sources.managed.add("oslo")
  expect sources.table("x1", "oslo")?.steps == [DeratedStep { ..shown_warm, ceiling: 1500 }]
}

test "a site that isn't managed has no table, even if its deratings were loaded" {
  var sources = Sources { managed: Set(), bases: Map(), overrides: Map(), deratings: Map() }
  sources.bases["x1"] = Table(50, [warm])
  sources.deratings[("x1", "oslo")] = [Derating { percent: 50 }]
  expect sources.table("x1", "oslo") is none

  sources.managed.add("oslo")
  expect sources.table("x1", "oslo")?.steps == [DeratedStep { ..shown_warm, ceiling: 1500 }]
}

test "a step is confirmed only if it's just as the merge has it" {
  var sources = Sources { managed: Set(), bases: Map(), overrides: Map(), deratings: Map() }
  sources.managed.add("oslo")
  sources.bases["x1"] = Table(50, [warm])
  sites: List<Name> = ["oslo", "lima"]
  for site in sites {
    sources.overrides[("x1", site)] = Map.of_pairs([("warm", Change { ceiling: 1500 })])
  }

  found = FoundStep {
    table_id: "x1@oslo",
    model: "x1",
    site: "oslo",
    margin: 50,
    name: "warm",
    trip: 700,
    release: 650,
    ceiling: 1500,
    overridden: true,
    derated: false,
  }

  expect sources.confirm([found])
  for wrong in [
    FoundStep { ..found, site: "lima" },
    FoundStep { ..found, site: none },
    FoundStep { ..found, ceiling: 3000 },
    FoundStep { ..found, margin: 0 },
    FoundStep { ..found, overridden: false },
    FoundStep { ..found, derated: true },
  ] {
    expect not sources.confirm([found, wrong])
  }
}
