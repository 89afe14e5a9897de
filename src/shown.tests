import ./throttle { Change }

const warm = Step { name: "warm", trip: 700, release: 650, ceiling: 3000 }

// No request can try this, since the search's SQL has already left such a table out.
test "a site that isn't managed has no table, even if its override was loaded" {
  slower: Override = Map.of_pairs([("warm", Change { ceiling: 1500 })])
  var sources = Sources { managed: Set(), bases: Map(), overrides: Map() }
  sources.bases["x1"] = Table(50, [warm])
  sources.overrides[("x1", "oslo")] = slower
  expect sources.table("x1", "oslo") is none
  expect sources.table("x1", none)?.steps == [warm]

  sources.managed.add("oslo")
  expect sources.table("x1", "oslo")?.steps == [Step { ..warm, ceiling: 1500 }]
}
