import ./samples { critical, hot, warm }

test "a release may sit exactly the margin below its trip, and no closer" {
  expect Table(50, [warm, hot, critical]).steps == [warm, hot, critical]
  expect Table(50, [warm, Step { ..hot, release: each(801, 850, 900) }]) fails Fault {
    problem: :release_too_close,
    step: "hot",
    neighbor: none,
  }
}

test "trips strictly increase, and steps aren't sorted to make them" {
  expect Table(0, [warm, Step { ..hot, trip: 701, release: 600 }]).steps.size == 2
  expect Table(0, [warm, Step { ..hot, trip: each(700, 699), release: 600 }]) fails Fault {
    problem: :trip_out_of_order,
    step: "hot",
    neighbor: some("warm"),
  }
}

test "a ceiling may stay level, but not rise" {
  expect Table(50, [warm, hot, Step { ..critical, ceiling: 2000 }]).steps.size == 3
  expect Table(50, [warm, hot, Step { ..critical, ceiling: 2001 }]) fails Fault {
    problem: :ceiling_rises,
    step: "critical",
    neighbor: some("hot"),
  }
}

test "two steps can't share a name" {
  expect Table(50, [warm, hot, Step { ..critical, name: "warm" }]) fails Fault {
    problem: :repeated_step,
    step: "warm",
    neighbor: none,
  }
}

fn merged(changes: [(Name, Change)]) -> List<Step> {
  merge(Table(50, [warm, hot, critical]), Map.of_pairs(changes)).steps
}

test "an override changes only the values that it gives" {
  expect merged([]) == [warm, hot, critical]
  expect merged([("hot", Change { ceiling: 1500 })])
    == [warm, Step { ..hot, ceiling: 1500 }, critical]
}

test "changes that only fit together are judged together" {
  (slow_warm, slow_hot) = (Change { ceiling: 1500 }, Change { ceiling: 1000 })
  expect merged([("warm", slow_warm)]) fails Fault { .. }
  expect merged([("warm", slow_warm), ("hot", slow_hot)]).map(step => step.ceiling)
    == [1500, 1000, 800]
}

test "an override can't add a step" {
  expect merged([("tepid", Change { trip: 600, release: 500, ceiling: 3500 })]) fails Fault {
    problem: :unknown_step,
    step: "tepid",
    neighbor: none,
  }
}

test "a trip that's lowered doesn't take its release along" {
  expect merged([("hot", Change { trip: 849 })]) fails Fault {
    problem: :release_too_close,
    step: "hot",
    neighbor: none,
  }
}

test "a trip can't be moved onto or past the next" {
  expect merged([("hot", Change { trip: each(950, 100_000) })]) fails Fault {
    problem: :trip_out_of_order,
    step: "hot",
    neighbor: some("critical"),
  }
}

test "of two steps that disagree, the one that moved toward the other is blamed" {
  expect merged([
    ("hot", Change { ceiling: 700 }),
    ("critical", Change { ceiling: 750 }),
  ]) fails Fault { problem: :ceiling_rises, step: "hot", neighbor: some("critical") }

  expect merged([
    ("hot", Change { release: 700 }),
    ("critical", Change { ceiling: 2001 }),
  ]) fails Fault { problem: :ceiling_rises, step: "critical", neighbor: some("hot") }
}
