const warm = Step { name: "warm", trip: 700, release: 650, ceiling: 3000 }
const hot = Step { name: "hot", trip: 850, release: 800, ceiling: 2000 }
const critical = Step { name: "critical", trip: 950, release: 900, ceiling: 800 }

test "a release may sit exactly the margin below its trip, and no closer" {
  expect Table(50, [warm, hot, critical]).steps == [warm, hot, critical]
  expect Table(50, [warm, Step { ..hot, release: each(801, 850, 900) }]) fails Fault {
    problem: :release_too_close,
    step: "hot",
    neighbor: none,
  }
}

test "trips strictly increase, and steps aren't sorted to make them" {
  expect Table(0, [warm, Step { ..hot, trip: 701, release: 600 }]).steps.size == 2
  expect Table(0, [warm, Step { ..hot, trip: each(700, 699), release: 600 }]) fails Fault {
    problem: :trip_out_of_order,
    step: "hot",
    neighbor: some("warm"),
  }
}

test "a ceiling may stay level, but not rise" {
  expect Table(50, [warm, hot, Step { ..critical, ceiling: 2000 }]).steps.size == 3
  expect Table(50, [warm, hot, Step { ..critical, ceiling: 2001 }]) fails Fault {
    problem: :ceiling_rises,
    step: "critical",
    neighbor: some("hot"),
  }
}

test "two steps can't share a name" {
  expect Table(50, [warm, hot, Step { ..critical, name: "warm" }]) fails Fault {
    problem: :repeated_step,
    step: "warm",
    neighbor: none,
  }
}
