import ./samples { hot, warm }

// A share of this ceiling has to be rounded.
const odd_hot = Step { ..hot, ceiling: 1999 }

fn derated(deratings: [Derating], take steps: List<Step> = [warm, odd_hot]) -> Text {
  if steps.is_empty() { panic("a table needs a step") }
  samples.numbers_of(derate(Table(0, steps), deratings).steps)
}

test "each number changes only its own values, and a share is rounded down" {
  expect derated([]) == "700/650/3000 850/800/1999"
  expect derated([Derating { earlier: 50 }]) == "650/600/3000 800/750/1999"
  expect derated([Derating { percent: 90 }]) == "700/650/2700 850/800/1799"
  expect derated([Derating { at_most: 2500 }]) == "700/650/2500 850/800/1999"
}

test "the cap comes after the share" {
  expect derated([Derating { percent: 50, at_most: 1200 }]) == "700/650/1200 850/800/999"
}

test "several deratings don't add up, in any order" {
  room = Derating { earlier: 50, percent: 90 }
  chiller = Derating { earlier: 30, percent: 80, at_most: 2200 }
  for deratings in [[room, chiller, room], [chiller, Derating { at_most: 2300 }, room]] {
    expect derated(deratings) == "650/600/2200 800/750/1599"
  }
}

test "a temperature may fall below absolute zero, but a ceiling stays at least 1" {
  coldest = Step { name: "cold", trip: -2731, release: -2731, ceiling: 50 }
  expect derated([Derating { earlier: 1000, percent: 1 }], [coldest]) == "-3731/-3731/1"
}
