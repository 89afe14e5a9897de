// The steps that most tests build their tables from. Together they fit a margin of up to 50.
import ./derating { DeratedStep }
import ./throttle { Step }

pub const warm = Step { name: "warm", trip: 700, release: 650, ceiling: 3000 }
pub const hot = Step { name: "hot", trip: 850, release: 800, ceiling: 2000 }
pub const critical = Step { name: "critical", trip: 950, release: 900, ceiling: 800 }

// Writes each step as trip/release/ceiling.
pub fn numbers_of(steps: [DeratedStep]) -> Text {
  steps.map(step => "{step.trip}/{step.release}/{step.ceiling}").join(" ")
}
