// An exact probability, and the ways that it's written.
import ./terms { blue_payout }

pub data Chance { ways: Int, out_of: Int } where 0 <= ways <= out_of and out_of > 0

// The chance times `scale`, to the nearest whole number. A half goes up.
pub fn Chance.times(self, scale: Int) -> Int { (2 * @ways * scale + @out_of) / (2 * @out_of) }

pub fn Chance.percent(self) -> Text { "{@times(100)}%" }

// For chances that are shown side by side, which would otherwise seem not to add up.
pub fn Chance.fine_percent(self) -> Text { "{tenths(@times(1_000))}%" }

// What a mushroom with this chance pays on average.
pub fn Chance.average_coins(self) -> Text { tenths(@times(10 * blue_payout)) }

fn tenths(count: Int) -> Text {
  if count % 10 == 0 { "{count / 10}" } else { "{count / 10}.{count % 10}" }
}

expect Chance { ways: 3, out_of: 7 }.percent() == "43%"
expect Chance { ways: 1, out_of: 3 }.percent() == "33%"
expect Chance { ways: 1, out_of: 8 }.fine_percent() == "12.5%"
expect Chance { ways: 1, out_of: 5 }.fine_percent() == "20%"
expect Chance { ways: 3, out_of: 7 }.average_coins() == "4.3"
