// The short code that lets someone take a seat in a game.
import clock

// These leave out the letters and digits that look alike.
const symbols = "ABCDEFGHJKMNPQRSTUVWXYZ23456789"
const length = 6

pub fn draw() -> Text {
  var code = ""
  for _ in 0..length { code.push(symbols[clock.random_id(symbols.size)]) }
  code
}

// Forgives the case and the spaces in a code that someone has typed.
pub fn tidy(typed: Str) -> Text { typed.trim().upper_ascii().replace(" ", "") }

expect tidy(" abc 234\n") == "ABC234"
