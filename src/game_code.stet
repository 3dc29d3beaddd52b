// The short code that lets someone take a seat in a game.
import clock

// These leave out the letters and digits that look alike.
const symbols = "ABCDEFGHJKMNPQRSTUVWXYZ23456789"

// That gives nearly a trillion codes, which are too many to search for an open game.
const length = 8

pub fn draw() -> Text {
  var code = ""
  for _ in 0..length { code.push(symbols[clock.random_id(symbols.size)]) }
  code
}
