// A game's code as someone has typed or pasted it.

// A form shows the message that follows the `where`.
pub type TypedCode = Text where not tidy(it).is_empty(), "Enter the code that your host gave you."

// Only its letters and digits count, in either case.
pub fn tidy(typed: Str) -> Text {
  var code = ""
  for byte in typed.upper_ascii().bytes {
    if byte is 'A'..='Z' | '0'..='9' { code.push(byte) }
  }

  code
}

expect tidy(" abc 234\n") == "ABC234" and tidy("abc-234.") == "ABC234"
