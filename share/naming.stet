// People's names and games' titles. What someone types can change the direction of the text around
// it, so each is saved as it was typed, and the server passes it through `shown` for the page.

// ## As typed, which isn't safe to show

const longest_name = 100
const longest_title = 60

// These are what's saved. An older one may have nothing but direction controls.
pub type TypedName = Text where fits(it, longest_name)
pub type TypedTitle = Text where fits(it, longest_title)

// These are what a form may send. It shows the message if it's given anything else.
pub type NewName = Text
  where fits(it, longest_name) and shows_something(it), "Enter a name of up to 100 characters."

pub type NewTitle = Text
  where fits(it, longest_title) and shows_something(it), "Name the game, in up to 60 characters."

fn fits(typed: Str, longest: Int) -> Bool { not typed.is_blank() and typed.char_count() <= longest }

fn shows_something(typed: Str) -> Bool { not without_controls(typed).is_blank() }

// ## As shown

// A name or a title that can go anywhere in a sentence.
pub type ShownText = Text

pub fn shown(typed: Str) -> ShownText {
  text = without_controls(typed)
  var inside = "", needs_isolate = false
  for char in text.chars {
    if is_right_to_left(char) { needs_isolate = true }
    inside.push_char(if ends_isolate(char) { ' ' } else { char })
  }

  // Hebrew or Arabic would otherwise pull the next name or number to its other side. What's in an
  // isolate takes the direction of its first letter, and affects nothing outside.
  if needs_isolate { "\u{2068}{inside}\u{2069}" } else { text }
}

// Leaves out the invisible characters that set a direction, which Unicode calls Bidi_Control.
pub fn without_controls(typed: Str) -> Text {
  var text = ""
  for char in typed.chars {
    if char is not '\u{61c}' | '\u{200e}' | '\u{200f}' | '\u{202a}'..='\u{202e}'
        | '\u{2066}'..='\u{2069}' {
      text.push_char(char)
    }
  }

  text
}

// The blocks that Unicode keeps for right-to-left scripts.
table is_right_to_left(char: Char) -> Bool {
  '\u{590}'..='\u{8ff}'     => true
  '\u{fb1d}'..='\u{fdff}'   => true
  '\u{fe70}'..='\u{fefe}'   => true
  '\u{10800}'..='\u{10fff}' => true
  '\u{1e800}'..='\u{1efff}' => true
  else                      => false
}

// These end a paragraph, and with it any isolate that's open.
fn ends_isolate(char: Char) -> Bool {
  char is '\n' | '\r' | '\u{1c}'..='\u{1e}' | '\u{85}' | '\u{2029}'
}

expect shown("Zed\u{202e}") == "Zed" and shown("\u{202e}") == ""
expect shown("דן\u{2069}\u{2029}!") == "\u{2068}דן !\u{2069}"

// Persian needs the non-joiner, which is invisible too.
expect shown("علی\u{200c}رضا") == "\u{2068}علی\u{200c}رضا\u{2069}"
