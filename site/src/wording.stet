// Phrases that several screens use.
import ../../src/game { Settings }

pub fn terms_of(settings: Settings) -> Text { "{settings.last_round} rounds" }

pub fn list_of(names: [Text]) -> Text {
  if names.size < 2 { return names.join("") }
  "{names[..names.size - 1].join(", ")} and {names[names.size - 1]}"
}

pub fn coins(count: Int) -> Text { count.with_noun("coin", "coins") }
