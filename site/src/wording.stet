// Phrases that several screens use.
import ../../share/terms { variety_bonus }
import ../../src/game { Settings }
import ../../src/odds { RoundOdds }

pub fn terms_of(settings: Settings) -> Text {
  "{settings.last_round} rounds of up to {settings.pace.label}"
}

pub fn bonus_of(settings: Settings) -> Text {
  if not settings.has_bonus { return "No variety bonus" }
  "Variety bonus: {coins(variety_bonus)} for each other species that you hold in blue"
}

pub fn finish_of(settings: Settings) -> Text {
  if not settings.finishes_early { return "No early finish: every round is played" }
  "Finish early: just one more round once nothing more can turn blue"
}

pub fn list_of(names: [Text]) -> Text {
  if names.size < 2 { return names.join("") }
  "{names[..names.size - 1].join(", ")} and {names[names.size - 1]}"
}

pub fn coins(count: Int) -> Text { count.with_noun("coin", "coins") }

// Returns what a round's cell shows, and what that means.
pub fn round_cell(entry: RoundOdds) -> (Text, Text) {
  round = entry.round
  match entry.prospect {
    :stayed_pale => ("pale", "It stayed pale in round {round}.")
    :turned => ("blue", "It turned blue as round {round} ended.")
    :already_blue => ("·", "It stays blue in round {round}.")
    :after_the_game => ("late", "The game ends before round {round}.")
    :may_turn(chance) => (
      chance.fine_percent(),
      "The chance that it turns as round {round} ends is {chance.fine_percent()}.",
    )
  }
}
