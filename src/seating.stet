// What a game's collectors are called.
import calls
import unicode
import server/store
import ./game { Game }
import ./state { UserName }

// The refusal for a host whose screen was behind.
pub fn changed() -> calls.CallError {
  calls.invalid("The seats have changed since you saw them. Have another look.")
}

// Returns the names by seat. A second Sam is "Sam (2)", so that it's plain who did what.
pub fn names(user_names: store.Table<Text, UserName>, game: Game) -> List<Text> {
  var given = List<Text>()
  for player in game.players {
    name = match player {
      :person(user_id) => Text(user_names.get(user_id) else panic("joining saves a name"))
      :computer(animal) => "{animal} (computer)"
    }

    given.push(unlike(given, name))
  }

  given
}

fn unlike(taken: [Text], name: Str) -> Text {
  var candidate = Text(name), count = 1
  while taken.any(other => reading(other) == reading(candidate)) {
    count += 1
    candidate = "{name} ({count})"
  }

  candidate
}

// This is the same for names that differ only in case, in spacing or in what can't be seen.
fn reading(name: Str) -> Text {
  var visible = ""
  for char in name.chars {
    if not unicode.is_default_ignorable(char) { visible.push_char(char) }
  }

  unicode.name_key(unicode.words(visible).join(" "))
}

expect unlike(["Ann"], "Sam") == "Sam"
expect unlike(["Sam"], "sam") == "sam (2)"
expect unlike(["Sam", "Sam (2)"], "Sam") == "Sam (3)"
