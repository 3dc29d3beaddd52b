// What a game's collectors are called.
import calls
import unicode
import server/store
import ../share/naming { ShownText, TypedName }
import ../share/terms { seats_changed }
import ./game { Game }

// The refusal for a host whose screen was behind.
pub fn changed() -> calls.CallError { calls.invalid(seats_changed) }

// Returns the names by seat. A second Sam is "Sam (2)", so that it's plain who did what.
pub fn names(user_names: store.Table<Text, TypedName>, game: Game) -> List<ShownText> {
  var given = List<Text>(), taken = List<Text>()
  for player in game.players {
    name = match player {
      :person(user_id) => naming.shown(user_names.get(user_id) else panic("joining saves a name"))
      :computer(animal) => "{animal} (computer)"
    }

    plain = reading(name)
    number = free_number(taken, plain)
    taken.push(plain + number)
    given.push(name + number)
  }

  given
}

// What has to follow a name so that it isn't one of those that are taken.
fn free_number(taken: [Text], name: Str) -> Text {
  var number = "", count = 1
  while taken.has("{name}{number}") {
    count += 1
    number = " ({count})"
  }

  number
}

// This is the same for names that differ only in case, in spacing or in what can't be seen.
fn reading(name: Str) -> Text {
  var visible = ""
  for char in name.chars {
    if not unicode.is_default_ignorable(char) { visible.push_char(char) }
  }

  unicode.name_key(unicode.words(visible).join(" "))
}

expect free_number(["Ann"], "Sam") == ""
expect free_number(["Sam", "Sam (2)"], "Sam") == " (3)"
expect reading("Sam") == reading("sam")
