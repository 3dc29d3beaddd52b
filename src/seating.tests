import ./game { Player, Settings }

// Each of these is a name as it reads, and some ways to type it that look the same.
const spellings: List<(Text, List<Text>)> = [
  (
    "Jo Bé",
    ["Jo Bé", " Jo Bé ", "Jo  Bé", "Jo\tBé", "Jo\u{a0}Bé", "Jo Be\u{301}", "J\u{200b}o Bé"],
  ),
  ("Jo Bé (2)", ["Jo Bé (2)", "Jo Bé  (2)\u{2060}"]),
  ("Jo Be", ["Jo Be", "Jo Be\u{a0}"]),
  ("Toad (computer)", ["Toad (computer)", "Toad (computer) "]),
]

test "no two collectors' names read the same, and only a repeated name is numbered" (
  picks: [(u8, u8); 5],
) {
  var user_names = store.Table<Text, TypedName>(), players = List<Player>()
  var typed = List<Text>(), readings = List<Text>()
  for seat, (which, how) in picks {
    (reading, ways) = spellings[Int(which) % spellings.size]
    typed.push(ways[Int(how) % ways.size])
    readings.push(reading)
    user_names.insert("{seat}", typed[seat])
    players.push(:person("{seat}"))
  }

  players.push(:computer("Toad"))
  typed.push("Toad (computer)")
  readings.push("Toad (computer)")

  settings = Settings { title: "Foray", last_round: 4, pace: :daily }
  var on_screen = List<Text>()
  for seat, name in names(user_names, Game { host_id: "0", settings, code: "", players }) {
    number = name.strip_prefix(typed[seat]) else panic("a name begins as it was typed")
    expect number.is_empty() == not on_screen.has(readings[seat])
    expect not on_screen.has(readings[seat] + number)
    on_screen.push(readings[seat] + number)
  }
}

test "a saved name that only sets a direction is still valid, and shows as nothing" {
  var user_names = store.Table<Text, TypedName>()
  user_names.insert("0", "\u{202e}")
  user_names.insert("1", "\u{2067}")
  settings = Settings { title: "\u{202e}", last_round: 4, pace: :daily }
  game = Game { host_id: "0", settings, code: "", players: [:person("0"), :person("1")] }
  expect names(user_names, game) == ["", " (2)"]
}
