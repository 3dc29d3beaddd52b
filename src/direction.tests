// Names and titles that have characters which set the direction of text.
import test_tabs { BrowserTab, css, open_tab }
import server/scenarios { TestClient, anonymous, wait }
import ./account { joined, joined_as, signed_in }
import ./game { Settings }
import ./game_view
import ./lobby
import ./main { play }
import ./playing

// Returns the game's id and its code.
fn host_game(host: TestClient, title: Str) -> (Text, Text) {
  id = host.send(Server.lobby.host(Settings { title, last_round: 4, pace: :daily }))
  (id, host.send(Server.game_view.show(id)).code)
}

fn deal(host: TestClient, id: Str) {
  host.send(Server.playing.deal(id, host.send(Server.game_view.show(id)).players))
}

fn pass_through(id: Str, collectors: [TestClient]) {
  for round in 1..=4 {
    for collector in collectors { collector.send(Server.playing.take_turn(id, round, :pass)) }
  }
}

test "a name doesn't turn the result backward" with scenarios, test_tabs {
  name = each("Zed\u{202e}", "Zed\u{2067}")
  play(() => {
    (ann, zed) = (joined("Ann"), joined_as("zed", name))
    (id, code) = host_game(ann, "Foray")
    _ = zed.send(Server.lobby.take_seat(code))
    deal(ann, id)
    pass_through(id, [ann, zed])
    tab = ann.open_tab("/games/{id}")
    expect tab.texts(css("#winners")) == ["Ann and Zed share the win, with 10 coins"]
    expect tab.texts(css(".pages p")).has("Zed passed.")
  })
}

test "a name that's written backward doesn't pass for Ann, and a title keeps its question mark"
    with scenarios, test_tabs {
  play(() => {
    ann = joined("Ann")
    (id, code) = host_game(ann, "Foray\u{202e}")
    _ = joined_as("mal", "\u{202e}nnA\u{202c}").send(Server.lobby.take_seat(code))
    tab = ann.open_tab("/games/{id}")
    expect tab.texts(css(".seats strong")) == ["Ann", "nnA"]
    tab.click("Call off")
    expect tab.has_text(css("dialog"), "Call off Foray?")
  })
}

test "a new name or title that only sets a direction is refused, like a blank one"
    with scenarios, test_tabs {
  typed = each(" ", "\u{202e}", "\u{200f} \u{2067}")
  play(() => {
    visitor = open_tab("/", browser: "visitor")
    visitor.click("Create an account")
    visitor.type("Email", "zed@example.com")
    visitor.type("Password", "a-password")
    visitor.type("Name", typed)
    visitor.click("Join")
    expect visitor.is_visible("Enter a name of up to 100 characters.")

    admin = signed_in("admin").open_tab("/people")
    admin.type("Their name", typed)
    admin.type("Their email", "zed@example.com")
    admin.click("Invite")
    expect admin.is_visible("Enter a name of up to 100 characters.")

    dan = joined_as("dan", "דן").open_tab("/")
    dan.type("Name of the game", typed)
    dan.click("Host a game")
    expect dan.texts(css(".field-error")) == ["Name the game, in up to 60 characters."]
  })
}
