// Names and titles that have characters which set the direction of text.
import test_tabs { BrowserTab, css, open_tab }
import unicode
import server/scenarios { TestClient, wait }
import ./account { joined, joined_as, signed_in }
import ./lobby { NewSettings }
import ./main { play }
import ./party { foray, seat_all }
import ./people

fn titled(title: Str) -> NewSettings { foray(4, :daily, has_bonus: false, title: title) }

test "a name doesn't turn the result backward" with scenarios, test_tabs {
  name = each("Zed\u{202e}", "Zed\u{2067}")
  play(() => {
    party = seat_all([joined("Ann"), joined_as("zed", name)], titled("Foray"))
    party.deal()
    for _ in 1..=4 { party.play_round() }
    tab = party.open_game(party.ann())
    expect tab.texts(css("#winners")) == ["Ann and Zed share the win, with 10 coins"]
    expect tab.texts(css(".pages p")).has("Zed passed.")
  })
}

test "a name that's written backward doesn't pass for Ann, and a title keeps its question mark"
    with scenarios, test_tabs {
  play(() => {
    party =
      seat_all([joined("Ann"), joined_as("mal", "\u{202e}nnA\u{202c}")], titled("Foray\u{202e}"))
    tab = party.open_game(party.ann())
    expect tab.texts(css(".seats strong")) == ["Ann", "nnA"]
    tab.click("Call off")
    expect tab.has_text(css("dialog"), "Call off Foray?")
  })
}

test "a new name or title that only sets a direction is refused, like a blank one"
    with scenarios, test_tabs {
  typed = each(" ", "\u{202e}", "\u{200f} \u{2067}")
  play(() => {
    visitor = open_tab("/", browser: "visitor")
    visitor.click("Create an account")
    visitor.type("Email", "zed@example.com")
    visitor.type("Password", "a-password")
    visitor.type("Name", typed)
    visitor.click("Join")
    expect visitor.is_visible("Enter a name of up to 100 characters.")

    admin = signed_in("admin").open_tab("/people")
    admin.type("Their name", typed)
    admin.type("Their email", "zed@example.com")
    admin.click("Invite")
    expect admin.is_visible("Enter a name of up to 100 characters.")

    dan = joined_as("dan", "דן").open_tab("/")
    dan.type("Name of the game", typed)
    dan.click("Host a game")
    expect dan.texts(css(".field-error")) == ["Name the game, in up to 60 characters."]
  })
}

// The page refuses these before it sends them, so they're written into the requests by hand.
test "the server refuses such a name or title too" with scenarios {
  play(() => {
    admin = signed_in("admin")
    for (call, message) in [
      (admin.new_call(Server.people.invite("Zed", "zed@example.com", :member)), "Enter a name"),
      (admin.new_call(Server.lobby.host(titled("Zed"))), "Name the game"),
    ] {
      reply = admin.post(call.path, call.body.replace("Zed", "\u{202e}"))
      expect reply.status() == 400 and reply.contains(message)
    }
  })
}

test "a title's length is counted as it's typed, and it's shown without the control"
    with scenarios, test_tabs {
  shown = "Foray{"x".repeat(54)}"
  play(() => {
    tab = joined("Ann").open_tab("/")
    tab.type("Name of the game", "Foray\u{202e}{"x".repeat(55)}")
    tab.click("Host a game")
    expect tab.texts(css(".field-error")) == ["Name the game, in up to 60 characters."]
    tab.type("Name of the game", "Foray\u{202e}{"x".repeat(54)}")
    tab.click("Host a game")
    expect tab.texts(css("h1")) == [shown] and tab.title() == shown
    tab.visit("/")
    expect tab.texts(css(".games strong")) == [shown]
  })
}

// Every character with Unicode's Bidi_Control property.
const controls =
  "\u{61c}\u{200e}\u{200f}\u{202a}\u{202b}\u{202c}\u{202d}\u{202e}\u{2066}\u{2067}\u{2068}\u{2069}"

// These end a paragraph, and with it any isolate that's open.
const paragraph_ends = "\u{1c}\u{1d}\u{1e}\u{85}\u{2029}"

// Hebrew, Arabic, an Arabic digit, Hebrew and Arabic presentation forms, Phoenician and Adlam.
const right_to_left = "דןعلي٣\u{fb4b}\u{fefb}\u{10900}\u{1e900}"

// Whether a browser lays this out from left to right, apart from the insides of its isolates. By
// Unicode's rules, what's between U+2068 and U+2069 takes its own direction, and affects nothing
// else.
fn is_undisturbed(text: Str) -> Bool {
  var is_isolated = false
  for char in text.chars {
    if char == (if is_isolated { '\u{2069}' } else { '\u{2068}' }) {
      is_isolated = not is_isolated
    } else if controls.contains("{char}")
        or (if is_isolated { paragraph_ends } else { right_to_left }).contains("{char}") {
      return false
    }
  }

  not is_isolated
}

// The avatar holds nothing but initials.
fn reads_properly(tab: BrowserTab) -> Bool {
  wait(2s)
  (tab.texts(css("main, dialog, .toast")) + [tab.title()]).all(text => is_undisturbed(text))
    and tab.texts(css(".avatar")).all(initials => not has_any_of(initials, controls))
}

fn has_any_of(text: Str, chars: Str) -> Bool { chars_of(chars).any(char => text.contains(char)) }

fn chars_of(text: Str) -> List<Text> {
  var chars = List<Text>()
  for char in text.chars { chars.push("{char}") }
  chars
}

// The letters and digits, in the order in which they were typed.
fn letters_of(text: Str) -> Text {
  var letters = ""
  for char in text.chars {
    if unicode.is_letter(char) or unicode.is_digit(char) { letters.push_char(char) }
  }

  letters
}

// Picks a kind of character, and then one of that kind.
fn spell(picks: [(u8, u8)]) -> Text {
  kinds = [controls, right_to_left, paragraph_ends, "Zé7 (!"].map(kind => chars_of(kind))
  chars = picks.map(((kind, which)) => {
    choices = kinds[Int(kind) % kinds.size]
    copy choices[Int(which) % choices.size]
  })

  // One letter keeps it from being refused.
  chars[..2].join("") + "q" + chars[2..].join("")
}

test "whatever is in a name or a title, it's shown in full, and disturbs no screen" (
  name_picks: [(u8, u8); 4],
  title_picks: [(u8, u8); 4],
) with scenarios, test_tabs {
  set_time_limit(3m)
  (name, title) = (spell(name_picks), spell(title_picks))
  play(() => {
    (host, namesake) = (joined_as("host", name), joined_as("namesake", name))
    var party = seat_all([host], titled(title))
    tab = namesake.open_tab("/join/{party.code}")
    expect reads_properly(tab) and letters_of(tab.texts(css("h1"))[0]) == letters_of(title)
    tab.click("Take a seat")
    party.people.push(namesake)
    expect reads_properly(tab)
    expect tab.texts(css(".seats strong")).map(it => letters_of(it))
      == [letters_of(name), letters_of(name) + "2"]

    hosts_tab = party.open_game(host)
    hosts_tab.click("Call off")
    expect reads_properly(hosts_tab)
    hosts_tab.close()

    party.deal()
    expect reads_properly(tab)
    host.send(party.bid(4, 3))
    expect reads_properly(tab) and tab.count(css(".toast")) == 1
    tab.click(css(".bid-notices button"))
    expect reads_properly(tab)

    for _ in 1..=4 { party.play_round() }
    expect reads_properly(tab) and tab.is_visible("Play again")
    tab.visit("/")
    expect reads_properly(tab)
      and letters_of(tab.texts(css(".games strong"))[0]) == letters_of(title)

    people = signed_in("admin").open_tab("/people")
    expect people.texts(css("main li")).all(row => is_undisturbed(row))
  })
}
