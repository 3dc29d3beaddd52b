import test_tabs { css, open_tab }
import server/scenarios { wait }
import ./account { join_by_form, joined }
import ./main { play }
import ./party { dealt, foray, gather }

test "a person's games are listed newest first, and nobody else's are" with scenarios, test_tabs {
  play(() => {
    tab = joined("Ann").open_tab("/")
    for title in ["Monday", "Tuesday"] {
      tab.type("Name of the game", title)
      tab.click("Host a game")
      tab.visit("/")
    }

    expect tab.texts(css(".games strong")) == ["Tuesday", "Monday"]
    expect tab.texts(css(".games .badge")) == ["Not dealt yet", "Not dealt yet"]
    expect joined("Bo").open_tab("/").has_text(css(".empty"), "No games under way")
  })
}

test "a game of too many rounds is refused, with the reason" with scenarios, test_tabs {
  play(() => {
    tab = joined("Ann").open_tab("/")
    tab.type("Rounds", "17")
    tab.click("Host a game")
    expect tab.is_visible("Choose from 4 to 16 rounds.")
  })
}

test "a sign-out clears every tab" with scenarios, test_tabs {
  play(() => {
    tab = open_tab("/")
    join_by_form(tab, "ann")
    tab.type("Name of the game", "Monday")
    tab.click("Host a game")
    expect tab.is_visible("Monday")
    open_tab("/").click("Sign out")
    expect tab.is_visible("Sign in") and not tab.is_visible("Monday")
  })
}

test "the list says whose turn it is, and then how each of them did" with scenarios, test_tabs {
  play(() => {
    party = dealt(foray(4))
    party.play_round(ann: :ask(0, 2), bo: :buy(0, 0, 2))
    party.ann().send(party.turn(:pass))
    (ann, bo) = (party.ann().open_tab("/"), party.bo().open_tab("/"))
    expect ann.texts(css(".current .badge")) == ["Round 2 of 4"]
      and ann.is_visible("Ann, Bo and Cy")
    expect bo.texts(css(".current .badge")) == ["Your turn in round 2"]
    wait(10m)
    expect ann.texts(css(".finished .badge")) == ["Won with 12 coins"]
    expect bo.texts(css(".games .badge")) == ["Place 3, with 8 coins"]
  })
}

test "the list says when a win was shared" with scenarios, test_tabs {
  is_tied = each(true, false)
  play(() => {
    party = dealt(foray(if is_tied { 4 } else { 8 }), people: 2)
    for round in 1..=(if is_tied { 4 } else { 8 }) {
      party.ann().send(party.turn(if round == 1 and not is_tied { :ask(0, 3) } else { :pass }))
      party.bo().send(party.turn(if round == 2 and not is_tied { :buy(0, 0, 3) } else { :pass }))
    }

    results =
      [party.ann(), party.bo()].flat_map(it => it.open_tab("/").texts(css(".finished .badge")))
    expect results
      == if is_tied {
        ["Shared the win, with 10 coins", "Shared the win, with 10 coins"]
      } else {
        ["Won with 13 coins", "Place 2, with 7 coins"]
      }
  })
}

test "a tie for second place reads as any other place does" with scenarios, test_tabs {
  play(() => {
    party = dealt(foray(4))
    party.play_round(ann: :ask(0, 2), bo: :buy(0, 0, 2))
    party.play_round(ann: :ask(1, 2), cy: :buy(1, 0, 2))
    for _ in 3..=4 { party.play_round() }
    expect party.ann().open_tab("/").texts(css(".finished .badge")) == ["Won with 14 coins"]
    expect party.bo().open_tab("/").texts(css(".finished .badge")) == ["Place 2, with 8 coins"]
  })
}

test "a newcomer follows a link, reads the rules, joins and takes a seat"
    with scenarios, test_tabs {
  play(() => {
    party = gather()
    tab = open_tab("/join/{party.code}")
    tab.click("Rules")
    expect tab.texts(css(".fading b")) == ["50%", "43%", "33%", "20%", "0%"]
    tab.click("Close")
    join_by_form(tab, "Di")
    tab.click("Take a seat")
    expect tab.texts(css(".seats strong")) == ["Ann", "Bo", "Cy", "Di"]
  })
}

test "a code is found when it's pasted with a no-break space, and dots are refused as no code"
    with scenarios, test_tabs {
  is_pasted = each(true, false)
  play(() => {
    (party, tab) = (gather(), joined("Di").open_tab("/"))
    tab.type("Their game's code", if is_pasted { "{party.code}\u{a0}" } else { ".." })
    tab.click("Find the game")
    expect tab.is_visible(
      if is_pasted { "Take a seat" } else { "Enter the code that your host gave you." }
    )
  })
}

const clutter: List<Text> = ["", " ", "\u{a0}", "\u{200b}", ".", "-", "/", "“"]

test "whatever is typed round a code or within it, its letters and digits decide" (
  picks: [u8; 3],
  has_code: Bool,
) with scenarios, test_tabs {
  set_time_limit(2m)
  play(() => {
    (party, tab) = (gather(), joined("Di").open_tab("/"))
    code: Text = if has_code { party.code.lower_ascii() } else { "" }
    around = picks.map(pick => clutter[Int(pick) % clutter.size])
    typed = around[0] + code[..code.size / 2] + around[1] + code[code.size / 2..] + around[2]
    tab.type("Their game's code", typed)
    tab.click("Find the game")
    expect tab.is_visible("Take a seat") == has_code and (tab.address() == "/") == not has_code
  })
}
