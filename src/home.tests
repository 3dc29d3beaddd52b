import test_tabs { css, open_tab }
import server/scenarios
import ./account { join_by_form, joined }
import ./main { play }

test "a person's games are listed newest first, and nobody else's are" with scenarios, test_tabs {
  play(() => {
    tab = joined("Ann").open_tab("/")
    for title in ["Monday", "Tuesday"] {
      tab.type("Name of the game", title)
      tab.click("Host a game")
      tab.visit("/")
    }

    expect tab.texts(css(".games strong")) == ["Tuesday", "Monday"]
    expect joined("Bo").open_tab("/").has_text(css(".empty"), "No games under way")
  })
}

test "a game of too many rounds is refused, with the reason" with scenarios, test_tabs {
  play(() => {
    tab = joined("Ann").open_tab("/")
    tab.type("Rounds", "17")
    tab.click("Host a game")
    expect tab.is_visible("Choose from 4 to 16 rounds.")
  })
}

test "a sign-out clears every tab" with scenarios, test_tabs {
  play(() => {
    tab = open_tab("/")
    join_by_form(tab, "ann")
    tab.type("Name of the game", "Monday")
    tab.click("Host a game")
    expect tab.is_visible("Monday")
    open_tab("/").click("Sign out")
    expect tab.is_visible("Sign in") and not tab.is_visible("Monday")
  })
}
