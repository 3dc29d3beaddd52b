# Notes

## Open questions about the spec

- **Half of what turns blue?** We deal each collector four mushrooms, of which exactly two will turn. So nobody is dealt a better basket, and what one mushroom does changes the odds of the other three.
- **Do turns go round the table?** The spec has two collectors trying to buy at once, so we say no. Everyone has one turn in each round, and takes it when they like.
- **When is "one round after slicing"?** Colors change as a round ends. A mushroom that's sliced in round 3 can turn as round 4, 5, 6 or 7 ends. A change at the end of the last round counts, and a later one pays nothing.
- **The odds of what?** Of being blue when the last round ends, since that's what pays. For a whole mushroom, they suppose that it's sliced at its owner's next turn. Where it's offered to a buyer, they suppose the next round, since buying takes a turn.
- **May the slicer see odds that use their hint?** We say no. They see the hint beside the same odds as everyone else.
- **Should a purchase go through if the mushroom has just been sliced?** We say yes, since a price stands through a slice. A buyer who is still deciding is told. But if the slice lands while their payment is on its way, they get a sliced mushroom, and its seller has the hint. The alternative is to refuse that purchase, as for a changed price.
- **May a hint name a round after the last?** We say yes, since it's fixed at the deal. So a late slice can earn a hint that says little. The alternative is a hint that's chosen at the slice, which could give a fate away when few rounds are left.
- **Can someone whom the host has removed come back?** We say yes, since the code still works for them, as does the offer of a rematch. The host's only way to keep them out is a new game. The alternative is a new code, or a ban, at each removal.
- **How long is a finished game kept?** For good, and a person's list has all of theirs. We limit each account to 200 new games a day, but someone with many email addresses can still fill the server. The alternative is to delete old games, or to join only by invitation.

## Rules that must always hold

Who may see and do what:

- A visitor can read how to play, create an account and sign in.
- Anyone who is signed in can host a game, or take a seat with a game's code. The code shows them its name, its settings and who is seated.
- Only a game's collectors can see it or play in it. Staff and admins look after accounts, and have no more rights in a game than anyone else.
- A game keeps its host, and nobody has two seats in it.
- Only the host can add a computer, deal, call the game off, or take away someone else's seat. They never remove or deal to someone whom they didn't see, even a namesake. After the deal, nobody can change the seats or the settings.

The game:

- A mushroom's fate is fixed at the deal, and it turns blue just when that fate says.
- Half of every basket is dealt to turn blue, one to four rounds after slicing.
- Nobody can find out a fate before it shows or the game ends, not even the host.
- A hint is always true, and only the slicer ever sees it, even if the mushroom is sold or the game is over.
- The odds use only public facts, and are the same for everyone.
- Nobody gets two turns in a round, and nobody takes another person's turn.
- Only its owner prices or slices a mushroom. It's sliced once, and its slicer never changes.
- Coins and mushrooms only change hands in a purchase, which takes the buyer's turn and moves one mushroom.
- The round only goes forward, by one, when everyone has moved or its time is up. No turn counts after its round's deadline.
- When two collectors try to buy the same mushroom, only one gets it and pays. The other keeps their coins and their turn.
- Nobody loses a mushroom without being paid what they asked for it.
- Nobody pays a price that they didn't see, or has a move counted in a later round than the one they saw.
- Nobody spends coins that they don't have, and trading never makes or loses a coin.
- When the last round ends, each blue mushroom pays its owner ten coins, and the result never changes.

## Other rules

- A game has two to six collectors, who start with ten coins each, and lasts 4 to 16 rounds.
- Only the letters and digits of a game's code count, in either case.
- A second Sam in a game is shown as "Sam (2)", even if their name differs in case or spacing. Letters of other alphabets that only look alike aren't caught.
- A person can host 200 games in a day, by UTC, including rematches. One that's called off doesn't count.
- A round ends when everyone has moved, or when the time that the host chose runs out: 45 seconds, 3 minutes or a day. Whoever hasn't moved loses that turn. An outage of the server costs only the round that was open.
- A game's tab says "Your turn" in its title. In the background it looks every five seconds, though a browser may slow that to once a minute, and a phone may stop it.
- A turn can also be passed, or spent on taking a mushroom off sale.
- An asking price is 1 to 10 coins. It stands from round to round, and through a slice, but is dropped when the mushroom is sold or turns blue.
- Any mushroom can be sold: whole, pale or blue.
- Collectors who end with the same number of coins share a place.
- Once a game is over, its collectors see every fate. The hints stay private.
- Whoever first asks to play again hosts the rematch, with the same settings. The others are offered a seat until it's dealt.
- The host can fill seats with computers. They go by the public odds alone, and move after the people have, or ten seconds before the round ends. They aren't carried over to a rematch.
