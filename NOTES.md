# Notes

## Rules that must always hold

Who may see and do what:

- A visitor can read how to play, create an account and sign in. Anyone who is signed in can host a game, or take a seat with a game's code, which shows them its title, its settings and who is seated.
- Only a game's collectors can see it or play in it. Staff and admins have no more rights in a game than anyone else.
- A game keeps its host, and nobody has two seats in it.
- Only the host can add a computer, deal, call the game off, or take away someone else's seat. They never remove or deal to someone whom they didn't see, even a namesake. After the deal, nobody can change the seats or the settings.
- No name or title changes the words or numbers around it.

Fates and secrets:

- Half of every basket is dealt to turn blue, one to four rounds after slicing. A mushroom's fate is fixed at the deal, and it turns blue just when that fate says.
- Nobody can find out a fate before it shows or the game ends, not even the host. The odds use only public facts, and are the same for everyone.
- A hint is always true, and only the slicer ever sees it, even if the mushroom is sold or the game is over.

Turns and trading:

- Nobody gets two turns in a round, and nobody takes another person's turn, except by accepting their bid. No turn counts after its round's deadline, or in a later round than the one that its maker saw.
- Only its owner prices or slices a mushroom. It's sliced once, and its slicer never changes.
- Coins and mushrooms only change hands in a purchase. That takes one buyer's turn, gives them one mushroom, and moves the agreed price from their coins to the seller's, so nobody overspends and no coin is made or lost. However requests race, any other buyer or bidder keeps their coins and their turn, as does anyone whose bid isn't accepted.
- The agreed price is the asking price that the buyer saw, or the very amount that they bid and the owner accepted in that round. Nobody bids more than they were shown as their press began.

Rounds and the result:

- The round only goes forward, by one, when everyone has moved or its time is up.
- A game plays every round that its host chose, unless it's set to finish early. That never stops a mushroom from turning blue that could have done so by the host's last round. An early last round is announced as it begins, gets its full time, and stays the last.
- A total is exactly the coins in hand, ten for each blue mushroom, and the bonus. Once the last round ends, the result never changes.

## Other rules

Hosting and joining:

- A game lasts 4 to 16 rounds, each of up to 45 seconds, 3 minutes or a day.
- The variety bonus and "Finish early" are on by default, and are shown in the lobby and the invitation. A game that was hosted before one of them existed doesn't have it, even if it's dealt afterward.
- A person can host 200 games in a day, by UTC, including rematches. One that's called off doesn't count.
- Only the letters and digits of a game's code count, in either case.
- Someone whom the host has removed can come back with the code, or to a rematch.
- Next to "Deal the mushrooms", the lobby gives the number and then the names of all who would be dealt in, on a phone too. On a short screen, very long names can need scrolling.
- Whoever first asks to play again hosts the rematch, with the settings that the game was hosted with, and without its computers. The others are offered a seat until it's dealt or called off.

Names and titles:

- A name has up to 100 characters and a title up to 60, counted as they were typed.
- Invisible characters that set the direction of text have no effect in either, wherever it's shown, and whenever it was saved. Hebrew and Arabic ones read in their own direction, and keep their place in a sentence or a list.
- A new name or title that has nothing but those characters is refused, like a blank one. One that was already saved shows as nothing, and a rematch keeps such a title.
- A second Sam in a game is shown as "Sam (2)", even if their name differs in case or spacing. Letters of other alphabets that only look alike aren't caught.

Rounds and turns:

- Collectors take their turns in any order. A turn can also be passed, or spent on taking a mushroom off sale.
- Whoever hasn't moved when a round's time runs out loses that turn. An outage of the server costs only the round that was open.
- Colors change as a round ends. A mushroom that's sliced in round 3 can turn as round 4, 5, 6 or 7 ends. A change after the last round pays nothing.
- The odds are of being blue when the last round ends. For a whole mushroom, they suppose that it's sliced at its owner's next turn, or in the next round where it's offered to a buyer or a bidder.
- A hint is fixed at the deal, so it can name a round after the last.
- A game's tab says in its title when it's your turn, and when a bid awaits your answer. In the background it looks every five seconds, though a browser may slow that to once a minute, and a phone may stop it.

The half-second limit, which README.md gives:

- It goes for a mouse, a finger or a key, and however the round ended. The page says "A new round has begun. Have another look.", or tells the host that the seats have changed.
- The deal counts as a new round, for someone who was watching the lobby.
- Coming back to a game from the list, or by Back, counts as a change if that tab last saw it in an earlier round, and has shown no other game since. Opening it in a new tab, or reloading it, doesn't.
- Someone's leaving doesn't stop a press on Deal, and nor does a computer that the host has added.

Asking prices:

- Any mushroom can be sold, whether it's whole, pale or blue.
- An asking price is 1 to 10 coins. It stands from round to round, but is dropped when the mushroom is sold or turns blue.
- It stands through a slice too, so a purchase goes through even if the mushroom has just been sliced. A buyer who is still deciding is told.

Bids:

- A collector who hasn't moved in this round may bid 1 to 10 coins, and no more than they hold, for anyone else's mushroom. If it has an asking price, the bid must be lower. Pricing it afterward leaves the bid open.
- The amount in an open bid dialog goes up only when the bidder raises it. It comes down to stay under a new price, and then stays down. The slider's top follows the price and the bidder's coins.
- A bid is refused if its mushroom was sold or sliced while the bid was on its way. It may stand if the mushroom was sold and then sold back, unsliced meanwhile.
- Each collector has one open bid at most, and a new one replaces it. They can make three in a round, whatever becomes of them. A refused request doesn't count.
- Bidding, withdrawing a bid and answering one take no turn, and don't extend the round's time. None of them is allowed after the deadline.
- Everyone in the game sees each open bid on its mushroom, with the bidder and the amount, and the owner is alerted.
- The owner may accept or decline a bid, before or after their own turn. An answer or a withdrawal is for the bid that was seen, and is refused if that has gone, even if another of the same amount has taken its place.
- A bid is dropped when its bidder takes another turn, when the mushroom is sold or sliced, or when the round ends.
- The bidder is told if their bid is accepted, declined or dropped, and their field notes keep that. Everyone's field notes show one that's accepted.

The variety bonus:

- The totals that are shown during play count it too. The standings have a column for it, in a game that has it.
- A mushroom could add to someone's bonus if the game has the bonus, it isn't of their dealt species, and they hold no other blue one of its species. They're told so before they trade it, whatever its odds.

Finishing early:

- When a round ends and nothing more can turn blue in the rounds that are left, the round that then begins is the last. That goes by the public odds, and not by the hidden fates, which it would give away. It comes to waiting until two of every species are blue.
- During that round the board says "Last round: nothing more can turn blue.", and the board and the list of games count to it, as in "Round 5 of 5". For someone who has yet to move, the list reads "Your turn in round 5 of 5", where in any other round it's just "Your turn in round 5".
- The result says "Finished early, after 5 of 12 rounds.", and the field notes show only the rounds that were played. Neither message is shown if that round was to be the last anyway.

The result:

- Places go by totals, and collectors with the same total share one. The list of games says "Shared the win, with 10 coins" for a shared first place.
- Once a game is over, its collectors see every fate. It stays in their lists for good.

Computers:

- They go by the public odds alone, and move after the people have, or ten seconds before the round ends.
- To a computer, a mushroom is worth its exact chance of ending blue times ten, or times fifteen if it could add to its bonus. It goes by that when it buys or prices, and names no price for one that's worth ten coins or more to it.
- A computer answers a bid within three seconds, and accepts just when the bid is more than the mushroom is worth to it. Computers don't bid.
