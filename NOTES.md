# Notes

## Open questions about the spec

- **Does the deal count as the page changing to a new round?** We say yes, so a press on Pass or Slice in the first half second of round 1 takes no turn, for someone who was watching the lobby. A tap that was meant for "Leave" could otherwise pass.

## Rules that must always hold

Who may see and do what:

- A visitor can read how to play, create an account and sign in.
- Anyone who is signed in can host a game, or take a seat with a game's code. The code shows them its name, its settings and who is seated.
- Only a game's collectors can see it or play in it. Staff and admins look after accounts, and have no more rights in a game than anyone else.
- A game keeps its host, and nobody has two seats in it.
- Only the host can add a computer, deal, call the game off, or take away someone else's seat. They never remove or deal to someone whom they didn't see, even a namesake. After the deal, nobody can change the seats or the settings.
- No name or title changes the words or numbers around it.

The game:

- A mushroom's fate is fixed at the deal, and it turns blue just when that fate says.
- Half of every basket is dealt to turn blue, one to four rounds after slicing.
- Nobody can find out a fate before it shows or the game ends, not even the host.
- A hint is always true, and only the slicer ever sees it, even if the mushroom is sold or the game is over.
- The odds use only public facts, and are the same for everyone.
- Nobody gets two turns in a round. Nobody takes another person's turn, except by accepting their bid.
- Only its owner prices or slices a mushroom. It's sliced once, and its slicer never changes.
- Coins and mushrooms only change hands in a purchase, which takes the buyer's turn and moves one mushroom.
- The round only goes forward, by one, when everyone has moved or its time is up. No turn counts after its round's deadline.
- When two collectors try to buy the same mushroom, only one gets it and pays. The other keeps their coins and their turn.
- Nobody loses a mushroom without being paid what they asked for it, or a bid that they accepted.
- A bid sells a mushroom only if its bidder offered, and its owner accepted, that very amount in that round. However requests race, one buyer gets it, and nobody overspends or gets two turns.
- A bid that isn't accepted costs no coin and no turn.
- Nobody bids more than they were shown as their press began.
- Nobody pays a price that they didn't see, or has a move counted in a later round than the one they saw.
- Nobody spends coins that they don't have, and trading never makes or loses a coin.
- A total is exactly the coins in hand, ten for each blue mushroom, and the bonus. Once the last round ends, the result never changes.
- Finishing early never stops a mushroom from turning blue that could have done so by the host's last round.
- An early last round is announced as it begins, gets its full time, and stays the last.
- A game without "Finish early" plays every round that its host chose.

## Other rules

- A game has two to six collectors, who start with ten coins each, and lasts 4 to 16 rounds.
- Each collector is dealt four mushrooms of one species, of which exactly two will turn.
- Everyone has one turn in each round, and takes it when they like.
- Colors change as a round ends. A mushroom that's sliced in round 3 can turn as round 4, 5, 6 or 7 ends. A change after the last round pays nothing.
- The odds are of being blue when the last round ends. For a whole mushroom, they suppose that it's sliced at its owner's next turn, or in the next round where it's offered to a buyer or a bidder. A slicer sees their hint beside the same odds as everyone else.
- A hint is fixed at the deal, so it can name a round after the last.
- A purchase goes through even if the mushroom has just been sliced. A buyer who is still deciding is told.
- Next to "Deal the mushrooms", the lobby gives the number and the names of all who would be dealt in, on a phone too.
- A press on it deals nothing if it began before the page showed a person who has just taken a seat, or within half a second after. The host is told that the seats have changed, and a later press counts. Someone's leaving doesn't stop a press, and nor does a computer that the host has added.
- Someone whom the host has removed can come back with the code, or to a rematch.
- A finished game is kept for good, and a person's list has all of theirs.
- Whoever can read the server's disk can read the fates, and any admin can demote another.
- Only the letters and digits of a game's code count, in either case.
- A second Sam in a game is shown as "Sam (2)", even if their name differs in case or spacing. Letters of other alphabets that only look alike aren't caught.
- Invisible characters that set the direction of text have no effect in a person's name or a game's title, wherever it's shown, and whenever it was saved. Hebrew and Arabic ones read in their own direction, and keep their place in a sentence or a list.
- A new name or title that has nothing but those characters is refused, like a blank one. One that was already saved shows as nothing, and a rematch keeps such a title.
- A person can host 200 games in a day, by UTC, including rematches. One that's called off doesn't count.
- A round ends when everyone has moved, or when the time that the host chose runs out: 45 seconds, 3 minutes or a day. Whoever hasn't moved loses that turn. An outage of the server costs only the round that was open.
- A game's tab says in its title when it's your turn, and when a bid awaits your answer. In the background it looks every five seconds, though a browser may slow that to once a minute, and a phone may stop it.
- A press on Pass or Slice takes no turn if it began before the page changed to the current round, or within half a second after, however the round ended. That goes for a mouse, a finger or a key. The page says "A new round has begun. Have another look.", and a later press counts. Opening or reloading a game's page isn't a change.
- A turn can also be passed, or spent on taking a mushroom off sale.
- An asking price is 1 to 10 coins. It stands from round to round, and through a slice, but is dropped when the mushroom is sold or turns blue.
- Any mushroom can be sold: whole, pale or blue.
- Collectors who end with the same number of coins share a place. The list of games says "Shared the win, with 10 coins" for a shared first place, and doesn't mark any other tie.
- Once a game is over, its collectors see every fate. The hints stay private.
- Whoever first asks to play again hosts the rematch, with the same settings. The others are offered a seat until it's dealt.
- The host can fill seats with computers. They go by the public odds alone, and move after the people have, or ten seconds before the round ends. They aren't carried over to a rematch.

The variety bonus:

- When the last round ends, a collector gets 5 coins for each species of which they hold a blue mushroom, except the one that they were dealt. The totals that are shown during play count it too.
- It's a host's setting, which is on by default, shown in the lobby and the invitation, and kept by a rematch. Games that were hosted before it existed don't have it, and so nor do their rematches.
- The standings have a column for it, in a game that has it.
- A mushroom could add to someone's bonus if the game has the bonus, it isn't of their dealt species, and they hold no other blue one of its species. They're told so before they buy or bid, whatever its odds.
- To a computer, a mushroom is worth the board's chance of ending blue times ten, or times fifteen if it could add to its bonus. That's the exact chance, and not the rounded percentage. It goes by that when it buys, prices or answers a bid, and doesn't offer one that's worth ten coins or more to it.

Finishing early:

- "Finish early" is a host's setting, which is on by default, shown in the lobby and the invitation, and kept by a rematch. Games that were hosted before it existed don't have it, even if they're dealt afterward, and so nor do their rematches.
- With it, when a round ends and nothing more can turn blue in the rounds that are left, the round that then begins is the last. That goes by the public odds, and not by the hidden fates, which it would give away. A whole mushroom counts, if it can still be sliced and turn in time. That comes to waiting until two of every species are blue.
- That last round is an ordinary one, with turns and bids. When it ends, the game is over, however it ended.
- During it the board says "Last round: nothing more can turn blue.", and the board and the list of games count to it, as in "Round 5 of 5". For someone who has yet to move, the list reads "Your turn in round 5 of 5", where in any other round it's just "Your turn in round 5". The result says "Finished early, after 5 of 12 rounds." Neither message is shown if that round was to be the last anyway.
- The field notes show only the rounds that were played, and a rematch has the number of rounds that the host chose.

Bids, in every game:

- A collector who hasn't moved in this round may bid 1 to 10 coins, and no more than they hold, for anyone else's mushroom. If it has an asking price, the bid must be lower. Pricing it afterward leaves the bid open.
- The amount in an open bid dialog goes up only when the bidder raises it. It comes down to stay under a new price, and then stays down. The slider's top follows the price and the bidder's coins.
- A bid is refused if its mushroom was sold or sliced while the bid was on its way. It may stand if the mushroom was sold and then sold back, unsliced meanwhile.
- Each collector has one open bid at most, and a new one replaces it. They can make three in a round, whatever becomes of them. A refused request doesn't count.
- Bidding, withdrawing a bid and answering one take no turn, and don't extend the round's time. None of them is allowed after the deadline.
- Everyone in the game sees each open bid on its mushroom, with the bidder and the amount, and the owner is alerted.
- The owner may accept or decline a bid, before or after their own turn. An answer or a withdrawal is for the bid that was seen, and is refused if that has gone, even if another of the same amount has taken its place.
- An accepted bid is the bidder's purchase, at the bid's amount. It takes the bidder's turn and ends any asking price, and it ends the round if everyone has then moved. The field notes show it as an accepted bid.
- A bid is dropped when its bidder takes another turn, when the mushroom is sold or sliced, or when the round ends. The bidder is told if it's accepted, declined or dropped, and their field notes keep that.
- A computer answers a bid within three seconds, and accepts just when the bid is more than the mushroom is worth to it. Computers don't bid.
