# Reviews

The bugs below have since been fixed, apart from the late bid for a mushroom that was sold back, which NOTES.md now allows. The owner has left the gaps as they are.

## 2027-01-08, at b2d0322

### Bugs, worst first

**1. An owner can raise the amount in someone's open bid dialog, and they then pay it.**
- Input: in round 1 of 8, Ann asks 2 coins for her Tall Foxcap, and Bo passes. In round 2, Bo presses Bid on it. The slider is at 1, which is its top, and the button says "Bid 1 coin". As he presses that, Ann changes her price to 10, or takes the mushroom off sale. She then accepts his bid.
- Right: a bid of 1 coin, or no bid and a warning. Bo never chose more, and NOTES.md says "Nobody pays a price that they didn't see".
- Seen: the slider and the button moved to 5 by themselves, with no alert, and Bo's press bid 5. Ann ended with 15 coins, and Bo with 5. That was in Chromium against the built server, both with the mouse already down on "Bid 1 coin" and with a click 0.1 s after the change. In a scene with a blue mushroom, "Bid 1 coin" became "Bid 9 coins", and Bo paid 9 of his 10.

**2. A press on Pass or Slice just as a round ends uses up the next round's turn.**
- Input: rounds last 45 seconds, and Ann has moved in round 2. Bo's screen says "Round 2 of 8" and "0:01". He puts the mouse down on Pass, and lets go 0.2 s later, just after the deadline.
- Right: the press is refused or dropped, and he still has his turn in round 3. NOTES.md says that nobody "has a move counted in a later round than the one they saw".
- Seen, in Chromium against the built server: a pass was saved for round 3, with no warning, so he lost both turns. A click on Pass or Slice 0.1 s after the screen changed did the same. It needs no deadline: if Bo is the last to move, and Ann accepts his open bid 0.1 s before he clicks Pass, he passes in round 3.

**3. A bid is taken although its mushroom was sold while it was on its way, if it's also sold back.** This one is slight.
- Input: Cy bids 5 for Ann's Tall Foxcap, and the request is 1.5 s late. Meanwhile Ann accepts Bo's bid of 3 for it, and Bo accepts her bid of 3 to have it back.
- Right: Cy's bid is refused, since NOTES.md says "A bid is refused if its mushroom was sold or sliced while the bid was on its way".
- Seen, in a scene: it was saved as open.

### Gaps for the owner to decide

NOTES.md or README.md allows each of these, or doesn't rule it out. I tried each.
- **A host can't keep anyone out.** Someone who was removed took a seat again at once with the same code. The code never changes.
- **A buyer can pay for a whole mushroom and get a sliced one, without its hint.** Ann sliced hers while Bo's "Pay 5 coins" was on its way, and he paid. A bid is refused in that case.
- **An outage can decide a game.** The server was down over the last round's deadline. The game was over once it restarted, and two of the three collectors never had their last turn.
- **A hint can name a round that's never played.** A slicer in the last round of 4 was given round 7. The spec promises a round in which the mushroom won't change, and in a short game that's often one after the end.
- **Someone can pass for another collector.** "Аnn" with a Cyrillic А, and "Ann" followed by a blank Braille cell (U+2800), each sat beside Ann with no "(2)". A name of just U+FE0F is accepted, and shows as nothing.
- **The list of games doesn't show a bid that awaits an answer.** An owner who had moved saw only "Round 1 of 8". At a day a round, they may never open the game before the bid is dropped.
- **Any account can add to the server's memory for good.** A day's 200 games, dealt to six seats, added about 3 MB before a turn was played.

### Tried, with nothing found
- 200 random games on the built server, 24 at a time, with two to six seats, computers, racing purchases and bids, and seven kills with repeated requests. A separate model agreed on the chance of ending blue, the totals, places, hints and early last rounds. No acknowledged turn was lost or doubled, and a stranger got 404.
- Negative and huge numbers in moves and bids, the 201st game of a day, and a journal that was cut short, on which the server refuses to start.
- On the page: a double click on the last Pass of a round, two slices on a slow line, lost replies with a restart for hosting and for a rematch, a purchase left open into a smaller rematch, random steps, and pictures of six seats on a phone and a desktop.

## 2027-01-08, a second look, at ad6a9fc

The code hasn't changed since the review above, so its bugs still stand. This one tried what that didn't.

### Bugs, worst first

**1. A host deals to someone whom they never saw, and can't undo it.**
- Input, on a phone of 390 by 800: Ann hosts, and sees Ann, Bo and Cy under "Deal the mushrooms". Mal takes a seat with the code. Three seconds later, Ann taps Deal.
- Input, on a desktop: Ann and Bo are seated. Ann puts the mouse down on Deal, Mal takes a seat, and she lets go 0.15 s later.
- Right: Ann is shown Mal first, or the deal is refused with "The seats have changed". NOTES.md says that hosts "never remove or deal to someone whom they didn't see".
- Seen, in Chromium against the built server: both games were dealt with Mal in them, and no warning. The phone's screen was the same before and after he came, pixel for pixel, since a fourth seat is below its edge. A dealt game can't be called off.

**2. One collector's name can turn the game's sentences backward for everyone else, or pass for another's.**
- Input: someone joins as "Zed" followed by U+202E, the right-to-left override, which the form accepts. He and Ann pass through a game of 4 rounds.
- Right: Ann reads "Ann and Zed share the win, with 10 coins", or the name is refused. A name shouldn't change the words and numbers beside it.
- Seen, in Chromium against the built server: "Ann and Zedsnioc 01 htiw ,niw eht erahs", with "Zed.dessap" in the field notes. A bid from such a "Mal" asked its owner "Sell the Tall Foxcap to Mal?nioc 1 rof". No screen lets anyone change a name, and finished games are kept.
- Also seen: U+202E, "nnA", U+202C sat beside Ann, and the lobby showed two seats as "Ann", with no "(2)". NOTES.md only excuses letters of other alphabets, and these are Latin.

### Gaps for the owner to decide

I tried each.
- **A computer's old price stands on a mushroom that has become certain.** It moves after the people, so they can always buy first. In 9 of 150 games against one computer, I only passed, and then bought one at 100% for 6 or 7 coins. NOTES.md says that it "doesn't offer one that's worth ten coins or more to it", which holds only as it takes its turn.
- **Whoever asks first can block a rematch for good.** Fay asked to play again, and her account was then disabled. Ann couldn't deal, and after leaving was only put back in Fay's lobby. The same goes for a host who walks away. The others have to host a new game by hand.
- **Someone who is late for a rematch hosts an empty one.** Cy asked to join just after the deal, and became the host of a new game with no explanation. The others were then offered that one.
- **The Price dialog gives a whole mushroom odds that pricing takes away.** In round 3 of 4 it said 13%, "if you slice it at your first chance". Asking took that turn, and the mushroom went on sale at 0%.
- **A pasted link isn't taken as a code.** The lobby's only copy button gives a link, and "Join a friend" answers that with "No game has that code".
- **The smallest phones are cramped.** At 320 by 568, the page is 8 pixels too wide, the odds in a mushroom's cells overlap, and the toasts for two bids hide which mushroom the open Answer dialog would sell. They cover part of that title at 667 by 375 too.

### Tried, with nothing found
- Upgrades from the builds of 1e7b2c3, a8cbbfe and 60e8433, each with a lobby, a game in play, a finished game and open tabs. Totals, hints and an open bid were kept. Old games and their rematches gained no setting.
- A release build at nas.lan over plain http, from signing in to playing. Back, Forward, and Back after signing out.
- 2,000 games of five computers, all due together. No computer lost a turn, and another game's bids were answered within 60 ms.
- Accounts: inviting a member's address, joining with an invited one, deleting or disabling a member, and a session that ends under an open dialog with a hint in it.
- On the page: a press on Remove or Slice as the cards shift, a dialog that closes under a tap, a double press on Bid, paying while offline, the countdown after hiding the tab or an outage, markup in names and titles, Hebrew names, and odd addresses.

I couldn't try backups or the Dockerfile, since `stet deploy docker` needs a tool that this copy of Stet lacks.
