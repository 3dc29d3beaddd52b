# Will It Turn Blue

A trading game for two to six friends. Each collector has ten coins and four imaginary mushrooms, of which two will turn blue, one to four rounds after they're sliced. The slicer alone learns one round in which theirs won't. In each round you slice, name a price or buy, while everyone watches the same odds rise and fall. You can also bid for anyone else's mushroom, which only takes your turn if they accept. When the last round ends, each blue mushroom pays ten coins, and a variety bonus adds five for each other species that you hold in blue.

A host picks the number of rounds, their length, whether there's a bonus, and whether to finish early once nothing more can turn blue. They then pass round a code. Computers can fill seats, so you can try it alone. NOTES.md has the rules in full.

A press on Pass or Slice takes no turn if it began before the page changed to the current round, or within half a second after. A press on "Deal the mushrooms" deals nothing if it began before the page showed someone who has just taken a seat, or within half a second after. Half a second is the whole rule: a later press counts, whether or not its maker has noticed the change.

    stet run --watch    # serves it at http://127.0.0.1:8081, and prints the sign-up codes that it would mail
    stet test           # runs the tests, which need Chromium, and Node 22.15 or later, as --watch does
    stet prove          # proves the claims

It needs no settings and no data. Anyone can create an account, unless share/joining.stet says otherwise. Staff can invite members and disable them. Admins also give roles, and can demote or disable each other. Neither can look into a game, though whoever can read the server's disk can read the fates.

## What's proved, and what's only tested

**Proved of every change that the server can save,** and checked again as it's saved (src/state.stet, src/game_rules.stet and src/bid_rules.stet):
- Nobody is made a host or given a seat by someone else, and nobody has two seats in a game. A game keeps its host, and only the host unseats another, adds a computer, deals or calls it off. Nobody hosts more than 200 games in a day, not counting those that were called off.
- Two to six collectors are dealt ten coins and four whole mushrooms each, of which two are fated to turn blue. The game has the bonus if its settings say so, and not otherwise. After the deal, the fates, seats and settings never change. After the last round, the result never does.
- Nobody has two turns in a round, or one after its deadline. Nobody takes another person's turn, except by accepting their open bid from that round.
- Only its owner prices a mushroom or takes it off sale, and that takes a turn. A price otherwise stands until the mushroom is sold or turns blue.
- Only its owner slices a mushroom, once, and that takes a turn. Who sliced it, and when, never changes.
- Coins and mushrooms only change hands in a purchase, which takes the buyer's turn, moves one mushroom, pays its seller the asking price or the accepted bid, and ends any asking price. So two buyers can't both get it, no coin is made or lost, nobody overspends, and a bid that isn't accepted costs no coin and no turn.
- A person makes their own bids, up to three in a round, before their turn and the deadline. Each is for someone else's mushroom, within their coins and under any asking price. Computers make none.
- A bid's terms never change. It's replaced by its bidder's next bid. It's dropped when, and only when, they take another turn, the mushroom is sold or sliced, or the round ends. Only its bidder withdraws it and only the owner declines it, before the deadline. So nobody has two open bids, and each open one is backed by its bidder's coins and turn.
- The round only goes forward, by one, when everyone has moved or its time is up. Its deadline is the host's chosen time after it began, and is never moved.
- A game is dealt with the last round that its host chose, and without "Finish early" that never moves. With it, once two of every species are blue, the next round is the last, and stays the last. That never makes a game longer.
- A mushroom turns blue just when its fate says.

**Proved of finishing early,** from those rules (src/running_dry.stet):
- It only happens when every mushroom that was fated to turn is already blue.
- It agrees with the board. In an early last round, the odds give no other mushroom a chance. If an earlier round begins without two of every species blue, they still give one a chance.

**Proved of what the server answers:**
- The game accepts any turn that its rules allow, if it's in time, and saves the move, the price and the round that were sent. One that it refuses costs nothing and isn't used up (src/playing.stet and src/market.stet).
- The game takes any bid that its rules allow, and any owner's acceptance of an open bid, if they're in time. It saves the bid that was sent, and an answer or a withdrawal applies to the bid that was named (src/bidding.stet and src/bids.stet).
- A removal unseats just the collector that the host named, and a deal is to just those that they named (src/lobby.stet and src/playing.stet).
- A game's collectors can see it, and nobody else can. They get the list of fates once it's over, and not before.
- Each person gets a true hint for every mushroom that they sliced, and for no other.
- The screen has its reader's own seat, and the real settings, round, last round, deadline, turns and bids. The board has each mushroom's real owner, slicer, color and price, and says whose bonus it could add to (src/game_view.stet).
- Each collector's total on the board is their coins, plus ten for each blue mushroom, plus their bonus. Places go by that total, and ties share one.
- The list of games works out a seat's result in the same way, says whether its place is shared, and has the real round and last round (src/home.stet). That it picks the reader's own games and seat, and says whose turn it is, is only tested.
- Every chance on the board is an exact count of the possible deals that fit the colors seen so far. For a whole mushroom, it supposes that it's sliced as soon as it can be. No possible deal is left out, so a sliced mushroom with no chance won't pay, and a certain one will (src/true_odds.stet). That each deal is counted once, and is as likely as any other, is only tested.

**Proved about the secrets,** at every stage of a game and after it, and of refusals too (src/secrecy.stet):
- The board with its odds, the list of games and an invitation give away no hint, and nothing of a fate but the colors so far. All of a game's collectors get the same board.
- Someone's list of hints tells them their own hints, and nothing else. That each hint is picked evenly from the rounds in which its mushroom won't change, and so gives away no more than it should, is only tested.
- The list of fates gives away no hint.
- A deal copies no fate into a game or a name.
- No fate or hint affects whether a turn or an acceptance is refused, or why, or how a computer moves or answers a bid.
- The fates only affect a game through which mushrooms turn as a round ends. So finishing early, or playing on, gives no other fate away.
- The only code that can read a saved fate is for the saved rules, the lists of hints and fates, a turn, an acceptance, and the timekeeper, which ends rounds and moves computers. Other code can't even test a guess against one. The compiler checks that (src/main.stet).

**Where the proofs stop.** They cover calls that return, so they don't rule out a panic or a failed save. They trust Stet's store, sign-in and random numbers, and say nothing of how long a reply takes. They begin at the request and end at the reply. So they don't show that the page sends the amount, the round and the seats that a person saw, which is only tested. Nor do they cover how it rounds a chance or draws anything. They wouldn't notice a turn, an acceptance or a timekeeper that copied a fate into some other row, or a new mutation that tried turns or deals on a copy of the store, which are left to review and the leak search. Of the rows that another release saved, a start only checks that colors agree with the fates.

**Only checked on every change:** that nobody but staff sets someone else's name.

**Only tested:**
- That the timekeeper does end a round whose time is up, that computers do move and how well, which bids they accept and how soon, and rematches.
- That the list of fates is the one that was dealt, and that each seat has the right name, told apart from the others.
- That no name or title turns the text around it, and that a new one has something besides direction controls (src/direction.tests).
- That only its bidder raises a bid's amount (src/haggling.tests), which presses count as the round or the seats change, and that a host can read who would be dealt in (src/presses.tests). On a short screen, very long names can need scrolling, but their number comes first.
- That a game is saved with the settings that its host picked, and that older games have no bonus and don't finish early.
- That the server lets people host, join, deal, and decline or withdraw a bid when they should be able to, and what a code shows.
- Accounts, races, lost replies, crashes, and everything on the page, including its announcement of an early last round.
- That no other route leaks a hint, or lets a stranger in. src/access.tests searches for both, during a game and after it, and for a request that panics.

## Reading the code

- src/market.stet has the public facts and the turns, src/bids.stet the bids, src/fate.stet the secrets, and src/odds.stet the odds. src/true_odds.stet, src/running_dry.stet and src/secrecy.stet are only for proofs.
- src/state.stet is what's saved. src/access.stet says who may see and do what, and src/dealer.stet is the only way that a fate gets out.
- The page calls lobby, playing, bidding, rounds, rematch, game_view and home.stet in src/. It starts in site/src/app.stet, and share/ has what both sides use.
- site/src/presses.stet has the half-second rule, and share/direction.stet makes a name or a title safe to show.

The page uses Stet's look, icons, avatar, dialogs, toasts and tooltips, and extra/data_table for the standings. It leaves out widgets/tabs, since a trader needs the baskets and the offers in view together. The offers, the bids and the list of games are short lists with one button or link each, so they aren't data tables.

## Putting it online
Stet's pages are experimental, and `stet doc KNOWN.pages` lists their known bugs.

For a hosting service, run `stet release --verify --target x86_64-linux-gnu` and then `stet deploy docker`, which adds a Dockerfile and out/backup. Ship everything in out/, and give it these settings. `stet doc DEPLOY BACKUPS` has the rest.
- HOST=0.0.0.0 serves other machines, and PORT is 8080 by default. HOSTS lists the names that people call it by, separated by commas, such as notes.example.com or a router's nas.lan or nas.fritz.box. The server refuses any other, apart from an address or a local name such as localhost.
- STET_BEHIND_PROXY=https says that a proxy in front of it handles TLS. With no proxy, as on a local network, set it to `none`. Passwords and cookies then travel unencrypted.
- Finished games are kept for good, in memory, and anyone can create an account. If strangers can reach it, watch its memory, or turn off joining in share/joining.stet.
- DATA is the folder that it saves in, which has to be on a disk that lasts. After the first start, set DATA_THERE=1, so that it won't start empty if that disk is missing. Back it up with `out/backup --from FOLDER --to NEW_FOLDER`, and never with cp.
- ADMIN_EMAIL and ADMIN_PASSWORD add an admin. Use an address that's yours, since its mail can reset the password. If no admin can sign in, a new address adds another.
- SMTP is the mail relay's HOST:PORT, and SMTP_LOGIN is user:password@HOST if it needs a login. MAIL_FROM is the sender's address, and SITE_URL is where a mail's links lead.
