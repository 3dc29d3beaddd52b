# Will It Turn Blue

Will It Turn Blue is a trading game that two to six friends play in their browsers. Each collector is dealt ten coins and four imaginary mushrooms of one species. Exactly two of the four will turn blue, one to four rounds after they're sliced. Everyone sees the same odds, but the slicer alone learns one round in which that mushroom won't turn.

You get one turn in each round, to slice a mushroom, name a price for one or buy one. You can also bid for anyone else's, which only takes your turn if they accept. When the last round ends, each blue mushroom pays ten coins, and the highest total wins. An optional variety bonus adds five coins for each species that you hold in blue, apart from the one that you were dealt. NOTES.md has the finer rules.

## Playing a first game

You need Stet, and Node 22.15 or later. The app needs no settings and no data.

1. Run `stet run --watch` in this folder. When it says `Open http://127.0.0.1:8081`, open that address.
2. Press "Create an account". Enter `ann@example.com`, the name `Ann` and the password `blue-mushrooms`, and press "Join".
3. No mail is sent, so find your sign-up code in the terminal. It will differ from this one:

       mail: not sent, to "ann@example.com": "Your code to join"
       mail:   zcwe-k9k8-7nm7

4. Enter the code, and press "Join" again.
5. Press "Host a game". The lobby shows a code that friends could join with. To play alone, press "Add a computer", and Badger takes a seat.
6. Press "Deal the mushrooms". Round 1 of 8 begins.
7. Look over your basket for a moment, and press "Slice" on Tall Foxcap. It now shows a 50% chance to end blue, and a hint such as "Your secret: not in round 2".
8. Badger slices its Tall Plumbell, and round 2 begins. "Rules", at the top of the page, explains the rest.

**The half-second limit.** A press on Pass or Slice takes no turn if it began before the page changed to the current round, or within half a second after. A press on "Deal the mushrooms" deals nothing if it began before the page showed someone who has just taken a seat, or within half a second after. A later press counts, whether or not its maker has noticed the change.

## What's proved, and what's only tested

`stet prove` proves the program's claims for every possible input. `stet test` tries examples, and needs Chromium too.

These things are proved of the server:

- **Nobody can play for you.** Nobody else can give you a seat, bid in your name or take your turn, except by accepting your bid. Only the host can deal, and the seats and settings are then fixed.
- **Trades are fair.** A purchase moves one mushroom, for its asking price or an accepted bid. Two buyers can't both get it, nobody overspends, and no coin is made or lost.
- **The rules don't bend.** Nobody gets two turns in a round, or one after the deadline. A turn, a bid or an acceptance that the rules allow, and that comes in time, isn't refused by the game.
- **Fates are fixed at the deal.** Two mushrooms in each basket are fated to turn, and each turns just when its fate says. A game only finishes early once all of those are blue.
- **Secrets stay secret.** Only a game's collectors can see its board. The board, the list of games and an invitation give away no hint, and nothing of a fate but the colors so far. Hints are true and go only to the slicer, and the list of fates is refused until the game is over. No hidden fate or hint affects how a computer plays.
- **The numbers are right.** Each chance counts the possible deals that fit the colors so far. Totals and places follow the rules above, and a result never changes.

The proofs run from a request to its reply. They trust Stet's store, sign-in and random numbers, and they don't rule out a panic or a failed save, or say how long a reply takes. They wouldn't notice a turn or the round timer copying a fate into some other row, or a new request that tried out turns or deals on a copy of the store. Of the rows that another release saved, a start only checks that colors agree with the fates.

These things are only tested:

- Everything on the page is only tested, including the half-second limit, how chances are rounded, and that it sends the amount, the round and the seats that you saw.
- Tests show that each possible deal is counted once and is as likely as any other, that hints are picked evenly, and that the list of fates is the one that was dealt.
- They show that a round does end when its time is up, that computers do move and answer bids, and that people can host with the settings that they picked, join, deal, decline or withdraw a bid, and play again.
- They show that each seat has the right name, that your list has your own games, and that no name or title disturbs the text around it.
- They cover accounts, races, lost replies and crashes, and search every route for a leak. That only staff can set someone else's name is also checked on every change.

## Reading the code

The server is in src/, the page starts in site/src/app.stet, and share/ has what both use. AGENTS.md says what to know before changing them.

- The game itself is in market, bids, fate, odds, scoring and early_finish.stet. The page calls lobby, playing, bidding, rounds, rematch, game_view and home.stet.
- state.stet has what's saved, and the rules that every change has to keep. access.stet says who may see and do what, and dealer.stet is the only way that a fate gets out.
- game_rules and bid_rules.stet spell out the saved rules. The proofs about the odds, finishing early and the secrets are in true_odds, running_dry and secrecy.stet, and other claims sit in the functions that they describe.

The page uses Stet's look, icons, avatar, dialogs, toasts and tooltips, and extra/data_table for the standings. It leaves out widgets/tabs, since a trader needs the baskets and the offers in view together. The offers, the bids and the games are short lists with one button or link each, so they aren't data tables.

## Putting it online

For a hosting service, run `stet release --verify --target x86_64-linux-gnu` and then `stet deploy docker`, which adds a Dockerfile and out/backup. Ship everything in out/, and give it these settings. In a full copy of Stet, `stet doc DEPLOY BACKUPS` has the rest.

- HOST=0.0.0.0 serves other machines, and PORT is 8080 by default. HOSTS lists the names that people call it by, separated by commas, such as game.example.com or a router's nas.lan or nas.fritz.box. The server refuses any other, apart from an address or a local name such as localhost.
- STET_BEHIND_PROXY=https says that a proxy in front of it handles TLS. With no proxy, as on a local network, set it to `none`. Passwords and cookies then travel unencrypted.
- DATA is the folder that it saves in, which has to be on a disk that lasts. After the first start, set DATA_THERE=1, so that it won't start empty if that disk is missing. Back it up with `out/backup --from FOLDER --to NEW_FOLDER`, and never with cp.
- ADMIN_EMAIL and ADMIN_PASSWORD add an admin. Use an address that's yours, since its mail can reset the password. If no admin can sign in, a new address adds another.
- SMTP is the mail relay's HOST:PORT, and SMTP_LOGIN is user:password@HOST if it needs a login. MAIL_FROM is the sender's address, and SITE_URL is where a mail's links lead.

Anyone can create an account, and finished games are kept for good, in memory. If strangers can reach the server, watch its memory, or turn off joining in share/joining.stet. Staff can invite members and disable them. Admins also give roles, and can demote or disable each other. Whoever can read the server's disk can read the fates. Stet's support for web pages is still experimental.
