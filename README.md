# Will It Turn Blue

A trading game for two to six friends. Each collector has ten coins and four imaginary mushrooms, of which two will turn blue, one to four rounds after they're sliced. The slicer alone learns one round in which theirs won't. In each round you slice, name a price or buy, while everyone watches the same odds rise and fall. When the last round ends, each blue mushroom pays ten coins.

A host picks the number of rounds and their length, and passes round a code. Computers can fill seats, so you can try it alone. NOTES.md has the rules in full.

    stet run --watch    # serves it at http://127.0.0.1:8081, and prints the sign-up codes that it would mail
    stet test           # runs the tests, which need Node 22.15 or later, as --watch does
    stet prove          # proves the claims

It needs no settings and no data. Anyone can create an account, unless share/joining.stet says otherwise. Staff can invite members and disable them. Admins also give roles, and can demote or disable each other. Neither can look into a game, though whoever can read the server's disk can read the fates.

## What's proved, and what's only tested

**Proved of every change that the server can save** (src/state.stet and src/game_rules.stet):
- A mushroom only changes hands for its asking price, paid by its buyer to its seller, and that ends the offer. So two buyers can't both get it.
- Once a game is dealt, trading never makes or loses a coin, and nobody spends another's.
- Each turn that's recorded is its collector's own, and their first in that round.
- Only the host deals or calls a game off. After the deal, its fates, seats and settings never change, and after the last round nor do its coins or mushrooms.

**Proved of the functions that decide:**
- A turn that's refused costs nothing and isn't used up. A collector's purchase, on a turn that they may take, goes through just when the offer still stands and they can afford it (src/market.stet).
- The board with its odds, the list of games and an invitation are the same whatever the fates and hints are, and all of a game's collectors get the same board (src/secrecy.stet).
- A seat's hints are true, and are only about what that seat sliced (src/fate.stet). That each person is sent their own seat's hints, and all of them, is only tested.
- The list of fates is refused until the game is over (src/dealer.stet).

**Checked on every change, and not proved of all of them:** half of each basket is dealt to turn blue, colors agree with the fates, and people seat themselves and host in their own name.

**Only tested:** that the odds are right, against sums done by hand and against playing out all 96 deals of a basket; that the deal is even; that strangers are kept out; the payout that's shown, and the places; the clock; the computers; rematches; races, lost replies and crashes; and everything on the page.

## Reading the code

- src/market.stet has the public facts and the turns, src/fate.stet the secrets, and src/odds.stet the odds.
- src/state.stet is what's saved. src/access.stet says who may see and do what, and src/dealer.stet is the only way that a fate gets out.
- The page calls lobby, playing, rounds, rematch, game_view and home.stet in src/. It starts in site/src/app.stet, and share/ has what both sides use.

The page uses Stet's look, icons, avatar, dialogs, toasts and tooltips, and extra/data_table for the standings. It leaves out widgets/tabs, since a trader needs the baskets and the offers in view together. The offers and the list of games are short lists of pictures with one button or link each, so they aren't data tables.

## Putting it online
Stet's pages are experimental, and `stet doc KNOWN.pages` lists their known bugs.

For a hosting service, run `stet release --verify --target x86_64-linux-gnu` and then `stet deploy docker`, which adds a Dockerfile and out/backup. Ship everything in out/, and give it these settings. `stet doc DEPLOY BACKUPS` has the rest.
- HOST=0.0.0.0 serves other machines, and PORT is 8080 by default. HOSTS lists the names that people call it by, separated by commas, such as notes.example.com or a router's nas.lan or nas.fritz.box. The server refuses any other, apart from an address or a local name such as localhost.
- STET_BEHIND_PROXY=https says that a proxy in front of it handles TLS. With no proxy, as on a local network, set it to `none`. Passwords and cookies then travel unencrypted.
- DATA is the folder that it saves in, which has to be on a disk that lasts. After the first start, set DATA_THERE=1, so that it won't start empty if that disk is missing. Back it up with `out/backup --from FOLDER --to NEW_FOLDER`, and never with cp.
- ADMIN_EMAIL and ADMIN_PASSWORD add an admin. Use an address that's yours, since its mail can reset the password. If no admin can sign in, a new address adds another.
- SMTP is the mail relay's HOST:PORT, and SMTP_LOGIN is user:password@HOST if it needs a login. MAIL_FROM is the sender's address, and SITE_URL is where a mail's links lead.
