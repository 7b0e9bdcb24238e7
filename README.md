# Six Tangled Leashes

A braiding game for two to six friends. Six dogs trot ahead of one walker, and each turn crosses two neighbors' leashes. Everyone is secretly trying to wind one pair together and keep another pair free. After eighteen crossings the pairs are shown, and the best tangler wins.

A host starts a walk, sends round its link or code, and deals. Computer players can fill seats, so you can try it alone.

For a longer game, the host chooses a match of two to six walks. The same players go from one to the next, with a break between, and a scoreboard keeps their totals. During a walk, each player is told what their total would be if it ended now, and what place that is against the others' finished walks. The others' scores in that walk are secret, so the place that they end up in may differ.

Players of a walk who have the same name are numbered, as in "Sam" and "Sam (2)". That ignores spacing and the case of A to Z, and goes no further. Names that differ only by look-alike letters, by the case of other letters or by invisible characters aren't numbered, and may look the same. Nor is someone who calls themselves "Sam (you)", which is how Sam's own seat is marked for Sam.

    stet run --watch    # serves it at http://127.0.0.1:8081, and prints the code for joining that it would mail
    stet test           # checks the code and runs its tests
    stet prove          # proves its claims

It needs Node 22.15 or later for the first two. [NOTES.md](NOTES.md) has the rules, and how the [brief](SPEC.md) was read.

- share/ has the game itself: the dogs, the braid, the scoring, a match's totals and where a player would stand.
- src/ is the server. Start at walk.stet and state.stet for what's saved, changes.stet for how that may change, and access.stet for who may see it. A match is a chain of walks that have the same code. breaks.stet deals each later one, and scoreboard.stet adds them up.
- site/ is the page. game_view.stet puts a walk's screen together, and park.stet draws the braid.

## What's proved
- **The braid.** A crossing swaps two neighbors, adds one to their count for over or subtracts one for under, and changes nothing else. The lineup and the counts after any list of crossings are the ones that this rule leads to. What counts as undoing is just what would put the dogs and their count back.
- **The choices.** The crossings that the page's buttons, the squirrel and the computer players choose from are just those that the server takes. There are ten at first, and then always nine.
- **A turn.** A player's crossing is taken exactly when the walk is dealt and has fewer than eighteen, it's their turn, they've seen every crossing so far, and it doesn't undo the last. What's saved is the crossing that they chose. Once their time is up, any other player who has seen every crossing can call a squirrel.
- **The score** is the first pair's twists less the second's, whatever their signs. Each row of the standings has its own seat's pairs and score, and its place is one more than the number who scored more. A past walk in a player's record has their own score and place.
- **A match's totals.** Each dealt walk of a match is sent with each player's total, which is the sum of their scores in that match's finished walks, each counted once. Given those scores, the walks won count shared wins, and a place is one more than the number who are ahead on total, or level on that and ahead on walks won. That those places reach the page and the record, and whether the match is said to be over, is only tested.
- **Where a player would stand.** Given the scoreboard, their seat and a score, the total is their scoreboard total plus that score. The place is one more than the number of others whose scoreboard total is higher than that, or level with more finished walks won. It's shared exactly when another is level on both. With a score of 0, the total and the place are the scoreboard's own. That the page passes their own seat and the score that it shows, and how it words the answer, is only tested.
- **A break.** A player's "Ready" is always taken, and deals the next walk exactly when they're the last person to press it. "Deal now" is taken, and deals, exactly when the break has lasted a turn's time. So no limit stops either. A repeated "Ready" changes nothing, and nor does either press on a walk that isn't in its break.
- **What's sent for a walk's screen.** Only its players get it. It has the saved crossings, the seats and whose turn it is. From the deal it has the player's own pairs and no others, and at the end it has everyone's.
- **The secrets.** Until a walk ends, another player's pairs make no difference to what any query, or any mutation of a walk, replies, to how it refuses, or to the walks and names that it saves. That includes the deal, "Ready" and "Deal now", with the pairs that they have just drawn. A computer player chooses by its own pairs, and makes the same crossing whatever the others have. Nothing can open a saved hand but a walk's screen, a player's record, a computer's turn and the store's own check, and only those three ways of dealing can make a hand to compare it with.
- **The deal** keeps the order in which people joined, starting from whoever is drawn.
- **Calling off** is taken exactly when the host asks, the walk is unfinished, and no crossing has been made, the host is its only person, or another person's time has been up for 24 hours. In a match that goes by the latest walk, and finding that walk is only tested. A break counts as unfinished but is nobody's turn, and a crossing in an earlier walk counts. A walk's screen is told to offer it at just those times.
- **Names.** No two names on a walk's screen or in its invitation count as the same. Which names count as the same, and who gets which number, is only tested.
- **"Walk again"** is only taken on a finished single walk, or the last finished walk of a match that has ended or been called off. It takes a player who is on a walk that's saved as following that one to such a walk, and changes no walk. Of a match's walks, only the latest counts. Each walk that it starts is saved that way, with them on it. That the walk on offer is saved that way too, and that this lasts, is only tested.
- **Whatever anyone calls:**
  - Nobody is put in a walk by someone else, except the next walk of their own match. Nobody's own call gets them onto more than 30 unfinished ones, and a match's next walk takes the place of its last.
  - Nobody starts a walk or a match when 500 of theirs are counted as finished in the last day. The counting is only tested.
  - A walk's code only changes when its host removes a person. That it does change then is only tested.
  - Someone who isn't on a walk can change it only by joining it.
  - Only the host deals a single walk or a match's first, adds a computer player, removes others or calls a walk off, and the host never leaves.
  - Once a crossing has been made in a walk or earlier in its match, a walk with another person on it is only removed if it's such a person's turn, and their time has been up for 24 hours. A match is only called off in a break by a host who is its only person.
  - A match's later walk only comes out of the break after the one before it, and each break gives one at most. It has the same players, one seat on, no crossings and the next number, which is never over the match's length.
  - A break only gives way to the next walk once every person is ready or a turn's time has passed. Nobody is marked as ready by anyone else.
  - The deal gives every player pairs, with no pair dealt twice. It fixes the players, their order and their pairs.
  - Nobody takes another's turn, except a fellow player after its full time. Just those crossings are marked as a squirrel's, and no mark is ever dropped.
  - No crossing is changed, and no finished walk is removed. One that's called off takes its players' pairs with it.

### Where the proofs stop
- They take Stet's libraries, such as its store and its sign-in, on trust.
- They end at what the server sends and what share/ works out. What the page makes of that is only tested.
- They're about calls that don't panic. A player's crossing, a squirrel and a computer's choice are also proved not to, apart from one check inside the store.
- The proofs of secrecy say nothing of timing, or of the mutations for accounts and passwords. src/secrecy.stet has one for each other call, and test/secrecy.sh fails if a call has none by its name. They start once a mutation has drawn its random numbers, so they don't cover the draw itself.
- "Whatever anyone calls" is about changes. Rows that another release saved only get the checks below.

## What's checked or tested
These are checked as it runs:
- Every save checks that a walk has at most six players, none of them twice, that a dealt walk has at least two, each with two different pairs, and that nobody sets someone else's name.
- Every save checks a match as a whole: that it has one walk in play at most, no more walks than its length, and the same players in each.
- Every save also checks the rules under "Whatever anyone calls".
- A release won't start on saved rows in which a dealt player has no pairs, a pair was dealt twice in a walk, or a match fails that check.

The rest is only tested:
- All that the page shows, including the drawing and which name goes with each seat, and that it fits a phone.
- That a player has the same number on every screen, before and after the deal, and in every walk of a match.
- That the shuffle, the first player, a squirrel's crossing and a code vary as they should. The tests look for every outcome, and not for even odds. They also check that there are too many codes to guess.
- That whoever is watching a break is taken to the next walk, and who is shown as not ready.
- That a computer player takes its turn, after two seconds, and plays well.
- That a fair request to start, join, leave, deal or go round again is accepted, what an invitation and a next walk have in them, and who is offered a next walk. That a code lets a stranger in only before the deal is proved.
- The order and the wording of a player's lists, which walks are in their record, the matches that it counts as won, its limit of 100, and that older ones still open. That their open walks are found, and nobody else's, is proved.
- That a stranger can't tell that a walk exists or what has happened on it, and that a visitor can only reach the accounts.

The tests include stale screens, races, lost replies, crashes and restarts, and drawn steps through a match that are compared with a plain model.

## Stet's page parts
It uses the starter's look, data_table, dialog, menus, toasts, avatar, icons and relative_time. It leaves these:
- data_table, for the chart of twists and the standings. One is a triangle of buttons and the other a podium, with nothing to sort.
- relative_time, for a turn's clock, since it says "now" for the whole of a minute.
- shortcuts and tabs, since a turn is two buttons and a walk is one screen.

## Putting it online
Stet's pages are experimental, and `stet doc KNOWN.pages` lists their known bugs.

For a hosting service, run `stet release --verify --target x86_64-linux-gnu` and then `stet deploy docker`, which adds a Dockerfile and out/backup. Ship everything in out/, and give it these settings. `stet doc DEPLOY BACKUPS` has the rest.
- HOST=0.0.0.0 serves other machines, and PORT is 8080 by default. HOSTS lists the names that people call it by, separated by commas, such as notes.example.com or a router's nas.lan or nas.fritz.box. The server refuses any other, apart from an address or a local name such as localhost.
- STET_BEHIND_PROXY=https says that a proxy in front of it handles TLS. With no proxy, as on a local network, set it to `none`. Passwords and cookies then travel unencrypted.
- DATA is the folder that it saves in, which has to be on a disk that lasts. After the first start, set DATA_THERE=1, so that it won't start empty if that disk is missing. Back it up with `out/backup --from FOLDER --to NEW_FOLDER`, and never with cp.
- SMTP is the mail relay's HOST:PORT, and SMTP_LOGIN is user:password@HOST if it needs a login. MAIL_FROM is the sender's address, and SITE_URL is where a mail's links lead. The server starts without them, but nobody can create an account. On your own machine, SMTP=log prints the mail instead.
