# Six Tangled Leashes

A braiding game for two to six friends. Six dogs trot ahead of one walker, and each turn crosses two neighbors' leashes. Everyone is secretly trying to wind one pair together and keep another pair free. After eighteen crossings the pairs are shown, and the best tangler wins.

A host starts a walk, sends round its link or code, and deals. Computer players can fill seats, so you can try it alone.

    stet run --watch    # serves it at http://127.0.0.1:8081, and prints the code for joining that it would mail
    stet test           # checks the code and runs its tests
    stet prove          # proves its claims

It needs Node 22.15 or later for the first two. [NOTES.md](NOTES.md) has the rules, and how the [brief](SPEC.md) was read.

- share/ has the game itself: the dogs, the braid and the scoring.
- src/ is the server. Start at walk.stet and state.stet for what's saved, changes.stet for how that may change, and access.stet for who may see it.
- site/ is the page. game_view.stet puts a walk's screen together, and park.stet draws the braid.

## What's proved
- **The braid.** A crossing swaps two neighbors, adds one to their count for over or subtracts one for under, and changes nothing else. What counts as undoing is just what would put the dogs and their count back.
- **The end.** A walk takes a crossing exactly when it has been dealt, has fewer than eighteen, and the crossing doesn't undo the last.
- **The score** is the first pair's twists less the second's, whatever their signs, and first place goes to just those whom nobody outscored.
- **The secrets.** Until a walk ends, what the server sends for a walk's screen is the same whatever pairs the other players have. One function alone can open a saved hand, and does so only for its owner, or for a fellow player after the end. That its two other callers, a player's record and a computer's turn, ask as the right player is only tested.
- **Whatever anyone calls:**
  - Nobody is put in a walk by someone else.
  - Only the host deals, adds a computer player, removes others or calls a walk off.
  - The deal fixes the players, their order and their pairs.
  - Nobody takes another's turn, except a fellow player after its full time, and that's marked as a squirrel.
  - No crossing is changed, and no finished walk is removed.

These take Stet's libraries, such as its store and its sign-in, on trust.

## What's checked or tested
Every save checks that a walk has at most six players, none of them twice, and that a dealt walk has at least two, each with two different pairs.

The rest is only tested: all that the page shows, including the drawing; the shuffle; the computer players; invitations and going round again; that the player whose turn it is can take it; that the pairs do get shown at the end; and that a stranger learns nothing of a walk. The tests include stale screens, races, lost replies, crashes and restarts.

## Stet's page parts
It uses the starter's look, data_table, dialog, menus, toasts, avatar, icons and relative_time. It leaves these:
- data_table, for the chart of twists and the standings. One is a triangle of buttons and the other a podium, with nothing to sort.
- relative_time, for a turn's clock, since it says "now" for the whole of a minute.
- shortcuts and tabs, since a turn is two buttons and a walk is one screen.

## Putting it online
Stet's pages are experimental, and `stet doc KNOWN.pages` lists their known bugs.

For a hosting service, run `stet release --verify --target x86_64-linux-gnu` and then `stet deploy docker`, which adds a Dockerfile and out/backup. Ship everything in out/, and give it these settings. `stet doc DEPLOY BACKUPS` has the rest.
- HOST=0.0.0.0 serves other machines, and PORT is 8080 by default. HOSTS lists the names that people call it by, separated by commas, such as notes.example.com or a router's nas.lan or nas.fritz.box. The server refuses any other, apart from an address or a local name such as localhost.
- STET_BEHIND_PROXY=https says that a proxy in front of it handles TLS. With no proxy, as on a local network, set it to `none`. Passwords and cookies then travel unencrypted.
- DATA is the folder that it saves in, which has to be on a disk that lasts. After the first start, set DATA_THERE=1, so that it won't start empty if that disk is missing. Back it up with `out/backup --from FOLDER --to NEW_FOLDER`, and never with cp.
- SMTP is the mail relay's HOST:PORT, and SMTP_LOGIN is user:password@HOST if it needs a login. MAIL_FROM is the sender's address, and SITE_URL is where a mail's links lead. The server starts without them, but nobody can create an account. On your own machine, SMTP=log prints the mail instead.
