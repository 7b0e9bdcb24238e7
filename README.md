# Six Tangled Leashes

Six Tangled Leashes is a braiding game that two to six friends play in their browsers. Six dogs trot ahead of one walker, and each turn crosses two neighbors' leashes. Everyone is secretly trying to wind one pair of dogs together and to keep another pair free. After eighteen crossings the pairs are shown, and the best tangler wins.

One game is called a *walk*. Its host sends round a link or a code, and computer players can fill seats. For a longer game, the host chooses a *match* of two to six walks, with a scoreboard of everyone's totals.

## Play a first walk
You need Stet, and Node 22.15 or later. Run this in the project's folder:

    stet run --watch

1. Wait until it prints `Open http://127.0.0.1:8081`, and open that address.
2. Press "Create an account". Enter `ann@example.com`, the name `Ann` and the password `six-good-dogs`, and press "Join".
3. No mail is sent from your own machine. Instead, the terminal prints a code on the line after "Your code to join". Enter it as the "Code", and press "Join" again.
4. Press "Start a walk", then "Add a computer player", and then "Deal and set off". You now see your two secret pairs, and either you or Sprocket is drawn to go first.
5. When it says "Your turn", press "over" or "under" between two dogs, and then "Cross them". Crossing your "Entwine" pair the same way again and again gains points, and twisting your "Keep apart" pair loses them. Sprocket takes its turn after two seconds.
6. When you have each had nine turns, the page shows who won, with everyone's pairs and scores.

Stop the server with Ctrl-C. Your account and your walks stay in the folder data/.

## Known limits
- Players of a walk who have the same name are numbered, as in "Sam" and "Sam (2)". That comparison ignores the case of A to Z, spaces at either end, and the number and kind of spaces between words, but it goes no further. Names that differ only by look-alike letters, by the case of other letters or by invisible characters, such as a space of no width, aren't numbered and may look the same.
- Someone can call themselves "Sam (you)", which is how Sam's own seat is marked for Sam.
- Time runs while the server is down, so a long outage can let a host call off a walk.
- A host may see their pairs and then call off, before the first crossing.
- A guest can't leave a walk or a match once it's dealt.
- "Cover" hides a player's pairs from someone beside them. It's kept in the browser's storage, so clearing that uncovers the pairs. If nothing can be stored, it lasts until a reload. If the browser is killed within a minute of the press, the pairs may show when it's next opened.
- Sign-ups have no limit but Stet's own, of 600 an hour from one address.
- Stet's pages are experimental, and have been tried mostly in Chromium.

## What is proved
These hold for the server and the game's arithmetic, whatever anyone sends.

- **The game.** The lineup, the counts, the scores and the places follow the rules. A crossing counts as undoing the last exactly when it would put the dogs and their count back, and everyone chooses from all the others.
- **The deal** keeps the lobby's order from whoever is drawn, and gives every player pairs, with no pair dealt twice. It fixes the players, their order and their pairs.
- **A turn.** A crossing is accepted, and saved as chosen, exactly when it's that player's turn, they've seen every crossing, and it doesn't undo the last. Once the turn's time is up, and not before, a fellow player can call a squirrel to cross at random, and just those crossings are marked. No crossing is changed, and no finished walk is removed.
- **Secrets.** Only a walk's players get its screen, which has its real crossings, seats and turn. Until the walk ends, they get their own pairs, and no reply, refusal or computer player's choice depends on anyone else's, except through the crossings made. Then they get everyone's.
- **Seats.** Nobody is put in a walk by someone else, except the next walk of their match, and a stranger can only change a walk by joining before the deal. Only the host deals a single walk or a match's first, adds a computer player or removes others, and the host never leaves. A code only changes when a person is removed. No two players in a walk's screen or invitation have the same name.
- **A match.** Each total is the sum of that player's scores in its finished walks. The places, and where a player would stand, are worked out from those as NOTES.md says. A break leads to one walk at most, with the same players one seat on, and never past the match's length. That walk is dealt just when the last person presses "Ready" for themselves, or someone presses "Deal now" after a turn's time. Repeated and late presses change nothing.
- **Calling off** is offered and accepted exactly when NOTES.md allows it, and takes that walk's pairs with it.
- **"Walk again"** is only accepted once the walk or match is over. It takes a player to a rematch that they're on, starts none while there's one that they could join, and never puts them back in one that they were removed from.
- **Limits.** Nobody gets onto more than 30 unfinished walks, or starts one after finishing 500 in a day. Neither limit stops a match from going on.

The proofs take Stet's libraries, such as its store and its sign-in, on trust. They don't cover requests that stop with an internal error, which save nothing. The proofs of secrecy don't cover how long a reply takes, or the requests for accounts and passwords.

Some more rules are checked on every save. A walk has at most six players and none twice, and a dealt one has at least two, each with two different pairs. A match has one walk in play at most, and the same players in each. Nobody sets another's name. The proofs about changes don't cover data that another release saved, but the server won't start if that has such a broken match, or missing or repeated pairs.

## What is only tested
- **The page.** Tests read back what it shows, and check that it fits a phone, that "Cover" lasts, and that each name reads in its own direction. Layout is only measured in Chromium. That covered pairs stay hidden in a screen that the server draws was only checked by hand.
- **Chance.** Tests check that the shuffle, the first player, a squirrel's crossing and a code vary, and that there are too many codes to guess. They look for every outcome, and not for even odds.
- **The lobby.** Tests check that fair requests to start, join, leave and deal are accepted, that the order of joining is kept, and what an invitation holds. They also check that joining takes a code or the offer of a rematch, how a typed code is read, and that removing a person changes it.
- **Names.** Tests check which names count as the same, and who gets which number on each screen.
- **Matches.** Tests check that a match's latest walk is found, when it's said to be over, who is shown as not ready, and that the right places and walks won reach the scoreboard and the record.
- **Rematches.** Tests check that a fair request is accepted, which rematch is offered, what it starts with, and that its later walks count as part of it. The rematches that older releases saved are only tested too.
- **The rest.** Tests check a player's lists and record, the count of a day's walks, and that computer players move on time and play well. They also check that a stranger can't tell that a walk exists, and that a visitor can only reach the accounts.

The tests include stale screens, races, lost replies, crashes and restarts. They also compare random steps through a match, and through the offers of a rematch, with plain models.

## Working on it
These two commands prove the claims and run the tests. Some claims need the longer search of `--thorough`, and some tests need Chromium.

    stet prove --thorough
    stet test --thorough --scripts

[SPEC.md](SPEC.md) is the brief, [NOTES.md](NOTES.md) has the other rules, and [AGENTS.md](AGENTS.md) says how to keep them.

- share/ has what the server and the page both use: the dogs, the braid, the scoring, a match's totals and how a name is made.
- src/ is the server. Start at walk.stet and state.stet for what's saved, changes.stet for how that may change, and access.stet for who may see it.
- site/ is the page. game_view.stet puts a walk's screen together, and park.stet draws the braid.

Of Stet's page parts, it uses the starter's look, data_table, dialog, menus, toasts, avatar, icons and relative_time. The chart of twists and the standings don't use data_table, since one is a triangle of buttons and the other a podium. A turn's clock doesn't use relative_time, which says "now" for the whole of a minute. There's no use for shortcuts or tabs, since a turn is two buttons and a walk is one screen.

## Putting it online
Run `stet release --target x86_64-linux-gnu`, which proves, tests and builds the server for such a machine. Copy everything in out/ there, and run `main` with these environment variables.

- HOST=0.0.0.0 serves other machines, and PORT is 8080 by default. HOSTS lists the names that people call it by, separated by commas, such as dogs.example.com or a router's nas.lan. The server refuses any other, apart from an address or a local name such as localhost.
- STET_BEHIND_PROXY=https says that a proxy in front of it handles TLS. That proxy should pass on Host and set X-Forwarded-For. With no proxy, as on a local network, set it to `none`. Passwords and cookies then travel unencrypted.
- DATA is the folder that it saves in, which has to be on a disk that lasts. After the first start, set DATA_THERE=1, so that it won't start empty if that disk is missing.
- SMTP is the mail relay's HOST:PORT, and SMTP_LOGIN is user:password@HOST if it needs a login. MAIL_FROM is the sender's address, and SITE_URL is where a mail's links lead. The server starts without them, but nobody can create an account. On your own machine, SMTP=log prints the mail instead.

Run one server for each data folder. It answers at /healthz once it's up.

To back it up, stop the server and copy the data folder to another machine. To restore it, start the server with DATA set to that copy. Never copy the folder with cp while the server is running.

Stet's extra tools are a separate download, and these steps haven't been tried with this app. With them, `stet release --verify` also verifies the build, and `stet deploy docker` adds a Dockerfile for a hosting service. It also adds out/backup, and `out/backup --from FOLDER --to NEW_FOLDER` backs up a server while it runs.
