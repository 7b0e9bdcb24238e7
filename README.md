# Six Tangled Leashes

A braiding game for two to six friends. Six dogs trot ahead of one walker, and each turn crosses two neighbors' leashes. Everyone is secretly trying to wind one pair together and keep another pair free. After eighteen crossings the pairs are shown, and the best tangler wins.

A host starts a walk, sends round its link or code, and deals. Computer players can fill seats, so you can try it alone.

For a longer game, the host chooses a match of two to six walks. The same players go from one to the next, with a break between, and a scoreboard keeps their totals. During a walk, each player is told what their total would be if it ended now, and what place that is against the others' finished walks. The others' scores in that walk are secret, so the place that they end up in may differ.

Players of a walk who have the same name are numbered, as in "Sam" and "Sam (2)". That ignores spacing, with every kind of space counting as one, and the case of A to Z. It goes no further. Names that differ only by look-alike letters, by the case of other letters or by invisible characters aren't numbered, and may look the same. Nor is someone who calls themselves "Sam (you)", which is how Sam's own seat is marked for Sam.

    stet run --watch    # serves it at http://127.0.0.1:8081, and prints the code for joining that it would mail
    stet test           # checks the code and runs its tests
    stet prove          # proves its claims

It needs Node 22.15 or later for the first two. [NOTES.md](NOTES.md) has the rules, and how the [brief](SPEC.md) was read.

- share/ has the game itself: the dogs, the braid, the scoring, a match's totals and where a player would stand.
- src/ is the server. Start at walk.stet and state.stet for what's saved, changes.stet for how that may change, and access.stet for who may see it. A match is a chain of walks that have the same code. breaks.stet deals each later one, and scoreboard.stet adds them up.
- site/ is the page. game_view.stet puts a walk's screen together, and park.stet draws the braid.

## Limits
- Time runs while the server is down, so a long outage can let a host call off.
- A host may see their pairs and then call off, before the first crossing.
- A guest can't leave a walk or match once it's dealt.
- "Cover" is kept in the browser's storage, so clearing that uncovers the pairs. If nothing can be stored, it lasts until a reload. If the browser is killed within a minute of the press, they may show when it's next opened.

## What's proved
These are about the server and the game's arithmetic. What the page shows of them is only tested.

### A walk
- **The braid.** A crossing swaps two neighbors, adds one to their count for over or subtracts one for under, and changes nothing else. The lineup and the counts are always what the crossings so far lead to. A crossing counts as undoing the last exactly when it would put the dogs and their count back.
- **The choices.** People, squirrels and computer players all choose from the same crossings: ten at first, and then always nine.
- **The deal** keeps the lobby's order of players, starting from whoever is drawn. That the lobby stays in the order of joining when someone leaves is neither proved nor tested.
- **A turn.** A player's crossing is accepted exactly when the walk is in play, it's their turn, they've seen every crossing so far, and it doesn't undo the last. What's saved is the crossing that they chose. Once their time is up, any other player who has seen every crossing can call a squirrel.
- **The score** is the first pair's twists less the second's, whatever their signs. A player's place is one more than the number who scored more. The standings and a player's record give each their own score and place.
- **A walk's screen** is only sent to its players. It has the saved crossings, the seats and whose turn it is. From the deal it has the player's own pairs and no others, and at the end it has everyone's.
- **The secrets.** Until a walk ends, nothing that the server tells a player depends on anyone else's pairs, apart from the crossings that those others choose. That goes for its refusals too, and for the request that deals the pairs. A computer player makes the same crossing whatever pairs the others have.
- **Names.** No two players on a walk's screen or in its invitation have the same name, by the app's way of comparing names. That way is only tested, and so is who gets which number. Two names may still look the same.

### A match
- **Totals.** The total that's sent for each player is the sum of their scores in that match's finished walks, each counted once.
- **Places.** The higher total is ahead, and then more walks won, counting shared wins. Players who are still level share a place. It's the working out that's proved. That the scoreboard and the record get those places and walks won is only tested, and so is whether the match is said to be over.
- **Where a player would stand.** Their total is their scoreboard total plus the score that they'd get now. Their place follows the rule above, against the others' finished walks, and is shared exactly when another is level with them. With a score of 0, the total and the place are the scoreboard's own. That the page asks about the right player and score is only tested.
- **A break.** In a break, "Ready" is always accepted, and the last person's press deals the next walk. "Deal now" deals it exactly when the break has lasted a turn's time. The limits on walks stop neither. Pressing "Ready" again changes nothing, and nor does either button once that break is over.

### Calling off and going round again
- **Calling off** is offered and accepted exactly when the host asks, the walk or match is unfinished, and one of these is true:
  - No crossing has been made. In a match, that means in any of its walks.
  - The host is its only person.
  - It's another person's turn, and their time has been up for 24 hours. A break is nobody's turn.
- **"Walk again"** is only accepted once the walk or match is over, and in a match only from its last finished walk. Each walk that it starts is marked as following the old one. A player who is on a walk with that mark is taken there, and no other is started. Nor is one started while a walk with that mark is undealt, has room and hasn't had them removed. It never puts them back in one that they were removed from. That they get the earliest, and that a match's later walks have the mark too, is only tested. So is the offer of a next walk that was started before saved/0005.

### Whatever anyone sends to the server
- Nobody is put in a walk by someone else, except the next walk of their own match.
- Nobody gets onto more than 30 unfinished walks. A match counts as one.
- Nobody starts a walk or a match after finishing 500 walks in the last day. Counting those is only tested.
- Someone who isn't on a walk can change it only by joining it, and only before the deal. That they need its code or the offer of a next walk, and that an old code doesn't let someone who was removed back in, is only tested.
- A next walk keeps its mark. One that was started since saved/0005 remembers exactly which people its host has removed.
- A walk's code only changes when its host removes a person. That it does change then is only tested.
- Only the host deals a single walk or a match's first, adds a computer player, removes others or calls off. The host never leaves.
- Once a crossing has been made in a walk or match, the host can only take it from other people when one of them is 24 hours overdue on their turn.
- The deal gives every player pairs, with no pair dealt twice. It fixes the players, their order and their pairs.
- Nobody takes another's turn, except a fellow player after its full time. Just those crossings are marked as a squirrel's, and they stay marked.
- No crossing is changed, and no finished walk is removed. One that's called off takes its players' pairs with it.
- A break only gives way to the next walk once every person is ready or a turn's time has passed. Nobody is marked as ready by anyone else.
- Each break leads to one walk at most, and a match never goes past its length. That walk has the same players, moved on one seat, and no crossings.

### Where the proofs stop
- They take Stet's libraries, such as its store and its sign-in, on trust.
- They say nothing of the random draws, except that no pair is dealt twice. That the pairs, the first player, a squirrel's crossing and a code vary as they should is only tested.
- A match goes by its latest walk, as when it's called off. Finding that walk is only tested.
- They're about requests that don't stop with an internal error, which saves nothing. A player's crossing, a squirrel and a computer's choice are also proved never to stop that way, apart from one check inside the store.
- The proofs of secrecy say nothing of how long a reply takes, or of the requests for accounts and passwords. src/secrecy.stet has one for each other request, and test/secrecy.sh fails if one is missing.
- "Whatever anyone sends to the server" is about changes. Data that another release saved only gets the checks below.

## What's checked or tested
These are checked as it runs:
- Every save checks that a walk has at most six players, none of them twice, that a dealt walk has at least two, each with two different pairs, and that nobody sets someone else's name.
- Every save checks a match as a whole: that it has one walk in play at most, no more walks than its length, and the same players in each.
- Every save also checks the rules under "Whatever anyone sends to the server".
- A release won't start on saved rows in which a dealt player has no pairs, a pair was dealt twice in a walk, or a match fails that check.

The rest is only tested:
- All that the page shows, including the drawing and which name goes with each seat, and that it fits a phone.
- That "Cover" lasts, and that covered pairs don't show while a screen loads. The tests don't draw a screen on the server as a release does, so that part was checked by hand, in Chromium.
- That each name reads in its own direction, and leaves the text around it in order. That's only measured in Chromium.
- That only a code's letters and digits count, and that every kind of space counts as one in a name.
- That a player has the same number on every screen, before and after the deal, and in every walk of a match.
- That the shuffle, the first player, a squirrel's crossing and a code vary as they should. The tests look for every outcome, and not for even odds. They also check that there are too many codes to guess.
- That whoever is watching a break is taken to the next walk, and who is shown as not ready.
- That a computer player takes its turn, after two seconds, and plays well.
- That a fair request to start, join, leave, deal or go round again is accepted, what an invitation and a next walk have in them, and who is offered a next walk.
- The order and the wording of a player's lists, which walks are in them, the matches that their record counts as won, its limit of 100, and that older walks still open. The search behind the list of unfinished walks is proved to find all of theirs and no others.
- That a stranger can't tell that a walk exists or what has happened on it, and that a visitor can only reach the accounts.

The tests include stale screens, races, lost replies, crashes and restarts, and drawn steps through a match and through the offers of a next walk, which are compared with plain models.

## Stet's page parts
It uses the starter's look, data_table, dialog, menus, toasts, avatar, icons and relative_time. It leaves these:
- data_table, for the chart of twists and the standings. One is a triangle of buttons and the other a podium, with nothing to sort.
- relative_time, for a turn's clock, since it says "now" for the whole of a minute.
- shortcuts and tabs, since a turn is two buttons and a walk is one screen.

## Putting it online
Stet's pages are experimental, and `stet doc KNOWN.pages` lists their known bugs.

For a hosting service, run `stet release --verify --target x86_64-linux-gnu` and then `stet deploy docker`, which adds a Dockerfile and out/backup. Ship everything in out/, and give it these settings. `stet doc DEPLOY BACKUPS` has the rest.
- HOST=0.0.0.0 serves other machines, and PORT is 8080 by default. HOSTS lists the names that people call it by, separated by commas, such as notes.example.com or a router's nas.lan or nas.fritz.box. The server refuses any other, apart from an address or a local name such as localhost.
- STET_BEHIND_PROXY=https says that a proxy in front of it handles TLS. With no proxy, as on a local network, set it to `none`. Passwords and cookies then travel unencrypted.
- DATA is the folder that it saves in, which has to be on a disk that lasts. After the first start, set DATA_THERE=1, so that it won't start empty if that disk is missing. Back it up with `out/backup --from FOLDER --to NEW_FOLDER`, and never with cp.
- SMTP is the mail relay's HOST:PORT, and SMTP_LOGIN is user:password@HOST if it needs a login. MAIL_FROM is the sender's address, and SITE_URL is where a mail's links lead. The server starts without them, but nobody can create an account. On your own machine, SMTP=log prints the mail instead.
