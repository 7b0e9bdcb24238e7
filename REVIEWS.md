# Reviews

## 2027-01-08, of e4585db
I found no wrong score, leaked pair, lost crossing or panic. There are three small bugs, all with unusual characters in names or codes.

### What I tried
- The built server, with seven accounts making random calls from fourteen threads, as players and as strangers, and killed three times on the way. Over two runs, 20,000 accepted crossings were kept, apart from a dozen in walks that had been called off. Every record and scoreboard matched a separate model. With 100 past walks, a record took 5 ms or less.
- Data saved by 868a148, from before matches, opened by today's server. The braids, the pairs and the offer of a next walk were kept.
- "Ready" while offline, and with a lost, late or repeated request or reply. A restart during a walk, a match called off while a guest watched, a deal during a replay, and random clicks in two tabs.
- Pictures on a desktop and a phone, with Hebrew names, HTML in names, and invisible characters.

### Bugs
1. **Two players whose names differ only in the kind of space aren't numbered.**
   - Input: "Sam Lee" hosts a walk. Another "Sam Lee" joins, whose name has a no-break space (U+00A0), as a pasted name may.
   - Right: "Sam Lee" and "Sam Lee (2)". NOTES.md says that no two players are shown with the same name, and README.md that numbering ignores spacing.
   - Seen: both are "Sam Lee" in the invitation, the order of turns, the scoreboard, the standings and the log.
2. **An invisible mark in one name garbles the next player's.**
   - Input: "Ann" hosts, and then "Bo" + U+200F, "007", "Cy" + U+061C and "2Pac" join. Open the invitation in a browser.
   - Right: "Ann, Bo, 007, Cy, 2Pac". NOTES.md says that a name is shown without any invisible characters that would change the direction of the text after it.
   - Seen: "Ann, Bo007 ,, Cy2 ,Pac". A break's "Not ready yet" has the same fault. Names that start with a Latin letter weren't affected.
3. **The right code is refused if it has any but the plain space or hyphen.**
   - Input: paste a lobby's code into "Invitation code" with a no-break space after it, and press "Join". A tab after it is refused too, and so are U+2011, U+2013 or U+3000 between its groups.
   - Right: the friend joins. NOTES.md says that a code works whatever its case, hyphens or spaces.
   - Seen: "No walk has that code. Ask the host for the latest one." The field looks just like the host's code.

### For the owner to decide
I saw each of these, and none breaks a written rule.
- **"Cover" doesn't last.** Ann covers her pairs. After a reload, or a look at an earlier walk and Back, they're showing again. In a match, another player's "Ready" can also take her screen to the next walk with her new pairs showing, while she isn't looking at it.
- **An outage can let a losing host cancel a match.** Bo led Ann by 6 to −3, near the end of the last walk. The server was down for 25 hours on his turn. Ann could call the match off as soon as it was back, and Bo's record has no match won.
- **A host can look at their pairs and then call off,** until the first crossing, and so try for better ones.
- **A player can be told "1st" when they'd lose.** Level at 1, Ann was told "2" and "1st place" while Bo was told "4" and "1st place". The line does say what it's measured against. This is the first open question in NOTES.md.
- **A player can take another's name on purpose,** as README.md admits. "Ann" + U+200B looks just like "Ann", and gets no number. It can also happen by chance, with "José" written with é and with e + U+0301.

## 2027-01-08, a second review, of 876cee7
The code is the same as in the review above, so this one looked elsewhere. I found one small bug, in the offer of a next walk, and no wrong score, leaked pair or panic.

### What I tried
- Accounts, in Chromium against the built server: a taken address, wrong and reused codes and links, a reset and a change of password with other sessions open, signing out with a second tab and Back, and a call from another site.
- Mail through a relay that was slow, down or refused some addresses, with a restart while mail was waiting, and with each of SMTP, MAIL_FROM and SITE_URL missing.
- Failing writes during the computer players' turns, two servers on one folder, and each of the store's files removed or cut in half after a kill. Only the cut log lost play without stopping the server, which said so as it started.
- The page, in Chromium: a turn's real minute, Back through a match, "Call off" left open while the walk changed, double clicks, the keyboard, nine tabs, a frozen tab, odd addresses and names, and sorting and paging a full record. I also played six walks with six players over plain HTTP, and looked at them at 320 and 360 pixels wide.
- In scenes: lost, late and repeated starts, removals and deals, the clock going back in a match, and a session ending during a turn.
- The gap that README.md names in the lobby's order. It was kept when someone left and came back.
- `stet release` passed. I couldn't try its `--verify`, `stet deploy docker` or out/backup, which need tools that aren't installed.

### Bugs
1. **A next walk that was full for a while can stop being offered for good.**
   - Input: Ann, Bo and Cy finish a walk. Ann presses "Walk again", and adds five computer players. Bo presses "Walk again", finds himself alone in a new lobby, and calls that off. Ann removes two computer players to make room for Bo and Cy, who are looking at the finished walk.
   - Right: both see "Join Ann's next walk". NOTES.md says that the others are offered the new walk while it has room, unless they've been removed from it. Nobody was, and Ann's is the only next walk left. They do see it if Bo hasn't pressed.
   - Seen: both see "Walk again". Cy presses it and becomes the host of another empty lobby, while Ann waits in hers.

### For the owner to decide
I saw each of these, and neither clearly breaks a written rule.
- **A guest can't get out of a match once it's dealt,** even if its host has gone for good. Ed joined 30 leisurely matches of six walks, each with one other person. He was refused leaving, calling off and starting another walk. By the rules, his only way out of one is 54 squirrels and five presses of "Deal now", each after a day's wait.
- **A second next walk isn't offered when the first goes.** Ann removed Bo from her next walk, Bo started his own, and Ann then called hers off. Cy wasn't offered Bo's, and started a third. NOTES.md says that the second becomes the one on offer "if the first is full, dealt or called off", but the app only asks that at the moment that the second is started.
