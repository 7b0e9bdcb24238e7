# Reviews

## 2027-01-08, of e4585db
I found no wrong score, leaked pair, lost crossing or panic. There are three small bugs, all with unusual characters in names or codes.

### What I tried
- The built server, with seven accounts making random calls from fourteen threads, as players and as strangers, and killed three times on the way. Over two runs, 20,000 accepted crossings were kept, apart from a dozen in walks that had been called off. Every record and scoreboard matched a separate model. With 100 past walks, a record took 5 ms or less.
- Data saved by 868a148, from before matches, opened by today's server. The braids, the pairs and the offer of a next walk were kept.
- "Ready" while offline, and with a lost, late or repeated request or reply. A restart during a walk, a match called off while a guest watched, a deal during a replay, and random clicks in two tabs.
- Pictures on a desktop and a phone, with Hebrew names, HTML in names, and invisible characters.

### Bugs
1. **Two players whose names differ only in the kind of space aren't numbered.**
   - Input: "Sam Lee" hosts a walk. Another "Sam Lee" joins, whose name has a no-break space (U+00A0), as a pasted name may.
   - Right: "Sam Lee" and "Sam Lee (2)". NOTES.md says that no two players are shown with the same name, and README.md that numbering ignores spacing.
   - Seen: both are "Sam Lee" in the invitation, the order of turns, the scoreboard, the standings and the log.
2. **An invisible mark in one name garbles the next player's.**
   - Input: "Ann" hosts, and then "Bo" + U+200F, "007", "Cy" + U+061C and "2Pac" join. Open the invitation in a browser.
   - Right: "Ann, Bo, 007, Cy, 2Pac". NOTES.md says that a name is shown without any invisible characters that would change the direction of the text after it.
   - Seen: "Ann, Bo007 ,, Cy2 ,Pac". A break's "Not ready yet" has the same fault. Names that start with a Latin letter weren't affected.
3. **The right code is refused if it has any but the plain space or hyphen.**
   - Input: paste a lobby's code into "Invitation code" with a no-break space after it, and press "Join". A tab after it is refused too, and so are U+2011, U+2013 or U+3000 between its groups.
   - Right: the friend joins. NOTES.md says that a code works whatever its case, hyphens or spaces.
   - Seen: "No walk has that code. Ask the host for the latest one." The field looks just like the host's code.

### For the owner to decide
I saw each of these, and none breaks a written rule.
- **"Cover" doesn't last.** Ann covers her pairs. After a reload, or a look at an earlier walk and Back, they're showing again. In a match, another player's "Ready" can also take her screen to the next walk with her new pairs showing, while she isn't looking at it.
- **An outage can let a losing host cancel a match.** Bo led Ann by 6 to −3, near the end of the last walk. The server was down for 25 hours on his turn. Ann could call the match off as soon as it was back, and Bo's record has no match won.
- **A host can look at their pairs and then call off,** until the first crossing, and so try for better ones.
- **A player can be told "1st" when they'd lose.** Level at 1, Ann was told "2" and "1st place" while Bo was told "4" and "1st place". The line does say what it's measured against. This is the first open question in NOTES.md.
- **A player can take another's name on purpose,** as README.md admits. "Ann" + U+200B looks just like "Ann", and gets no number. It can also happen by chance, with "José" written with é and with e + U+0301.
