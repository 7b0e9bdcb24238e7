# Notes

There are no open questions.

## Rules that must always hold

### Who may see and do what
- A visitor can read how to play, create an account and sign in, and nothing else.
- Anyone who is signed in can start a walk. They are its host, play in it and can't leave it. Nobody is in charge of the site.
- Someone who has a walk's invitation sees its name, its pace, its length and who is coming, and can join until the pairs are dealt. Only its players see anything more of it, or of its match's scoreboard. To anyone else, it doesn't exist, and they can change it only by joining.
- An invitation's code can't be guessed. It changes just when the host removes a person, so that earlier invitations stop working.
- Nobody is put in a walk by someone else, and nobody has two seats in one. Joining a match is joining all of its walks.
- Only the host deals, adds a computer player or removes someone else. The exception is a match's later walks, which are dealt from its breaks.
- Only the host calls off an unfinished walk or match, and that's offered and allowed just when one of these is true:
  - No crossing has been made, whether or not the pairs are dealt. In a match, that means in any of its walks.
  - The host is its only person.
  - It's another person's turn, and their time has been up for 24 hours or more. The host's own turn never counts, nor does a computer's, and a break is nobody's turn.
- No two players of a walk are shown with the same name, and no name changes how another, or the words around it, read.
- "Walk again" starts a *rematch*, which the page calls its host's "next walk". It never puts someone in a second rematch of the same walk, never starts one while there's one that they could join, and never puts them back in one that they were removed from.

### The game
- A walk is played by two to six, and its players and their order are fixed once the pairs are dealt.
- Each player is dealt one pair to entwine and a different pair to keep apart, and those never change. The server shuffles one deck of fifteen at the deal, so no pair is dealt twice in a walk.
- Nobody sees another player's pairs until the walk ends, not even the host. Then all of its players see all of them.
- Once a player has pressed "Cover", that browser shows their pairs in no unfinished walk until they press "Show". Each account has its own "Cover", so nobody else's press uncovers them.
- A computer player goes by its own pairs and the braid, and nothing else.
- A turn swaps two neighboring dogs. Left over right adds one to that pair's count, left under right subtracts one, and no other count changes.
- Nobody takes another person's turn, except by calling "Squirrel!" after their time is up. Just those crossings are marked as a squirrel's, and they stay marked.
- Nobody directly undoes the previous crossing, by swapping the same two dogs straight back with the same leash on top. That's "under" after "over", or "over" after "under". Swapping them again so that they twist further is allowed.
- A crossing is never changed or taken back, and is never made on a braid that its player hadn't seen.
- A walk ends after exactly eighteen crossings, and a finished walk is never removed.
- A player's score is their first pair's twists less their second pair's, whichever way each pair is twisted. Counts of −1 and +3 score 1 − 3 = −2, so a score can be below zero.

### Matches
- A player's total is always the sum of their scores in that match's finished walks, each counted once.
- A match has one walk in play at most, never has more walks than its length, and has the same players in each.
- Nobody is hurried into the next walk before they're ready or the break's time is up.
- The total that a player is told during a walk is always their scoreboard total plus the score that's shown above it. That line never tells them anything untrue, so it says what their place is measured against.

## Other rules

### A walk
- A walk's name has up to 60 characters.
- A code has twelve characters, and works whatever its case. Everything in it that isn't a letter or a digit, of any script, is ignored.
- Turns go in the order that people joined, starting from whoever is drawn at random. With four or five players, the earlier seats get one turn more, and the lobby says so.
- The host chooses a pace of a minute, ten minutes or a day for each turn. Nothing happens by itself when that time is up, but a squirrel makes a random crossing if another player calls one first. Computer players never do.
- "Cover" hides a player's pairs, their score, their place in the match and their marks in the chart of twists, even while a screen loads. It goes for all of a browser's tabs, and outlasts signing out.
- Everyone who has the top score wins.
- Calling off removes the unfinished walk for everyone, and shows nobody's pairs. In a match, each walk's screen offers it, going by the latest walk. The finished walks stay, and their scoreboard says that the match was called off, with no winner.

### A match
- A single walk is the default. The invitation and the lobby give the length, and the lobby says so if the players won't all go first equally often. After the deal, the invitation leads its players to the latest walk.
- Each walk starts afresh, from the starting lineup and a newly shuffled deck, and the first turn moves on one seat.
- A break follows each walk but the last, and nothing in it happens by itself.
  - Each person may press "Ready", and everyone sees who hasn't. Computer players are always ready. The last person's press deals the next walk, and so does anyone's "Deal now" once the break has lasted a turn's time.
  - Repeated presses, and those meant for earlier breaks, change nothing. They're only refused once the match is over.
  - Whoever is watching the break is taken to the next walk. Someone who opens an earlier walk later stays on it.
- Each dealt walk shows its number and the current scoreboard, which marks the player's own row and links to the dealt walks.
- While a walk is in play, each player is told what their total and place would be if it ended now, and if they'd share that place. That follows the crossings that are made, and not one that's only picked. The place is against the others' finished walks, and the walk in play counts as won for nobody, so two players may each be told "1st".
- The higher total is ahead, and then more walks won, counting shared wins. Players who are still level share a place, and everyone in first place after the last walk wins the match. "How to play" says so.
- Each finished walk announces its winner as "This walk: Bo wins!", and only the match's winner gets a trophy.

### Walk again
- It's offered and allowed once a walk or a match is over, and in a match only on its last finished walk. The rematch has the same name, pace, length and computer players, and starts from zero. Whoever started it is its host.
- Someone who is on a rematch already is taken there, even if it has been dealt or has ended, and in a match to its latest walk. If they're on several, any will do. The button names that walk's host.
- Anyone else is offered the earliest-started rematch that's undealt, has room, and that they haven't been removed from. Leaving isn't being removed, and someone who was removed can still come back by the new code.
- Older releases only recorded removals from the one rematch that was on offer, so of the rematches that they saved, no other is offered. The oldest don't say which walk they came from, and only count as rematches while they're on offer.

### Names
- A name has up to 30 characters. It's shown without the invisible characters that override or isolate a direction, and with a space for any that ends a paragraph. In a walk, one that comes out empty is shown as "Player".
- Each name reads in its own direction, with any number to its right. Lists of names go from left to right.
- Players of a walk who have the same name are numbered, including computer players, which join when they're added. Whoever joined first keeps the name. Each later one gets " (2)", " (3)" and so on: the lowest number that leaves it unlike every other name in that walk.
- Everyone sees the same numbers, on every screen. They follow whoever is in the lobby at the time, and the deal fixes them, for the whole of a match. A rematch has numbers of its own, so "Join Sam (2)'s next walk" leads to a lobby in which that host is plain "Sam".

### A player's own walks
- Nobody is on more than 30 unfinished walks. Someone who has finished 500 in the last 24 hours can join another, but not host one. An unfinished match is one of the 30, also in a break, and each of its finished walks is one of the 500. Neither limit stops its next walk.
- An unfinished match is one entry on the first screen. It's waiting for a player if it's their turn or they aren't ready.
- A player's record covers their last 100 finished walks, and older ones still open by their links. A match's are marked, as in "Walk 2 of 4". If it has any of those, it also says how many matches they won, of those whose last walk it covers.
