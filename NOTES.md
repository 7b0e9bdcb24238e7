# Notes

## Open questions
Each has the answer that the app goes by for now.

- **Does "Cover" go for everyone who signs in on that browser?** No, each account has its own. Otherwise a friend who borrowed the browser and pressed "Show" would uncover the first player's pairs.

## Rules that must always hold

### Who may see and do what
- A visitor can read how to play, create an account and sign in, and nothing else.
- Anyone who is signed in can start a walk, and is its host. The host plays too. Nobody is in charge of the site.
- Someone who has a walk's invitation sees its name, its pace, its length and who is coming, and can join until the pairs are dealt.
- Only a walk's players see anything more of it. To anyone else, it doesn't exist, and they can change it only by joining.
- Nobody is put in a walk by someone else, and nobody has two seats in one. Joining a match is joining all of its walks.
- Only the host deals, adds a computer player, removes someone else, or calls the walk off. The exception is a match's later walks, which are dealt from its breaks.
- Once a crossing has been made, a host can't take a walk or a match away from other people unless one of them is a full day overdue.
- No two players of a walk are shown with the same name.
- No player's name changes how anyone else's name, or the words around it, read.
- Pressing "Walk again" a second time, while still on the walk or match that it gave, never puts someone in another.
- "Walk again" never starts another walk while there's a next walk that its player could join, and never puts them back in one that they were removed from.
- An invitation's code can't be guessed, and only changes when the host removes a person.

### The game
- A walk is played by two to six, and its players and their order are fixed once the pairs are dealt.
- Each player is dealt one pair to entwine and a different pair to keep apart, and those never change. The server shuffles one deck of fifteen at the deal, so no pair is dealt twice in a walk.
- Nobody sees another player's pairs until the walk ends, not even the host. Then all of its players see all of them.
- Once a player has pressed "Cover", that browser shows their pairs in no unfinished walk until they press "Show".
- A computer player goes by its own pairs and the braid, and nothing else.
- A turn swaps two neighboring dogs. Left over right adds one to that pair's count, left under right subtracts one, and no other count changes.
- Nobody takes another person's turn, except by calling "Squirrel!" after their time is up. Just those crossings are marked as a squirrel's, and they stay marked.
- Nobody directly undoes the previous crossing, by swapping the same two dogs straight back with the same leash on top. That's "under" after "over", or "over" after "under". Swapping them again so that they twist further is allowed.
- A crossing is never changed or taken back, and is never made on a braid that its player hadn't seen.
- A walk ends after exactly eighteen crossings, and a finished walk is never removed.
- A player's score is their first pair's twists less their second pair's, whichever way each pair is twisted. Counts of −1 and +3 score 1 − 3 = −2, so a score can be below zero.

### Matches
- A player's total is always the sum of their scores in that match's finished walks, each counted once.
- A match has one walk in play at most, never has more walks than its length, and has the same players in each.
- Nobody is hurried into the next walk before they're ready or the break's time is up.
- Only a match's players see its scoreboard.
- The total that a player is told during a walk is always their scoreboard total plus the score that's shown above it.
- That line never tells them anything untrue. So it says what their place is measured against.

## Other rules
- Everyone who has the top score wins.
- Turns go in the order that people joined, starting from whoever is drawn at random to go first. With four or five players, the earlier seats get one turn more, and the lobby says so.
- A player's name has up to 30 characters, and a walk's up to 60. A player's reads in its own direction, and lists of them go from left to right. It's shown without the invisible characters that override or isolate a direction, and with a space for any that ends a paragraph.
- Players may have the same name, or a computer player's, and are then numbered within a walk. An account's own name is unchanged.
  - Two names are the same if they match as shown, ignoring the case of A to Z, any spaces at either end and how many are between words. Every kind of space counts as a space, but one of no width is an invisible character. One that comes out empty is shown as "Player".
  - Whoever joined first keeps the name, and a computer player joins when it's added. Each later one gets " (2)", " (3)" and so on: the lowest number that leaves it unlike every other name in that walk.
  - A number is shown to the right of its name, whichever way that reads.
  - Everyone sees the same numbers, on every screen. They follow whoever is in the lobby at the time, and the deal fixes them, for the whole of a match.
  - The offer of a next walk uses the finished walk's numbers. So "Join Sam (2)'s next walk" leads to a lobby in which that host is plain "Sam".
- An invitation's code has twelve characters, and works whatever its case. Everything in it that isn't a letter or a digit is ignored, and a letter or a digit of any script counts. Removing a person changes it, so that they can't come straight back, and earlier invitations then stop working.
- The host can't leave a walk. Calling it off removes it for everyone, and shows nobody's pairs. That's only offered and allowed on an unfinished walk, when one of these is true:
  - No crossing has been made, whether or not the pairs are dealt. In a match, that means in any of its walks.
  - The host is its only person.
  - It's another person's turn, and their time has been up for 24 hours or more. The host's own turn never counts, nor does a computer's.
- "Cover" hides a player's pairs, their score and their marks in the chart of twists, even while a screen loads. It's kept for each account in each browser, goes for all of its tabs, and outlasts signing out. A finished walk shows everyone's pairs anyway.
- A computer player takes its turn after two seconds.
- The host chooses a pace of a minute, ten minutes or a day for each turn. That time keeps running while the server is down.
- Nothing happens by itself when a turn's time is up, but another player may call "Squirrel!", and the dogs then make a random crossing in its place. A late crossing counts unless a squirrel was called first. Computer players never call one.
- Nobody is on more than 30 unfinished walks. Someone who has finished 500 in the last 24 hours can join another, but not host one. An unfinished match is one of the 30, also in a break, and each of its finished walks is one of the 500. Neither limit stops its next walk.
- Sign-ups have no limit but Stet's own, of 600 an hour from one address.
- A player's record covers their last 100 finished walks, and older ones still open by their links. A match's are marked, as in "Walk 2 of 4". If it has any of those, it also says how many matches they won, of those whose last walk it covers.
- "Walk again" starts a new walk with the same name, pace, length and computer players, and whoever pressed it is its host.
  - Anyone who is already on a walk that it started from this one is taken there, even if that has been dealt or has ended, and the button names that walk's host. If it's a match, they're taken to its latest walk. If they're on several, any will do. A next walk that was started before saved/0002 doesn't say which it follows, so it only counts while it's the one on offer.
  - At every moment, anyone else is offered the earliest-started next walk that's undealt, has room, and that they haven't been removed from. Only if there's none do they start another. Leaving isn't being removed, and someone who was removed can still come back by the new code.
  - Of the next walks that were started before saved/0005, only the one that was then on offer is offered, since nothing says who was removed from the others.

### Matches
- "How to play" says how a match goes and who wins it.
- The host chooses a single walk, which is the default, or a match of two to six. The invitation and the lobby give the length, and the lobby says so if the players won't all go first equally often. After the deal, the invitation leads its players to the latest walk.
- Each walk starts afresh, from the starting lineup and a newly shuffled deck. The first player is drawn for the first walk, and moves on one seat for each later one.
- A break follows each walk but the last, and nothing in it happens by itself.
  - Each person may press "Ready", and everyone sees who hasn't. Computer players are always ready. The last person's press deals the next walk.
  - Once it has lasted a turn's time, any person in the match may press "Deal now".
  - Repeated presses, and those meant for earlier breaks, change nothing. They're only refused once the match is over.
  - Whoever is watching it is taken to the new walk. Someone who opens an earlier walk later stays on it.
- Each dealt walk shows its number and the current scoreboard, with links to the dealt walks. A walk in play adds nothing to that. A player's own row is marked "(you)".
- From the deal of each walk until it ends, a line under "If the walk ended now" gives a player's total and place in the match, and says if they'd share that place. It follows the crossings that are made, and not one that's only picked. "Cover" hides it. A single walk has none.
  - The place is against the others' finished walks, since their scores in this one are secret. So two players may each be told "1st" at once.
  - When it breaks a tie, the walk in play doesn't count as won for anyone.
- Each finished walk announces its winner as "This walk: Bo wins!", and only the match's winner gets a trophy.
- The higher total is ahead, and then more walks won, counting shared wins. Players who are still level share a place. After the last walk, everyone in first place wins the match.
- An unfinished match is one entry on the first screen. It's waiting for a player if it's their turn or they aren't ready.
- Calling off removes any unfinished walk and ends the match. Each of its walks offers that, going by the latest one. In a break, it's only allowed if the host is the only person. Finished walks stay, and their scoreboard says that it was called off, with no winner.
- "Walk again" is only offered and allowed once the match has ended or been called off, on its last finished walk. The new match starts from zero.
