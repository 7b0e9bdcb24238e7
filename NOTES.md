# Notes

## Open questions
Each has the answer that the app goes by for now.

- **Does the host play, and do they know what they dealt?** They play. The server shuffles when they press Deal, so they know no more than anyone else.
- **Which sign does scoring ignore?** That of each pair's count. Counts of −1 and +3 score 1 − 3 = −2, so a score can be below zero.
- **What undoes a crossing?** Swapping the same two dogs straight back with the same leash on top, which is "under" after "over", or "over" after "under". Swapping them again so that they twist further is allowed.
- **May four or five play, though 18 turns don't divide among them?** Yes. The earlier seats get one turn more, the first player is drawn at random, and the lobby says so.
- **May two players be dealt the same pair?** No. All the pairs come from one deck of fifteen.
- **What if someone stops playing?** Once their time is up, another player may call "Squirrel!", and the dogs make a random crossing for them.
- **May a host call off a walk that they're losing?** Yes, right up to the last crossing. It then counts in nobody's record, so a host can avoid a loss, or deal again until they like their pairs. The alternative is to allow it only before the deal, or once a turn's time is up.
- **Does a turn's time run while the server is down?** Yes, so after an outage someone may call a squirrel on a player who had no way to move. The alternative is to start every turn's time afresh when the server starts.
- **Do names have to tell players apart?** No. Two players may have the same name, or a computer player's, or one that's made of invisible characters. The alternative is to refuse such names, or to number them in a walk.
- **Should the site limit how many people sign up?** It only has Stet's limit of 600 an hour from one address. Each account can save about 500 walks a day for good, so someone with many email addresses could still fill the server. The alternative is to invite people, or to remove old walks.

## Rules that must always hold

### Who may see and do what
- A visitor can read how to play, create an account and sign in, and nothing else.
- Anyone who is signed in can start a walk, and is its host. Nobody is in charge of the site.
- Someone who has a walk's invitation sees its name, its pace and who is coming, and can join until the pairs are dealt.
- Only a walk's players see anything more of it. To anyone else, it doesn't exist, and they can change it only by joining.
- Nobody is put in a walk by someone else, and nobody has two seats in one.
- Only the host deals, adds a computer player, removes someone else, or calls the walk off.
- An invitation's code can't be guessed, and only changes when the host removes a person.

### The game
- A walk is played by two to six, and its players and their order are fixed once the pairs are dealt.
- Each player is dealt one pair to entwine and a different pair to keep apart, and those never change. No pair is dealt twice in a walk.
- Nobody sees another player's pairs until the walk ends, not even the host. Then all of its players see all of them.
- A computer player goes by its own pairs and the braid, and nothing else.
- A turn swaps two neighboring dogs. Left over right adds one to that pair's count, left under right subtracts one, and no other count changes.
- Nobody takes another person's turn, except by calling "Squirrel!" after their time is up. Just those crossings are marked as a squirrel's, and they stay marked.
- Nobody directly undoes the previous crossing.
- A crossing is never changed or taken back, and is never made on a braid that its player hadn't seen.
- A walk ends after exactly eighteen crossings, and a finished walk is never removed.
- A player's score is their first pair's twists less their second pair's, whichever way each pair is twisted.

## Other rules
- Everyone who has the top score wins.
- Turns go in the order that people joined, starting from whoever is drawn to go first.
- A player's name has up to 30 characters, and a walk's up to 60. A player's is shown without any invisible characters that would change the direction of the text after it.
- An invitation's code has twelve characters, and works whatever its case, hyphens or spaces. Removing a person changes it, so that they can't come straight back, and earlier invitations then stop working.
- The host can't leave a walk, but can call it off until it has ended. That removes it for everyone, and shows nobody's pairs.
- A computer player takes its turn after two seconds.
- The host chooses a pace of a minute, ten minutes or a day for each turn. Nothing happens by itself when that time is up, and a late crossing counts unless a squirrel was called first. Computer players never call one.
- Nobody is on more than 30 unfinished walks. Someone who has finished 500 in the last 24 hours can join another, but not host one.
- A player's record covers their last 100 finished walks, and older ones still open by their links.
- "Walk again" starts a new walk with the same name, pace and computer players, and whoever pressed it is its host. The others are offered that walk while it has room, unless they've been removed from it. Someone who can't join it starts another. That only becomes the one on offer if the first is full, dealt or called off.
