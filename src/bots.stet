// Computer players, and how they choose a crossing.
import random
import ../share/braid { Braid, Crossing }
import ../share/dogs { Pair }
import ../share/scoring { Hand, twists }

// A bot's player id is its case's name, which no account's id can be.
pub table Bot | title: Str {
  sprocket    | "Sprocket"
  widget      | "Widget"
  gizmo       | "Gizmo"
  pixel       | "Pixel"
  rivet       | "Rivet"
}

// A bot waits this long, so that people can follow one crossing before the next.
pub const thinking_time = 2s

pub fn is_bot(player: Str) -> Bool {
  // The store's rules and the mutations both call this, so only this claim would notice a mistake.
  claim result == any bot in Bot.all { bot.name == player }

  Bot.from_name(player) is not none
}

// This is given no other player's pairs, so it can't cheat. `seed` settles ties.
pub fn choose(hand: Hand, braid: Braid, seed: Int) -> Crossing {
  claim braid.allows(result)
  claim never panics

  var options = braid.allowed_crossings(), rng = random.new(seed)
  rng.shuffle(edit options)
  options.max_by(crossing => appeal(hand, braid, crossing)) else panic("nine crossings are allowed")
}

// A point is worth more than any change of position. Among equal scores, a bot brings its first
// pair together. It parts its second pair, unless they're tangled and have to meet to be unwound.
fn appeal(hand: Hand, before: Braid, crossing: Crossing) -> Int {
  var after = copy before
  after.cross(crossing)
  parting = if twists(after, hand.apart) == 0 { 1 } else { -1 }
  10 * hand.score(after) - 2 * distance(after, hand.entwine) + parting * distance(after, hand.apart)
}

fn distance(braid: Braid, pair: Pair) -> Int {
  ((braid.lineup.find(pair.first) else never) - (braid.lineup.find(pair.second) else never)).abs()
}
