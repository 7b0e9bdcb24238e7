// What a walk's players are called. Those who have the same name are numbered.
import unicode
import ./account
import ./state { State }
import ./walk { Walk }

// Each player's name, in the order of `walk.players`. Every screen gets its names from here.
pub fn of_players(db: State, walk: Walk) -> List<Text> {
  claim result.size == walk.players.size and are_distinct(result)

  // The host was the first to join, and the deal only changes where the order starts.
  host = walk.players.find(walk.host_id) else panic("a host stays on their walk")
  arrivals = walk.players[host..] + walk.players[..host]
  names = numbered(arrivals.map(player => account.name_of(db, player)))
  first = names.size - host
  names[first..] + names[..first]
}

pub fn of_player(db: State, walk: Walk, player: Text) -> Text {
  of_players(db, walk)[walk.players.find(player) else panic("only a walk's players are named")]
}

// `own_names` are in the order that their players joined.
fn numbered(own_names: [Text]) -> List<Text> {
  claim result.size == own_names.size and are_distinct(result)

  names: List<Text> = own_names.map(name => if key(name).is_empty() { "Player" } else { name })
  var shown = List<Text>()
  for name in names {
    var candidate = name, number = 1
    while has_name(shown, candidate) or (number > 1 and has_name(names, candidate)) {
      number += 1
      candidate = "{unicode.trim(name)} ({number})"
    }

    shown.push(candidate)
  }

  shown
}

fn has_name(names: [Text], name: Str) -> Bool { names.any(other => key(other) == key(name)) }

// Two names are the same if they have the same key. A browser shows a run of spaces as one.
// `unicode.words` won't do, since it also splits at U+FEFF, which shows as nothing.
fn key(name: Str) -> Text {
  words = unicode.split_where(unicode.trim(name), c => c.is_space())
  words.filter(word => not word.is_empty()).join(" ").lower_ascii()
}

pub spec fn are_distinct(names: [Text]) -> Bool {
  every i in 0..names.size {
    every j in 0..i { key(names[i]) != key(names[j]) }
  }
}
