// Drawn steps through the offers of a rematch, compared with a plain model of the rules in
// NOTES.md.
import calls { Seen }
import server/scenarios { Reply }
import ./dealing
import ./helpers { Game, finished, shown }
import ./home
import ./lobby
import ./main { play }

with scenarios

// A seat of the finished walk. If that has fewer than five players, the count goes round.
type Seat = Int where 0 <= it <= 4

// What's tried on the rematch that a player has just been taken to. It may be refused.
type Step =
  | stay
  | leave
  | invite(Seat)
  | be_removed
  | remove_first_guest
  | add_bots
  | remove_last_bot
  | deal
  | call_off

data ModelRematch {
  id: Text,
  host: Text,
  people: List<Text>,
  bots: Int = 0,
  removed: List<Text> = [],
  is_dealt: Bool = false,
}

fn ModelRematch.is_open(self) -> Bool { not @is_dealt and @people.size + @bots < 6 }

// `rematches` are in the order that they were started.
data Model { game: Game, rematches: List<ModelRematch> = [] }

fn Model.own(self, name: Text) -> List<ModelRematch> {
  @rematches.filter(it => it.people.has(name))
}

// Where "Walk again" may take that player.
fn Model.destinations(self, name: Text) -> List<ModelRematch> {
  if not @own(name).is_empty() { return @own(name) }
  [earliest, ..] = @rematches.filter(it => it.is_open() and not it.removed.has(name)) else return []
  [earliest]
}

fn Model.offer(self, name: Text) -> Text? { shown(@game.player(name), @game.id).rematch_host }

fn Model.expect_offers(self) {
  for name in @game.names {
    hosts = @destinations(name).map(it => it.host)
    expect if @offer(name) is some(host) { hosts.has(host) } else { hosts.is_empty() }
  }
}

// Returns the position in `rematches` of the one that they're taken to.
fn Model.walk_again(edit self, name: Text) -> Int {
  (allowed, offered) = (@destinations(name), @offer(name))
  id = @game.walk_again(name)
  if allowed.is_empty() {
    expect @rematches.all(it => it.id != id)
    @rematches.push(ModelRematch { id, host: name, people: [name] })
  } else {
    expect allowed.any(it => it.id == id and offered == it.host)
  }

  at = @rematches.find_where(it => it.id == id) else never
  if not @rematches[at].people.has(name) { @rematches[at].people.push(name) }

  // They're on no walk that the model doesn't know of.
  expect @game.player(name).send(Server.home.open_walks()).map(it => it.id).sorted()
    == @own(name).map(it => it.id).sorted()
  at
}

// Expects that a call was taken just if it's allowed, and returns which.
fn is_taken(reply: Reply, is_allowed: Bool) -> Bool {
  expect if is_allowed { reply.status() < 300 } else { reply.status() is 400..=499 }
  is_allowed
}

fn Model.take_step(edit self, name: Text, step: Step) {
  at = @walk_again(name)
  @expect_offers()
  ModelRematch { id, host, people, is_dealt, .. } = copy @rematches[at]
  match step {
    :stay => {}
    :leave => {
      reply = @game.player(name).post_call(Server.lobby.leave(id))
      if is_taken(reply, name != host and not is_dealt) {
        @rematches[at].people.retain(other => other != name)
      }
    }
    :invite(seat) => {
      guest = copy @game.names[seat % @game.names.size]
      reply = @game.player(guest).post_call(Server.lobby.join(shown(@game.player(host), id).code))
      if is_taken(reply, people.has(guest) or @rematches[at].is_open()) and not people.has(guest) {
        @rematches[at].people.push(guest)
      }
    }
    else => {
      // The rest are for the host. A guest first tries them anyway, which changes nothing.
      if name != host {
        @try_host_step(at, name, name, step)
        @expect_offers()
      }

      @try_host_step(at, host, name, step)
    }
  }

  @expect_offers()
}

// `caller` tries the step, and `name` is whoever was just taken to this rematch.
fn Model.try_host_step(edit self, at: Int, caller: Text, name: Text, step: Step) {
  (client, id) = (@game.player(caller), copy @rematches[at].id)
  (seats, is_host) = (copy shown(client, id).seats, caller == @rematches[at].host)
  if step == :call_off {
    if is_taken(client.post_call(Server.lobby.call_off(id)), is_host) { _ = @rematches.remove(at) }
    return
  }

  edit rematch = @rematches[at]
  may_arrange = is_host and not rematch.is_dealt
  match step {
    :be_removed | :remove_first_guest => {
      guest = seats.first_where(it => {
        not it.is_host and not it.is_bot and (step == :remove_first_guest or it.name == name)
      }) else return

      if is_taken(client.post_call(Server.lobby.remove(id, guest.player)), may_arrange) {
        rematch.people.retain(other => other != guest.name)
        rematch.removed.push(guest.name)
      }
    }
    :add_bots => {
      while is_taken(client.post_call(Server.lobby.add_bot(id)), is_host and rematch.is_open()) {
        rematch.bots += 1
      }
    }
    :remove_last_bot => {
      bot = seats.last_where(it => it.is_bot) else return
      if is_taken(client.post_call(Server.lobby.remove(id, bot.player)), may_arrange) {
        rematch.bots -= 1
      }
    }
    :deal => {
      reply = client.post_call(Server.dealing.deal(id, Seen.of(seats.map(it => it.player))))
      if is_taken(reply, may_arrange and seats.size > 1) { rematch.is_dealt = true }
    }
    else => never
  }
}

fn follow_the_model(names: [Str], steps: [(Seat, Step)]) {
  var model = Model { game: finished(names) }
  for (seat, step) in steps {
    model.take_step(copy model.game.names[seat % names.size], step)
  }
}

// With five players, there are often several rematches and someone who is on none.
test "whoever has no rematch is offered the earliest with room that they weren't removed from" (
  steps: [(Seat, Step); 40],
) {
  set_time_limit(2m)
  play(() => follow_the_model(["ann", "bo", "cy", "di", "ed"], steps))
}

// With three, a player is often on one already, or on several.
test "whoever is on a rematch is offered it, and is never put in another" (
  steps: [(Seat, Step); 20],
) {
  set_time_limit(2m)
  play(() => follow_the_model(["ann", "bo", "cy"], steps))
}
