// A walk before the deal: who has come, and how to invite the others.
import browser
import calls
import icons { Icon }
import router
import widgets/toasts
import ../../share/braid { crossings_in_a_walk }
import ../../share/setup { max_players, min_players }
import ../../src/dealing
import ../../src/walks { Seat, ShownWalk }
import ./dog_faces { Pack }
import ./name_view { Name, NameAvatar }
import ../../src/lobby

pub view Lobby(walk: ShownWalk) {
  <div class="columns">
    <section class="card stack">
      <h2>"Who's coming " <small class="muted">"{walk.seats.size} of {max_players}"</small></h2>
      <ul class="guests" tabindex="-1">
        for seat in walk.seats { <Guest walk={walk} seat={seat}/> }
      </ul>
      <p class="muted turn-share">{turn_share(walk.seats.size)}</p>
      if walk.length > 1 {
        <p class="muted first-turns">{first_turns(walk.seats.size, walk.length)}</p>
      }
      if walk.is_hosting { <HostButtons walk={walk}/> } else { <GuestButtons walk={walk}/> }
    </section>
    <InvitationCard code={walk.code}/>
  </div>
}

fn turn_share(players: Int) -> Text {
  if players < min_players { return "It takes at least two to tangle." }
  (turns, spare) = (crossings_in_a_walk / players, crossings_in_a_walk % players)
  extra = if spare == 0 { "" } else { ", and the first {spare} get one more" }
  "Everyone gets {turns} turns{extra}. Who goes first is drawn at random."
}

fn first_turns(players: Int, length: Int) -> Text {
  uneven = if length % players == 0 { "" } else { " You won't all go first equally often." }
  "The first turn moves on one seat for each walk.{uneven}"
}

view Guest(walk: ShownWalk, seat: Seat) {
  <li>
    <NameAvatar name={seat.name}/>
    <div class="guest"><Name name={seat.name} is_mine={seat.is_mine}/></div>
    if seat.is_bot { <span class="badge">"Computer"</span> }
    if seat.is_host {
      <span class="badge">"Host"</span>
    } else if walk.is_hosting {
      <button
        class="ghost small"
        aria-label="Remove {seat.name}"
        on.click={await Server.lobby.remove(walk.id, seat.player)}
      >
        "Remove"
      </button>
    }
  </li>
}

view HostButtons(walk: ShownWalk) {
  // allow(unchecked-edit): People are meant to keep arriving while the host watches.
  live seen = calls.Seen.of(walk.seats.map(seat => seat.player))

  <div class="row">
    <button
      class="primary"
      disabled={walk.seats.size < min_players}
      on.click={await Server.dealing.deal(walk.id, @seen)}
    >
      "Deal and set off"
    </button>
    <button
      disabled={walk.seats.size >= max_players}
      on.click={await Server.lobby.add_bot(walk.id)}
    >
      <Icon name={icons.bot}/>
      "Add a computer player"
    </button>
  </div>
}

view GuestButtons(walk: ShownWalk) {
  <div class="row">
    <span class="status primary">"Waiting for the host to deal"</span>
    <button
      class="end"
      on.click={
        await Server.lobby.leave(walk.id)
        router.push("/")
      }
    >
      "Leave"
    </button>
  </div>
}

view InvitationCard(code: Text) {
  <section class="card stack centered">
    <Pack/>
    <h2>"Invite your friends"</h2>
    <p class="muted">"Read them this code, or send them the link."</p>
    <p class="code">{code}</p>
    <button
      on.click={
        if await Clipboard.write("{window.origin}/join/{code}") {
          toasts.show("The link is copied.", kind: :success)
        } else {
          toasts.show("The link couldn't be copied, so send the code instead.", kind: :error)
        }
      }
    >
      <Icon name={icons.link}/>
      "Copy the link"
    </button>
  </section>
}
