// How long the turn has left, and what the others can do once that has run out.
import icons { Icon }
import widgets/relative_time { RelativeTime }
import ../../src/squirrel
import ../../src/walks { ShownWalk }

pub view TurnClock(walk: ShownWalk) {
  // Bots never call a squirrel, so someone who is alone with them has all the time they like.
  if walk.seats.count(seat => not seat.is_bot) < 2 { return }

  next = walk.seats.first_where(seat => seat.is_next) else return

  if not walk.is_overdue {
    <p class="clock muted">"This turn's time is up " <RelativeTime at={walk.due_at}/> "."</p>
  } else if next.is_mine {
    <p class="clock alert warning">"Your time is up. Cross before someone calls a squirrel!"</p>
  } else {
    <div class="clock card row">
      <p style.flex="1">"{next.name}'s time is up. Wait, or have the dogs cross at random."</p>
      <button on.click={await Server.squirrel.call(walk.id, walk.crossings.size)}>
        <Icon name={icons.squirrel}/>
        "Squirrel!"
      </button>
    </div>
  }
}
