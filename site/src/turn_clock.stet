// How long the turn has left, and what the others can do once that has run out.
import icons { Icon }
import ../../src/squirrel
import ../../src/walks { ShownWalk }
import ./wording { rounded_up }

pub view TurnClock(walk: ShownWalk) {
  // Bots never call a squirrel, so someone who is alone with them has all the time they like.
  if walk.seats.count(seat => not seat.is_bot) < 2 { return }

  <div class="clock" class.overdue={walk.seconds_left == 0}>
    <Icon name={icons.timer}/>
    if walk.seconds_left > 0 {
      <p>"This turn has under {rounded_up(walk.seconds_left)} left."</p>
    } else if walk.seats.any(seat => seat.is_next and seat.is_mine) {
      <p>"Your time is up. Cross before someone calls a squirrel!"</p>
    } else {
      <p>"Their time is up. Wait, or have the dogs cross at random."</p>
      <button on.click={await Server.squirrel.call(walk.id, walk.crossings.size)}>
        <Icon name={icons.squirrel}/>
        "Squirrel!"
      </button>
    }
  </div>
}
