// The limits on how many walks someone may be on, and may host in a day.
import calls
import server/backend { User }
import ../share/setup { max_daily_walks, max_open_walks }
import ./state { State }

pub fn check_may_join(db: State, user: User) {
  if db.walks.count_by(it => it.open, user.id) >= max_open_walks {
    fail calls.invalid(
      "You're on {max_open_walks} walks already. Finish, leave or call off one first."
    )
  }
}

pub fn check_may_host(db: State, user: User, now: Moment) {
  claim if succeeds { db.finished_in_a_day(user.id, now) < max_daily_walks }

  check_may_join(db, user)
  if db.finished_in_a_day(user.id, now) >= max_daily_walks {
    fail calls.invalid(
      "You've finished {max_daily_walks} walks in a day. The dogs need a rest before you host another."
    )
  }
}
