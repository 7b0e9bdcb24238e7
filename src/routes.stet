// The server's routes.
import server/backend
import server/http
import server/jobs
import ./account
import ./account_mail
import ./breaks
import ./dealing
import ./home
import ./lobby
import ./rematch
import ./reset
import ./squirrel
import ./state { database }
import ./turns
import ./walks

pub fn config() -> http.Config {
  http.Config {
    logged_params: ["id"],  // The log shows each mutation's id, so it mustn't be a secret.
  }
}

// A file's add_routes serves its queries and mutations.
pub fn add(edit router: backend.Router) {
  account.add_routes(edit router)
  breaks.add_routes(edit router)
  dealing.add_routes(edit router)
  home.add_routes(edit router)
  lobby.add_routes(edit router)
  rematch.add_routes(edit router)
  reset.add_routes(edit router)
  squirrel.add_routes(edit router)
  turns.add_routes(edit router)
  walks.add_routes(edit router)
  backend.add_sign_out(edit router, database)
  router.background(() => {
    jobs.when_due(database, db => db.walks.times(it => it.bot_turn), turns.cross_for_bot)
  })

  router.background(() => account_mail.send_codes(database))
  router.background(() => account_mail.send_links(database))
}

// Says who sent each request.
pub fn identify(request: backend.Credentials) -> backend.Identity {
  backend.identify(request, database.members())
}
