// The lunch league's HTTP service. Any number of copies can share the database. NOTES.md lists the
// rules that must always hold, and README.md says what checks each one.

import cores
import keys
import settings
import system
import server/config
import server/db { Db, Tx }
import server/http
import ./access { Role }
import ./database
import ./divisions
import ./borrowing
import ./standings
import ./matches
import ./lineups
import ./scores
import ./walkovers
import ./league_rules
import ./schedule
import ./seasons
import ./rosters
import ./transfer
import ./people
import ./teams

// A route is the organizer's alone unless it's listed here, and only the health check is public.
claim before http.Router.adds(_, route, _) {
  match route.text {
    "GET /healthz" => not route.writes
    "GET /divisions" | "GET /divisions/:id/standings" | "GET /teams" | "GET /teams/:id/roster"
      | "GET /people" | "GET /people/:id/rosters" | "GET /rules" | "GET /matches"
      | "GET /matches/:id" | "GET /seasons" => route.entry is :credential and not route.writes
    "GET /teams/:id/borrowable" => route.entry is :maybe_staff and not route.writes
    "PUT /matches/:id/lineups/:team_id" | "PUT /matches/:id/score"
      | "PUT /matches/:id/walkover/:team_id" => route.entry is :maybe_staff
    else => route.entry is :staff
  }
}

fn add_routes(edit router: http.Router<Text>) {
  divisions.add_routes(edit router)
  seasons.add_routes(edit router)
  teams.add_routes(edit router)
  people.add_routes(edit router)
  rosters.add_routes(edit router)
  transfer.add_routes(edit router)
  schedule.add_routes(edit router)
  league_rules.add_routes(edit router)
  matches.add_routes(edit router)
  lineups.add_routes(edit router)
  scores.add_routes(edit router)
  walkovers.add_routes(edit router)
  standings.add_routes(edit router)
  borrowing.add_routes(edit router)
  router.health("/healthz", database.is_answering)
}

// HOSTS lists the names that the server answers to, and DATABASE_URL names the database.
fn main() {
  system.private_file_modes()  // so that this machine's other users can't read what it saves
  host = settings.host("HOST") else "127.0.0.1"
  port = settings.port("PORT") else 8080
  organizer_token =
    Keys.get("ORGANIZER_TOKEN") else fail config.invalid("ORGANIZER_TOKEN", "it isn't set")
  if not keys.has_min_size(organizer_token, 16) {
    fail config.invalid("ORGANIZER_TOKEN", "it's under 16 bytes, so it could be guessed")
  }

  http_config = http.Config { max_body: 65_536, staff_role: Int(Role.organizer) }

  // Check the settings first, since a migration can't be undone.
  http_config.validate(host)

  // Transactions behave as if they ran one at a time, across all copies of the server. So what a
  // handler has checked is still true when it commits.
  var opened = db.open_from_settings(db.all_serializable())
  opened.migrate<database.Migrations>()

  // Up to four cores serve requests. They share what's created above, and the database's
  // connections. Each has its own copy of anything that's created inside this call.
  cores.each(config.core_count(port), _ => {
    with Db = opened {
      http.serve(
        host,
        port,
        http_config,
        request => access.sign_in(request, organizer_token),
        http.json_errors,
        add_routes,
      )
    }
  })
}
