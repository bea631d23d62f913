// Finds a match, and shows anyone in the league how it's judged.
import error
import server/db { Tx }
import server/http { SignedIn }
import server/verbs { Verbs }
import ./records { Sheet }
import ./referee { Report }

pub fn add_routes(edit router: http.Router<Text>) { router.query("GET /matches/:id", show_match) }

// Fails with 404 if there's no such match.
pub fn find(edit tx: Tx, id: Int) -> Sheet { error.found(records.sheet(edit tx, id)) }

// It also fails with 404 if the team isn't one of the match's two.
pub fn find_with_team(edit tx: Tx, id: Int, team_id: Int) -> Sheet {
  sheet = find(edit tx, id)
  if team_id != sheet.scheduled.home_id and team_id != sheet.scheduled.away_id {
    fail error.not_found("that team isn't in this match")
  }

  sheet
}

pub fn report(edit tx: Tx, id: Int) -> Report {
  sheet = find(edit tx, id)
  referee.reports(edit tx, sheet.season_id, [sheet])[0]
}

fn show_match(_: SignedIn<Text>, edit tx: Tx, id: Int) -> Report { report(edit tx, id) }
