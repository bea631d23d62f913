// A season's numbers: the transfer wait, the borrowing limit and the play-up limit.
import error
import server/db { Tx }
import server/http { SignedIn }
import server/row
import server/verbs { Verbs }
import ./access { Organizer }
import ./eligibility { Rules }
import ./records
import ./season_query

pub fn add_routes(edit router: http.Router<Text>) {
  router.query("GET /rules", show_rules)
  router.change("PUT /rules", set_rules)
}

pub fn load(edit tx: Tx, season_id: Int) -> Rules {
  row.required(tx.one<Rules>("select * from {access.rules()} where season_id = {season_id}"))
}

fn show_rules(
  _: SignedIn<Text>,
  edit tx: Tx,
  request: http.Request,
  season: season_query.Unchecked,
) -> Rules {
  season_id = season.check_query(request).find_or_current(edit tx)
  load(edit tx, season_id)
}

// A match is always judged by its season's current numbers, so they mustn't change once one of its
// matches is completed.
fn set_rules(
  organizer: Organizer,
  edit tx: Tx,
  request: http.Request,
  season: season_query.Unchecked,
  new: Rules,
) -> Rules {
  season_id = season.check_query(request).find_or_current(edit tx)
  completed = access.matches_in(season_id).where("home_sets is not null")
  if records.has_any(edit tx, completed) and new != load(edit tx, season_id) {
    fail error.conflict("the rules are fixed once a match has a score", code: "league_started")
  }

  tx.must_change("""
    update {access.rules_for(organizer)} set
      transfer_wait_days = {new.transfer_wait_days},
      max_borrowed = {new.max_borrowed},
      play_ups_to_tie = {new.play_ups_to_tie}
    where season_id = {season_id}
    """)
  new
}
