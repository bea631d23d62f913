// The league's numbers: the transfer wait, the borrowing limit and the play-up limit.
import error
import server/db { Tx }
import server/http { SignedIn }
import server/row
import server/verbs { Verbs }
import ./access { Organizer }
import ./eligibility { Rules }

pub fn add_routes(edit router: http.Router<Text>) {
  router.query("GET /rules", show_rules)
  router.change("PUT /rules", set_rules)
}

pub fn load(edit tx: Tx) -> Rules {
  row.required(tx.one<Rules>("select * from {access.rules()}"))
}

fn show_rules(_: SignedIn<Text>, edit tx: Tx) -> Rules { load(edit tx) }

// A match is always judged by the current numbers, so they mustn't change once one is completed.
fn set_rules(organizer: Organizer, edit tx: Tx, new: Rules) -> Rules {
  completed = tx.one<Int>("select id from {access.matches()} where home_sets is not null limit 1")
  if completed is not none and new != load(edit tx) {
    fail error.conflict("the rules are fixed once a match has a score", code: "league_started")
  }

  tx.must_change("""
    update {access.rules_for(organizer)} set
      transfer_wait_days = {new.transfer_wait_days},
      max_borrowed = {new.max_borrowed},
      play_ups_to_tie = {new.play_ups_to_tie}
    """)
  new
}
