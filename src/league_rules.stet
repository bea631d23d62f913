// The league's numbers: the transfer wait, the borrowing limit and the play-up limit.
import server/db { Tx }
import server/http { SignedIn }
import server/row
import server/verbs { Verbs }
import ./access { Organizer }
import ./eligibility { Rules }

pub fn add_routes(edit router: http.Router<Text>) {
  router.query("GET /rules", show_rules)
  router.change("PUT /rules", set_rules)
}

pub fn load(edit tx: Tx) -> Rules {
  row.required(tx.one<Rules>("select * from {access.rules()}"))
}

fn show_rules(_: SignedIn<Text>, edit tx: Tx) -> Rules { load(edit tx) }

fn set_rules(organizer: Organizer, edit tx: Tx, new: Rules) -> Rules {
  tx.must_change("""
    update {access.rules_for(organizer)} set
      transfer_wait_days = {new.transfer_wait_days},
      max_borrowed = {new.max_borrowed},
      play_ups_to_tie = {new.play_ups_to_tie}
    """)
  new
}
