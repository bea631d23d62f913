// The organizer enters teams, and gives each one's captain a token.
import error
import json { Json }
import server/auth
import server/db { Page, Tx }
import server/http { Created, SignedIn }
import server/owned
import server/row
import server/verbs { Verbs }
import ./access { Division, Name, Organizer, Team }

pub fn add_routes(edit router: http.Router<Text>) {
  router.read("GET /teams", list_teams)
  router.change("POST /teams", add_team)
  router.change("PUT /teams/:id", correct_team)

  // A token is never stored, so a retry can't be sent the same one. It gets a new one.
  router.change("POST /teams/:id/token", replace_token, key: :ignored)
}

fn list_teams(_: SignedIn<Text>, paging: owned.Wanted<100>) -> Page<Team> {
  db.page<Team>(access.teams(), "id", paging.page())
}

data TeamFields is Json { name: Name, division_id: Int }

fn check_division(edit tx: Tx, id: Int) {
  _ = error.check_field(
    "division_id",
    tx.find<Division>(access.divisions(), id),
    "isn't a division",
  )
}

fn add_team(organizer: Organizer, edit tx: Tx, new: TeamFields) -> Created<Team> {
  check_division(edit tx, new.division_id)
  Created(row.required(tx.execute_one<Team>("""
    insert into {access.teams_for(organizer)} (name, division_id)
    values ({new.name}, {new.division_id}) returning id, name, division_id
    """)))
}

fn correct_team(organizer: Organizer, edit tx: Tx, id: Int, new: TeamFields) -> Team {
  check_division(edit tx, new.division_id)
  error.found(tx.execute_one<Team>("""
    update {access.teams_for(organizer)} set name = {new.name}, division_id = {new.division_id}
    where id = {id} returning id, name, division_id
    """))
}

// The team's last token stops working, which is how a captain is replaced.
fn replace_token(organizer: Organizer, edit tx: Tx, id: Int) -> http.Response {
  token = auth.new_token()
  tx.must_change(
    "update {access.teams_for(organizer)} set token_hash = {token.hash} where id = {id}"
  )
  http.json_with_token(201, "token", token)
}
