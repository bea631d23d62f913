// The organizer sets up the divisions. Tier 1 is the strongest.
import error
import json { Json }
import server/db { Page, Tx }
import server/http { Created, SignedIn }
import server/owned
import server/row
import server/verbs { Verbs }
import ./access { Division, Name, Organizer }

pub fn add_routes(edit router: http.Router<Text>) {
  router.read("GET /divisions", list_divisions)
  router.change("POST /divisions", add_division)
  router.change("PUT /divisions/:id", correct_division)
}

fn list_divisions(_: SignedIn<Text>, paging: owned.Wanted<100>) -> Page<Division> {
  db.page<Division>(access.divisions(), "tier", paging.page())
}

type Tier = Int where it >= 1
data DivisionFields is Json { name: Name, tier: Tier }

fn add_division(organizer: Organizer, edit tx: Tx, new: DivisionFields) -> Created<Division> {
  Created(row.required(tx.execute_one<Division>("""
    insert into {access.divisions_for(organizer)} (name, tier) values ({new.name}, {new.tier})
    returning *
    """)))
}

fn correct_division(organizer: Organizer, edit tx: Tx, id: Int, new: DivisionFields) -> Division {
  error.found(tx.execute_one<Division>("""
    update {access.divisions_for(organizer)} set name = {new.name}, tier = {new.tier}
    where id = {id} returning *
    """))
}
