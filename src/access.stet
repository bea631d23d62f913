// Who is calling, and which rows they may reach. A statement takes each table from one of these
// functions, so a handler can't write to one without the right caller.

import json { Json }
import keys
import sql { Row }
import server/auth
import server/http { Staff }
import server/row_ids { Id }
import server/tables

// ## Callers

// In order of rank, since the library knows a role by its number.
pub type Role = captain | organizer

pub type Organizer = Staff<Text>

pub fn sign_in(request: http.SignInRequest, organizer_token: keys.Key) -> auth.SignIn<Text> {
  proof = auth.verify_key("ORGANIZER_TOKEN", request.bearer(), organizer_token) catch e {
    return auth.key_unavailable(e)
  }

  auth.by_proof_lookup(proof, _ => :found("organizer", Int(Role.organizer)))
}

// ## Tables

pub type Name = Text
  where 1 <= it.char_count() <= 100 and not it.is_blank(),
    "must have 1 to 100 characters, and not be blank"

pub type Divisions {}
pub data Division is Json, Row { id: Id<Divisions>, name: Text, tier: Int }

Divisions is tables.Unowned {
  name = "division"
  Public = Division
}

pub Divisions is row_ids.Table {
  Key = Int
  fn column() -> row_ids.Column { Divisions.whole().ids_in("id") }
}

pub fn divisions() -> sql.Rows<Division> { Divisions.readable() }

pub fn divisions_for(organizer: Organizer) -> sql.Writable<Divisions, sql.Everyone> {
  Divisions.whole().for_staff(organizer)
}
