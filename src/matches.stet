// Captains submit their lineups, and anyone in the league can see how a match is judged.
import error
import json { Json }
import sql { Row }
import server/db { Tx }
import server/http { SignedIn }
import server/verbs { Verbs }
import ./access { Member }
import ./records
import ./referee { Report }

pub fn add_routes(edit router: http.Router<Text>) {
  router.query("GET /matches/:id", show_match)
  router.change("PUT /matches/:id/lineups/:team_id", set_lineup)
}

fn report(edit tx: Tx, id: Int) -> Report {
  sheet = error.found(records.sheet(edit tx, id))
  referee.reports(edit tx, [sheet])[0]
}

fn show_match(_: SignedIn<Text>, edit tx: Tx, id: Int) -> Report { report(edit tx, id) }

type PlayerIds = List<Int>
  where it.size <= 30 and Set.of(it).size == it.size,
    "must list at most 30 people, each of them once"

data NewLineup is Json { players: PlayerIds }
data AppearanceRow is Row { match_id: Int, team_id: Int, person_id: Int }

// A lineup with an ineligible player is still saved, since it's the record of who played.
fn set_lineup(member: Member, edit tx: Tx, id: Int, team_id: Int, new: NewLineup) -> Report {
  team = access.act_for(member, team_id)
  scheduled = error.found(records.sheet(edit tx, id)).scheduled
  if team_id != scheduled.home_id and team_id != scheduled.away_id {
    fail error.not_found("that team isn't in this match")
  }

  known = tx.all<Int>("select id from {access.people()} where id = any({new.players})")
  error.check(
    known.size == new.players.size,
    "a player isn't a known person",
    code: "unknown_person",
  )

  tx.execute("delete from {team.lineups()} where match_id = {id}")
  tx.execute("insert into {team.lineups()} (match_id, team_id) values ({id}, {team_id})")
  rows = new.players.map(person_id => AppearanceRow { match_id: id, team_id, person_id })
  if tx.insert_all(team.appearances(), rows, on_conflict: "do nothing") < rows.size {
    fail error.conflict("a player is already in the opponent's lineup", code: "in_both_lineups")
  }

  report(edit tx, id)
}
