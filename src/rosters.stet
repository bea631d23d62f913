// The organizer records whose roster each person was on, and when.
import error
import json { Json }
import sql { Row }
import time { Date }
import server/db { Tx }
import server/http { SignedIn }
import server/verbs { Verbs }
import ./access { Organizer, Person, RosterRow, TeamRow }
import ./dates { CalendarDay }
import ./people

pub fn add_routes(edit router: http.Router<Text>) {
  router.query("GET /teams/:id/roster", show_roster)
  router.query("GET /people/:id/rosters", show_history)
  router.change("PUT /people/:id/rosters", set_history)
}

data OnDay is http.Query { on: CalendarDay? = none }
data Roster is Json { on: Date, players: List<Person> }

fn show_roster(_: SignedIn<Text>, edit tx: Tx, id: Int, wanted: OnDay) -> Roster {
  _ = error.found(tx.find<TeamRow>(access.teams(), id))
  on = wanted.on else dates.today()
  players = tx.all<Person>("""
    select id, name from {access.people()} where id in (
      select person_id from {access.rosters()}
      where team_id = {id} and first_day <= {on} and (last_day is null or last_day >= {on}))
    order by name, id
    """)

  Roster { on, players }
}

pub data SpellFields is Json, Row { team_id: Int, first_day: CalendarDay, last_day: CalendarDay? }
  where dates.in_order(first_day, last_day), "can't end before it begins"

data RosterHistory is Json { spells: List<SpellFields> }

fn show_history(_: SignedIn<Text>, edit tx: Tx, id: Int) -> RosterHistory {
  people.check_exists(edit tx, id)
  RosterHistory {
    spells: tx.all<SpellFields>("""
      select team_id, first_day, last_day from {access.rosters()}
      where person_id = {id} order by first_day
      """),
  }
}

// This replaces the person's whole history, so it can change the verdicts on past matches.
fn set_history(organizer: Organizer, edit tx: Tx, id: Int, new: RosterHistory) {
  people.check_exists(edit tx, id)
  team_ids = Set.of(new.spells.map(spell => spell.team_id)).keys()
  known = tx.all<Int>("select id from {access.teams()} where id = any({team_ids})")
  error.check(known.size == team_ids.size, "a spell's team_id isn't a team", code: "unknown_team")
  save(organizer, edit tx, id, new.spells)
}

// Replaces all of the person's spells. Fails with 409 if two of them share a day.
pub fn save(organizer: Organizer, edit tx: Tx, person_id: Int, spells: [SpellFields]) {
  rosters = access.rosters_for(organizer)
  tx.execute("delete from {rosters} where person_id = {person_id}")
  rows = spells.map(spell => RosterRow {
    person_id,
    team_id: spell.team_id,
    first_day: spell.first_day,
    last_day: spell.last_day,
  })

  added = tx.insert_all(rosters, rows, on_conflict: "do nothing")
  if added < rows.size {
    fail error.conflict("a person can be on only one roster a day", code: "spells_overlap")
  }
}
