// The organizer records whose roster each person was on, and when.
import error
import json { Json }
import sql { Row }
import time { Date }
import server/db { Tx }
import server/http { SignedIn }
import server/verbs { Verbs }
import ./access { Organizer, Person, RosterRow, TeamRow }
import ./dates { CalendarDay }
import ./people
import ./career { Career, RosterTeam, Spell }
import ./league_rules
import ./records { Sheet }
import ./referee { Report }
import ./seasons
import ./teams { Placed }
import ./transfer

pub fn add_routes(edit router: http.Router<Text>) {
  router.query("GET /teams/:id/roster", show_roster)
  router.query("GET /people/:id/rosters", show_history)
  router.change("PUT /people/:id/rosters", set_history)
  router.change("POST /people/:id/transfers", add_transfer)
}

data OnDay is http.Query { on: CalendarDay? = none }
data Roster is Json { on: Date, players: List<Person> }

fn show_roster(_: SignedIn<Text>, edit tx: Tx, id: Int, wanted: OnDay) -> Roster {
  _ = error.found(tx.find<TeamRow>(access.teams(), id))
  on = wanted.on else dates.today()
  players = tx.all<Person>("""
    select id, name from {access.people()} where id in (
      select person_id from {access.rosters()}
      where team_id = {id} and first_day <= {on} and (last_day is null or last_day >= {on}))
    order by name, id
    """)

  Roster { on, players }
}

data SpellFields is Json, Row { team_id: Int, first_day: CalendarDay, last_day: CalendarDay? }
  where dates.in_order(first_day, last_day), "can't end before it begins"

data RosterHistory is Json { spells: List<SpellFields> }

fn show_history(_: SignedIn<Text>, edit tx: Tx, id: Int) -> RosterHistory {
  people.check_exists(edit tx, id)
  RosterHistory {
    spells: tx.all<SpellFields>("""
      select team_id, first_day, last_day from {access.rosters()}
      where person_id = {id} order by first_day
      """),
  }
}

// This replaces the person's whole history, so it can change the verdicts on past matches.
fn set_history(organizer: Organizer, edit tx: Tx, id: Int, new: RosterHistory) {
  people.check_exists(edit tx, id)
  team_ids = Set.of(new.spells.map(spell => spell.team_id)).keys()
  known = tx.all<Int>("select id from {access.teams()} where id = any({team_ids})")
  error.check(known.size == team_ids.size, "a spell's team_id isn't a team", code: "unknown_team")
  save(organizer, edit tx, id, new.spells)
}

data NewTransfer is Json { team_id: Int, day: CalendarDay }

// `day` is the person's first on the new team's roster.
fn add_transfer(organizer: Organizer, edit tx: Tx, id: Int, new: NewTransfer) {
  people.check_exists(edit tx, id)
  season_id = seasons.id_on(edit tx, new.day)
  team = error.check_field(
    "team_id",
    tx.find<Placed>(teams.placed_in(season_id), new.team_id),
    "isn't a team",
  )
  tier = tx.one<Int>("select tier from {access.divisions()} where id = {team.division_id}")
  held = records.spells(edit tx, season_id, [id]).map(((_, spell)) => spell)
  joining = RosterTeam { id: new.team_id, tier }
  spells = transfer.moved(held, joining, new.day.day_number()) catch e {
    fail match e {
      :not_rostered =>
        error.conflict("they have no roster to leave on that day", code: "not_rostered")
      :spell_begins_that_day => error.conflict(
        "their spell begins that day, so correct their roster instead",
        code: "not_rostered",
      )
      :already_on_team => error.conflict("they're already on that team", code: "already_on_team")
    }
  }

  // A backdated transfer reaches matches that have been played. It can change the verdicts on the
  // person's teammates too, through the borrowing limit, so whole lineups are compared.
  played = records.past_sheets(edit tx, access.matches().where("day >= {new.day}"), [id])
  by_season = played.chunks_by(sheet => sheet.season_id)
  before = by_season.map(sheets => judge(edit tx, id, sheets))
  save(organizer, edit tx, id, spells.map(spell => fields_of(spell)))
  for i, sheets in by_season { check_spoils_none(edit tx, id, sheets, before[i]) }

  left = held.first_where(spell => spell.period.covers(new.day.day_number()))
    else panic("a transfer leaves a spell")
  check_lineups_are_in(edit tx, fields_of(left), new.day)
}

// Until the old team's lineup is in, nothing shows whether the person played in a match that's in
// the rest of the spell that they left.
fn check_lineups_are_in(edit tx: Tx, left: SpellFields, since: Date) {
  awaited = tx.one<Int>("""
    select id from {access.matches()}
    where {left.team_id} in (home_id, away_id) and home_sets is null
      and day between {since} and least({left.last_day}::date, {dates.today()})
      and not exists (
        select 1 from {access.lineups()}
        where lineup.match_id = league_match.id and lineup.team_id = {left.team_id})
    order by day, id limit 1
    """)

  if awaited is some(id) {
    fail error.conflict(
      "their team's lineup for match {id} is missing, so record that first",
      code: "lineup_missing",
    )
  }
}

// A person's career in one season, counting every lineup, and the reports on some of its matches.
data Judged { career: Frozen<Career>, reports: List<Report> }

fn judge(edit tx: Tx, person_id: Int, sheets: [Sheet]) -> Judged {
  season_id = sheets[0].season_id
  careers = records.careers(edit tx, season_id, [person_id], :every_lineup)
  Judged {
    career: careers.get(person_id) else panic("the career was asked for"),
    // allow(slow-guard): one pass over the sheets is little beside judging them
    reports: referee.reports(edit tx, season_id, sheets),
  }
}

// Judges one season's matches again, now that the person's transfer has been saved.
fn check_spoils_none(edit tx: Tx, person_id: Int, sheets: [Sheet], before: Judged) {
  rules = league_rules.load(edit tx, sheets[0].season_id)
  after = judge(edit tx, person_id, sheets)
  for i, report in after.reports {
    (tier, day) = (sheets[i].tier, report.day.day_number())
    could_be_tied = before.reports[i].eligible_ids().has(person_id)
      and transfer.could_bring_tie(before.career, after.career, tier, day, rules)
    if could_be_tied or report.bars_anyone_eligible_in(before.reports[i]) {
      fail error.conflict(
        "that would make an appearance in match {report.id} illegal, so date it after that match",
        code: "earlier_appearance",
      )
    }
  }
}

fn fields_of(spell: Spell) -> SpellFields {
  SpellFields {
    team_id: spell.team.id,
    first_day: Date.from_day_number(spell.period.first),
    last_day: spell.period.last.map(day => Date.from_day_number(day)),
  }
}

fn save(organizer: Organizer, edit tx: Tx, person_id: Int, spells: [SpellFields]) {
  rosters = access.rosters_for(organizer)
  tx.execute("delete from {rosters} where person_id = {person_id}")
  rows = spells.map(spell => RosterRow {
    person_id,
    team_id: spell.team_id,
    first_day: spell.first_day,
    last_day: spell.last_day,
  })

  added = tx.insert_all(rosters, rows, on_conflict: "do nothing")
  if added < rows.size {
    fail error.conflict("a person can be on only one roster a day", code: "spells_overlap")
  }
}
