// The organizer moves a person from one roster to another, unless that could spoil a match that has
// been played.
part proofs/transfer

import error
import json { Json }
import time { Date }
import server/db { Tx }
import server/http
import server/verbs { Verbs }
import ./access { Organizer }
import ./career { Appearance, Career, Day, Period, RosterTeam, Spell }
import ./dates { CalendarDay }
import ./eligibility { Fixture, Rules }
import ./league_rules
import ./people
import ./records { Careers, Sheet }
import ./referee { Report }
import ./rosters { SpellFields }
import ./seasons
import ./teams { Placed }

pub fn add_routes(edit router: http.Router<Text>) {
  router.change("POST /people/:id/transfers", add_transfer)
}

data NewTransfer is Json { team_id: Int, day: CalendarDay }

// `day` is the person's first on the new team's roster.
fn add_transfer(organizer: Organizer, edit tx: Tx, id: Int, new: NewTransfer) {
  people.check_exists(edit tx, id)
  season_id = seasons.id_on(edit tx, new.day)
  joining = find_team(edit tx, season_id, new.team_id)
  held = records.spells(edit tx, season_id, [id]).map(((_, spell)) => spell)
  move = moved(held, joining, new.day.day_number()) catch e { fail e.conflict() }

  // A backdated transfer reaches matches that have been played. It can change the verdicts on the
  // person's teammates too, through the borrowing limit, so whole lineups are compared.
  played = records.past_sheets(edit tx, access.matches().where("day >= {new.day}"), [id])
  by_season = played.chunks_by(sheet => sheet.season_id)
  before = by_season.map(sheets => take_snapshot(edit tx, id, sheets))
  rosters.save(organizer, edit tx, id, move.spells.map(spell => fields_of(spell)))
  for i, sheets in by_season { check_appearances_stand(edit tx, id, sheets, before[i]) }

  check_lineups_are_in(edit tx, fields_of(move.left), new.day)
}

// Fails with 400 if there's no such team.
fn find_team(edit tx: Tx, season_id: Int, id: Int) -> RosterTeam {
  placed =
    error.check_field("team_id", tx.find<Placed>(teams.placed_in(season_id), id), "isn't a team")
  tier = tx.one<Int>("select tier from {access.divisions()} where id = {placed.division_id}")
  RosterTeam { id, tier }
}

fn fields_of(spell: Spell) -> SpellFields {
  SpellFields {
    team_id: spell.team.id,
    first_day: Date.from_day_number(spell.period.first),
    last_day: spell.period.last.map(day => Date.from_day_number(day)),
  }
}

// ## Splitting the spell

type Refusal = not_rostered | already_on_team | spell_begins_that_day

fn Refusal.conflict(self) -> error.Error {
  match self {
    :not_rostered =>
      error.conflict("they have no roster to leave on that day", code: "not_rostered")
    :spell_begins_that_day => error.conflict(
      "their spell begins that day, so correct their roster instead",
      code: "not_rostered",
    )
    :already_on_team => error.conflict("they're already on that team", code: "already_on_team")
  }
}

// All of a person's spells after a transfer, and the one that they left, as it was before.
data Move { spells: List<Spell>, left: Spell }

// Moves the person to `team` on `day`. The spell that covered that day is split there, so the new
// team's part ends when the old one would have.
fn moved(spells: [Spell], team: RosterTeam, day: Day) -> Move {
  claim succeeds
    == (spells.first_where(spell => spell.period.covers(day)) is some(current)
      and current.team.id != team.id
      and current.period.first < day)

  // A refusal's reason is true of the person's roster on that day.
  claim if are_apart(spells) {
    (fails Refusal.already_on_team) == is_on(spells, team.id, day)
  }

  claim (fails Refusal.not_rostered) == every spell in spells { not spell.period.covers(day) }
  claim if fails Refusal.spell_begins_that_day {
    any spell in spells { spell.period.first == day and spell.team.id != team.id }
  }

  claim if succeeds {
    any spell in result.spells { spell.team == team and spell.period.first == day }
  }

  claim if succeeds { spells.has(result.left) and result.left.period.covers(day) }

  // The other spells are kept as they were, and just one is added.
  claim if succeeds {
    result.spells.size == spells.size + 1 and every i, spell in spells {
      if not spell.period.covers(day) { result.spells[i] == spell }
    }
  }

  claim if succeeds and are_apart(spells) { are_apart(result.spells) }

  // The person is on the new team for the rest of the spell that they left. No other day changes.
  claim if succeeds and are_apart(spells) {
    every id: Int {
      every on: Day {
        is_on(result.spells, id, on)
          == if on >= day and is_same_spell(spells, day, on) {
            id == team.id
          } else {
            is_on(spells, id, on)
          }
      }
    }
  }

  current = spells.first_where(spell => spell.period.covers(day)) else fail Refusal.not_rostered
  if current.team.id == team.id { fail Refusal.already_on_team }
  if not is_split(current, day) { fail Refusal.spell_begins_that_day }

  var after = spells.map(spell => ended_before(spell, day))
  after.push(Spell { team, period: Period { first: day, last: current.period.last } })
  Move { spells: after, left: current }
}

// A spell that begins on the day itself has no earlier part to keep.
fn is_split(spell: Spell, day: Day) -> Bool {
  spell.period.first < day and spell.period.covers(day)
}

fn ended_before(spell: Spell, day: Day) -> Spell {
  if not is_split(spell, day) { return spell }
  Spell { team: spell.team, period: Period { first: spell.period.first, last: day - 1 } }
}

// ## The matches that have been played

// How some of one season's matches stand, to be compared before and after the transfer: the reports
// on them, and the person's career in that season, counting every lineup.
data Snapshot { career: Frozen<Career>, reports: List<Report> }

fn take_snapshot(edit tx: Tx, person_id: Int, sheets: [Sheet]) -> Snapshot {
  season_id = sheets[0].season_id
  careers = records.careers(edit tx, season_id, [person_id], :every_lineup)
  Snapshot {
    career: careers.get(person_id) else panic("the career was asked for"),
    // allow(slow-guard): one pass over the sheets is little beside judging them
    reports: referee.reports(edit tx, season_id, sheets),
  }
}

// Judges one season's matches again, now that the person's transfer has been saved. Fails with 409
// if an appearance that was legal isn't, or might not be once the late scores are in.
fn check_appearances_stand(edit tx: Tx, person_id: Int, sheets: [Sheet], before: Snapshot) {
  rules = league_rules.load(edit tx, sheets[0].season_id)
  after = take_snapshot(edit tx, person_id, sheets)
  for i, report in after.reports {
    (tier, day) = (sheets[i].tier, report.day.day_number())
    could_be_tied = before.reports[i].eligible_ids().has(person_id)
      and could_bring_tie(before.career, after.career, tier, day, rules)
    if could_be_tied or report.bars_anyone_eligible_in(before.reports[i]) {
      fail error.conflict(
        "that would make an appearance in match {report.id} illegal, so date it after that match",
        code: "earlier_appearance",
      )
    }
  }
}

// Whether the transfer turns a match into one that's played up, where that could help to tie the
// person above `tier` by `day`. Both careers count every lineup, since any may yet get its score.
fn could_bring_tie(before: Career, after: Career, tier: Int, day: Day, rules: Rules) -> Bool {
  ties = after.ties_above(tier, day, rules.play_ups_to_tie)
  after.appearances.any(past => {
    ties.has(past.tier)
      and past.day < day
      and after.was_playing_up(past)
      and not before.was_playing_up(past)
  })
}

// Until the old team's lineup is in, nothing shows whether the person played in a match that's in
// the rest of the spell that they left.
fn check_lineups_are_in(edit tx: Tx, left: SpellFields, since: Date) {
  awaited = tx.one<Int>("""
    select id from {access.matches()}
    where {left.team_id} in (home_id, away_id) and home_sets is null
      and day between {since} and least({left.last_day}::date, {dates.today()})
      and not exists (
        select 1 from {access.lineups()}
        where lineup.match_id = league_match.id and lineup.team_id = {left.team_id})
    order by day, id limit 1
    """)

  if awaited is some(id) {
    fail error.conflict(
      "their team's lineup for match {id} is missing, so record that first",
      code: "lineup_missing",
    )
  }
}

// ## What the claims say of spells

// No two of them share a day.
spec fn are_apart(spells: [Spell]) -> Bool {
  every i in 0..spells.size {
    every j in 0..i {
      is_before(spells[i].period, spells[j].period) or is_before(spells[j].period, spells[i].period)
    }
  }
}

spec fn is_before(a: Period, b: Period) -> Bool { a.last is some(last) and last < b.first }

spec fn is_on(spells: [Spell], team_id: Int, day: Day) -> Bool {
  any spell in spells { spell.team.id == team_id and spell.period.covers(day) }
}

spec fn is_same_spell(spells: [Spell], a: Day, b: Day) -> Bool {
  any spell in spells { spell.period.covers(a) and spell.period.covers(b) }
}
