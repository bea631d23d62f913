// Captains submit their lineups and scores, or claim a walkover. Anyone in the league can see how a
// match is judged.
import error
import json { Json }
import sql { Row }
import time { Date }
import server/db { Tx }
import server/http { SignedIn }
import server/verbs { Verbs }
import ./access { Match, Member, Organizer }
import ./career { Spell }
import ./dates
import ./eligibility { Fixture }
import ./late_score
import ./records { Sheet }
import ./referee { Report }
import ./results { Sets, max_sets }

pub fn add_routes(edit router: http.Router<Text>) {
  router.query("GET /matches/:id", show_match)
  router.change("PUT /matches/:id/lineups/:team_id", set_lineup)
  router.change("DELETE /matches/:id/score", remove_score)

  // A late score can have years of matches to judge, so it gets as much time as the standings.
  router.with(http.Options { cpu: 2s }, group => {
    group.change("PUT /matches/:id/score", set_score)
    group.change("PUT /matches/:id/walkover/:team_id", claim_walkover)
  })
}

fn report(edit tx: Tx, id: Int) -> Report {
  sheet = error.found(records.sheet(edit tx, id))
  referee.reports(edit tx, sheet.season_id, [sheet])[0]
}

fn show_match(_: SignedIn<Text>, edit tx: Tx, id: Int) -> Report { report(edit tx, id) }

type PlayerIds = List<Int>
  where it.size <= 30 and Set.of(it).size == it.size,
    "must list at most 30 people, each of them once"

data NewLineup is Json { players: PlayerIds }
data AppearanceRow is Row { match_id: Int, team_id: Int, person_id: Int }

// A lineup with an ineligible player is still saved, since it's the record of who played. But only
// the organizer may name one of the opponent's.
fn set_lineup(member: Member, edit tx: Tx, id: Int, team_id: Int, new: NewLineup) -> Report {
  claim before db.Db.write {
    access.act_for(member, team_id) returned _ and access.check_may_change returned _
  }

  // A captain saves only for their own team, and only if this match was read and had no score.
  claim before db.Db.write {
    member.staff is not none
      or (access.is_captain(member, team_id) and any records.sheet(_, wanted) returned found {
        wanted == id and found is some(sheet) and sheet.scheduled.home_sets is none
      })
  }

  // A captain saves nobody who, by the records that were read, is the opponent's on match day.
  claim before db.Db.write {
    member.staff is not none or any records.sheet(_, wanted) returned found {
      any records.spells(_, _, people) returned all_held {
        wanted == id
          and people == new.players
          and found is some(read_sheet)
          and every (_, spell) in all_held {
            not is_with_opponent(spell, read_sheet.scheduled, team_id)
          }
      }
    }
  }

  // Once match day is over, a captain leaves out only those who are eligible in the lineup that was
  // read first.
  claim if succeeds and member.staff is none {
    records.sheet.calls[0].result is some(some(read_sheet))
      and every named in read_sheet.named_by(team_id) {
        new.players.has(named)
          or (any dates.today() returned today { today <= read_sheet.scheduled.day })
          or any referee.reports(_, _, judged) returned reports {
            judged == [read_sheet] and referee.is_eligible_in(reports[0], named)
          }
      }
  }

  team = access.act_for(member, team_id)
  sheet = error.found(records.sheet(edit tx, id))
  scheduled = sheet.scheduled
  check_is_in(scheduled, team_id)
  access.check_may_change(member, scheduled)
  known = tx.all<Int>("select id from {access.people()} where id = any({new.players})")
  error.check(
    known.size == new.players.size,
    "a player isn't a known person",
    code: "unknown_person",
  )

  if member.staff is none {
    check_none_is_opponents(edit tx, sheet.season_id, new.players, referee.fixture(sheet, team_id))
  }

  tx.execute("delete from {team.lineups()} where match_id = {id}")
  tx.execute("insert into {team.lineups()} (match_id, team_id) values ({id}, {team_id})")
  rows = new.players.map(person_id => AppearanceRow { match_id: id, team_id, person_id })
  if tx.insert_all(team.appearances(), rows, on_conflict: "do nothing") < rows.size {
    fail error.conflict("a player is already in the opponent's lineup", code: "in_both_lineups")
  }

  // This follows the save, so that `in_both_lineups` comes first. `sheet` still has the old lineup.
  if member.staff is none and scheduled.day < dates.today() {
    left_out = sheet.named_by(team_id).filter(person_id => not new.players.has(person_id))
    check_none_is_ringer(edit tx, sheet, left_out)
  }

  // Once the absent team has a player, a walkover counts as played, and keeps its score.
  if sheet.walkover_for is some(present) and present != team_id and not rows.is_empty() {
    tx.must_change("update {access.match_to_score(member, scheduled)} set walkover_for = null")
  }

  report(edit tx, id)
}

fn check_is_in(scheduled: Match, team_id: Int) {
  if team_id != scheduled.home_id and team_id != scheduled.away_id {
    fail error.not_found("that team isn't in this match")
  }
}

// Otherwise a captain could keep the opponent from naming its own player. This goes by the roster,
// since a verdict shows only a player's first fault.
fn check_none_is_opponents(edit tx: Tx, season_id: Int, players: [Int], fixture: Fixture) {
  for (person_id, spell) in records.spells(edit tx, season_id, players) {
    if spell.team.id == fixture.opponent_id and spell.period.covers(fixture.day) {
      fail error.conflict(
        "person {person_id} is on the opponent's roster on match day",
        code: "opponents_player",
      )
    }
  }
}

// Otherwise a captain could take a ringer off the record after the match, and keep the win.
fn check_none_is_ringer(edit tx: Tx, sheet: Sheet, left_out: [Int]) {
  if left_out.is_empty() { return }

  eligible = referee.reports(edit tx, sheet.season_id, [sheet])[0].eligible_ids()
  if left_out.first_where(person_id => not eligible.has(person_id)) is some(ringer) {
    fail error.conflict(
      "person {ringer} is ineligible and match day is over, so ask the organizer to leave them out",
      code: "needs_organizer",
    )
  }
}

spec fn is_with_opponent(spell: Spell, scheduled: Match, team_id: Int) -> Bool {
  spell.period.covers(scheduled.day.day_number())
    and spell.team.id != team_id
    and (spell.team.id == scheduled.home_id or spell.team.id == scheduled.away_id)
}

data Score is Json { home_sets: Sets, away_sets: Sets }
  where home_sets != away_sets, "can't be a draw"

fn set_score(member: Member, edit tx: Tx, id: Int, new: Score) -> Report {
  claim before db.Db.write {
    access.match_to_score returned _ and access.check_may_change returned _
  }

  // A captain saves only if this match was read, had no score, and is their own team's.
  claim before db.Db.write {
    member.staff is not none or any records.sheet(_, wanted) returned found {
      wanted == id
        and found is some(read_sheet)
        and read_sheet.scheduled.home_sets is none
        and (access.is_captain(member, read_sheet.scheduled.home_id)
          or access.is_captain(member, read_sheet.scheduled.away_id))
    }
  }

  // A captain saves only once this match's score has been found to spoil no other.
  claim before db.Db.write {
    member.staff is not none or any records.sheet(_, wanted) returned found {
      wanted == id
        and found is some(read_sheet)
        and late_score.find_spoiled(_, read_sheet) returned none
    }
  }

  sheet = error.found(records.sheet(edit tx, id))
  scheduled = sheet.scheduled
  to_score = access.match_to_score(member, scheduled)

  // Both captains may report the match, and agreeing with the first isn't a correction.
  scored = Match { ..scheduled, home_sets: new.home_sets, away_sets: new.away_sets }
  if scored == scheduled { return report(edit tx, id) }

  access.check_may_change(member, scheduled)
  if scheduled.day > dates.today() {
    fail error.conflict("match day hasn't come", code: "too_early")
  }

  if sheet.home_players is none or sheet.away_players is none {
    fail error.conflict("a score needs both teams' lineups", code: "lineup_missing")
  }

  if member.staff is none { check_spoils_none(edit tx, sheet) }

  tx.must_change("""
    update {to_score}
    set home_sets = {new.home_sets}, away_sets = {new.away_sets}, walkover_for = null
    """)
  report(edit tx, id)
}

// Fails with 409 if completing the match would make an eligible past appearance illegal.
fn check_spoils_none(edit tx: Tx, scoring: Sheet) {
  if late_score.find_spoiled(edit tx, scoring) is some(spoiled) {
    fail error.conflict(
      "that would make an appearance in match {spoiled.scheduled.id} illegal, so ask the organizer",
      code: "needs_organizer",
    )
  }
}

// Completes the match 3-0 to the team that turned up, and leaves both lineups as they are.
fn claim_walkover(member: Member, edit tx: Tx, id: Int, team_id: Int) -> Report {
  claim if succeeds {
    member.staff is not none or access.is_captain(member, team_id)
  }

  claim before db.Db.write {
    member.staff is not none or access.is_captain(member, team_id)
  }

  // Whoever asks, nothing is saved over a score, or against a team that has named a player.
  claim before db.Db.write {
    any records.sheet(_, wanted) returned found {
      wanted == id
        and found is some(read_sheet)
        and read_sheet.scheduled.home_sets is none
        and is_unopposed(read_sheet, team_id)
    }
  }

  // A captain saves only once the walkover has been found to spoil no other match.
  claim before db.Db.write {
    member.staff is not none or any records.sheet(_, wanted) returned found {
      wanted == id
        and found is some(read_sheet)
        and late_score.find_spoiled(_, read_sheet) returned none
    }
  }

  _ = access.act_for(member, team_id)
  sheet = error.found(records.sheet(edit tx, id))
  scheduled = sheet.scheduled
  check_is_in(scheduled, team_id)
  if sheet.walkover_for == team_id { return report(edit tx, id) }

  score = walkover_score(sheet, team_id, dates.today())

  // A walkover counts as played up, so it can tie a player just as any score can.
  if member.staff is none { check_spoils_none(edit tx, sheet) }

  tx.must_change("""
    update {access.match_to_score(member, scheduled)}
    set home_sets = {score.home_sets}, away_sets = {score.away_sets}, walkover_for = {team_id}
    """)
  report(edit tx, id)
}

// Fails with 409 if the team can't claim a walkover.
fn walkover_score(sheet: Sheet, team_id: Int, today: Date) -> Score {
  proved require team_id == sheet.scheduled.home_id or team_id == sheet.scheduled.away_id

  claim succeeds
    == (sheet.scheduled.home_sets is none
      and sheet.scheduled.day < today
      and is_unopposed(sheet, team_id))
  claim if succeeds {
    (result.home_sets, result.away_sets)
      == if team_id == sheet.scheduled.home_id { (3, 0) } else { (0, 3) }
  }

  scheduled = sheet.scheduled
  if scheduled.is_completed() {
    fail error.conflict("the match has a score", code: "has_score")
  }

  if scheduled.day >= today {
    fail error.conflict("match day isn't over", code: "too_early")
  }

  if sheet.named_by(team_id).is_empty() {
    fail error.conflict("the team hasn't named a player", code: "lineup_missing")
  }

  if not sheet.named_against(team_id).is_empty() {
    fail error.conflict("the opponent has named a player", code: "opponent_named")
  }

  (home_sets, away_sets) = if team_id == scheduled.home_id { (max_sets, 0) } else { (0, max_sets) }
  Score { home_sets, away_sets }
}

// The team is in the match and has named a player, and the other team hasn't.
spec fn is_unopposed(sheet: Sheet, team_id: Int) -> Bool {
  (at_home, away) = ((sheet.home_players else []).size, (sheet.away_players else []).size)
  if team_id == sheet.scheduled.home_id { return at_home > 0 and away == 0 }
  team_id == sheet.scheduled.away_id and away > 0 and at_home == 0
}

// The match goes back to being unplayed, and keeps its lineups.
fn remove_score(organizer: Organizer, edit tx: Tx, id: Int) {
  tx.must_change("""
    update {access.matches_for(organizer)}
    set home_sets = null, away_sets = null, walkover_for = null where id = {id}
    """)
}
