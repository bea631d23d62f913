// Captains submit their scores, or claim a walkover. Anyone in the league can see how a
// match is judged.
import error
import json { Json }
import time { Date }
import server/db { Tx }
import server/http { SignedIn }
import server/verbs { Verbs }
import ./access { Match, Member, Organizer }
import ./dates
import ./late_score
import ./records { Sheet }
import ./referee { Report }
import ./results { Sets, max_sets }

pub fn add_routes(edit router: http.Router<Text>) {
  router.query("GET /matches/:id", show_match)
  router.change("DELETE /matches/:id/score", remove_score)

  // A late score can have years of matches to judge, so it gets as much time as the standings.
  router.with(http.Options { cpu: 2s }, group => {
    group.change("PUT /matches/:id/score", set_score)
    group.change("PUT /matches/:id/walkover/:team_id", claim_walkover)
  })
}

// Fails with 404 if there's no such match.
pub fn find(edit tx: Tx, id: Int) -> Sheet { error.found(records.sheet(edit tx, id)) }

// It also fails with 404 if the team isn't one of the match's two.
pub fn find_with_team(edit tx: Tx, id: Int, team_id: Int) -> Sheet {
  sheet = find(edit tx, id)
  if team_id != sheet.scheduled.home_id and team_id != sheet.scheduled.away_id {
    fail error.not_found("that team isn't in this match")
  }

  sheet
}

pub fn report(edit tx: Tx, id: Int) -> Report {
  sheet = find(edit tx, id)
  referee.reports(edit tx, sheet.season_id, [sheet])[0]
}

fn show_match(_: SignedIn<Text>, edit tx: Tx, id: Int) -> Report { report(edit tx, id) }

data Score is Json { home_sets: Sets, away_sets: Sets }
  where home_sets != away_sets, "can't be a draw"

fn set_score(member: Member, edit tx: Tx, id: Int, new: Score) -> Report {
  claim before db.Db.write {
    access.match_to_score returned _ and access.check_may_change returned _
  }

  // A captain saves only if this match was read, had no score, and is their own team's.
  claim before db.Db.write {
    member.staff is not none or any records.sheet(_, wanted) returned found {
      wanted == id
        and found is some(read_sheet)
        and read_sheet.scheduled.home_sets is none
        and (access.is_captain(member, read_sheet.scheduled.home_id)
          or access.is_captain(member, read_sheet.scheduled.away_id))
    }
  }

  // A captain saves only once this match's score has been found to spoil no other.
  claim before db.Db.write {
    member.staff is not none or any records.sheet(_, wanted) returned found {
      wanted == id
        and found is some(read_sheet)
        and late_score.find_spoiled(_, read_sheet) returned none
    }
  }

  sheet = find(edit tx, id)
  scheduled = sheet.scheduled
  to_score = access.match_to_score(member, scheduled)

  // Both captains may report the match, and agreeing with the first isn't a correction.
  scored = Match { ..scheduled, home_sets: new.home_sets, away_sets: new.away_sets }
  if scored == scheduled { return report(edit tx, id) }

  access.check_may_change(member, scheduled)
  if scheduled.day > dates.today() {
    fail error.conflict("match day hasn't come", code: "too_early")
  }

  if sheet.home_players is none or sheet.away_players is none {
    fail error.conflict("a score needs both teams' lineups", code: "lineup_missing")
  }

  if member.staff is none { check_spoils_none(edit tx, sheet) }

  tx.must_change("""
    update {to_score}
    set home_sets = {new.home_sets}, away_sets = {new.away_sets}, walkover_for = null
    """)
  report(edit tx, id)
}

// Fails with 409 if completing the match would make an eligible past appearance illegal.
fn check_spoils_none(edit tx: Tx, scoring: Sheet) {
  if late_score.find_spoiled(edit tx, scoring) is some(spoiled) {
    fail error.conflict(
      "that would make an appearance in match {spoiled.scheduled.id} illegal, so ask the organizer",
      code: "needs_organizer",
    )
  }
}

// Completes the match 3-0 to the team that turned up, and leaves both lineups as they are.
fn claim_walkover(member: Member, edit tx: Tx, id: Int, team_id: Int) -> Report {
  claim if succeeds {
    member.staff is not none or access.is_captain(member, team_id)
  }

  claim before db.Db.write {
    member.staff is not none or access.is_captain(member, team_id)
  }

  // Whoever asks, nothing is saved over a score, or against a team that has named a player.
  claim before db.Db.write {
    any records.sheet(_, wanted) returned found {
      wanted == id
        and found is some(read_sheet)
        and read_sheet.scheduled.home_sets is none
        and is_unopposed(read_sheet, team_id)
    }
  }

  // A captain saves only once the walkover has been found to spoil no other match.
  claim before db.Db.write {
    member.staff is not none or any records.sheet(_, wanted) returned found {
      wanted == id
        and found is some(read_sheet)
        and late_score.find_spoiled(_, read_sheet) returned none
    }
  }

  _ = access.act_for(member, team_id)
  sheet = find_with_team(edit tx, id, team_id)
  scheduled = sheet.scheduled
  if sheet.walkover_for == team_id { return report(edit tx, id) }

  score = walkover_score(sheet, team_id, dates.today())

  // A walkover counts as played up, so it can tie a player just as any score can.
  if member.staff is none { check_spoils_none(edit tx, sheet) }

  tx.must_change("""
    update {access.match_to_score(member, scheduled)}
    set home_sets = {score.home_sets}, away_sets = {score.away_sets}, walkover_for = {team_id}
    """)
  report(edit tx, id)
}

// Fails with 409 if the team can't claim a walkover.
fn walkover_score(sheet: Sheet, team_id: Int, today: Date) -> Score {
  proved require team_id == sheet.scheduled.home_id or team_id == sheet.scheduled.away_id

  claim succeeds
    == (sheet.scheduled.home_sets is none
      and sheet.scheduled.day < today
      and is_unopposed(sheet, team_id))
  claim if succeeds {
    (result.home_sets, result.away_sets)
      == if team_id == sheet.scheduled.home_id { (3, 0) } else { (0, 3) }
  }

  scheduled = sheet.scheduled
  if scheduled.is_completed() {
    fail error.conflict("the match has a score", code: "has_score")
  }

  if scheduled.day >= today {
    fail error.conflict("match day isn't over", code: "too_early")
  }

  if sheet.named_by(team_id).is_empty() {
    fail error.conflict("the team hasn't named a player", code: "lineup_missing")
  }

  if not sheet.named_against(team_id).is_empty() {
    fail error.conflict("the opponent has named a player", code: "opponent_named")
  }

  (home_sets, away_sets) = if team_id == scheduled.home_id { (max_sets, 0) } else { (0, max_sets) }
  Score { home_sets, away_sets }
}

// The team is in the match and has named a player, and the other team hasn't.
spec fn is_unopposed(sheet: Sheet, team_id: Int) -> Bool {
  (at_home, away) = ((sheet.home_players else []).size, (sheet.away_players else []).size)
  if team_id == sheet.scheduled.home_id { return at_home > 0 and away == 0 }
  team_id == sheet.scheduled.away_id and away > 0 and at_home == 0
}

// The match goes back to being unplayed, and keeps its lineups.
fn remove_score(organizer: Organizer, edit tx: Tx, id: Int) {
  tx.must_change("""
    update {access.matches_for(organizer)}
    set home_sets = null, away_sets = null, walkover_for = null where id = {id}
    """)
}
