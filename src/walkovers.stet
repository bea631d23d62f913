// A team that turned up claims a match for which its opponent named nobody.
import error
import time { Date }
import server/db { Tx }
import server/http
import server/verbs { Verbs }
import ./access { Member }
import ./completion { Score }
import ./dates
import ./matches
import ./records { Sheet }
import ./referee { Report }
import ./results { max_sets }

pub fn add_routes(edit router: http.Router<Text>) {
  router.with(http.Options { cpu: completion.cpu_limit }, group => {
    group.change("PUT /matches/:id/walkover/:team_id", claim_walkover)
  })
}

// Completes the match 3-0 to the team that turned up, and leaves both lineups as they are.
fn claim_walkover(member: Member, edit tx: Tx, id: Int, team_id: Int) -> Report {
  claim if succeeds {
    member.staff is not none or access.is_captain(member, team_id)
  }

  claim before db.Db.write {
    member.staff is not none or access.is_captain(member, team_id)
  }

  // Whoever asks, nothing is saved over a score, or against a team that has named a player.
  claim before db.Db.write {
    any records.sheet(_, wanted) returned found {
      wanted == id
        and found is some(read_sheet)
        and read_sheet.scheduled.home_sets is none
        and is_unopposed(read_sheet, team_id)
    }
  }

  claim before db.Db.write { completion.is_cleared(member, id) }

  _ = access.act_for(member, team_id)
  sheet = matches.find_with_team(edit tx, id, team_id)
  if sheet.walkover_for == team_id { return matches.report(edit tx, id) }

  score = walkover_score(sheet, team_id, dates.today())
  completion.complete(member, edit tx, sheet, score, walkover_for: team_id)
  matches.report(edit tx, id)
}

// Fails with 409 if the team can't claim a walkover.
fn walkover_score(sheet: Sheet, team_id: Int, today: Date) -> Score {
  proved require team_id == sheet.scheduled.home_id or team_id == sheet.scheduled.away_id

  claim succeeds
    == (sheet.scheduled.home_sets is none
      and sheet.scheduled.day < today
      and is_unopposed(sheet, team_id))
  claim if succeeds {
    (result.home_sets, result.away_sets)
      == if team_id == sheet.scheduled.home_id { (3, 0) } else { (0, 3) }
  }

  scheduled = sheet.scheduled
  if scheduled.is_completed() {
    fail error.conflict("the match has a score", code: "has_score")
  }

  if scheduled.day >= today {
    fail error.conflict("match day isn't over", code: "too_early")
  }

  if sheet.named_by(team_id).is_empty() {
    fail error.conflict("the team hasn't named a player", code: "lineup_missing")
  }

  if not sheet.named_against(team_id).is_empty() {
    fail error.conflict("the opponent has named a player", code: "opponent_named")
  }

  (home_sets, away_sets) = if team_id == scheduled.home_id { (max_sets, 0) } else { (0, max_sets) }
  Score { home_sets, away_sets }
}

// The team is in the match and has named a player, and the other team hasn't.
spec fn is_unopposed(sheet: Sheet, team_id: Int) -> Bool {
  (at_home, away) = ((sheet.home_players else []).size, (sheet.away_players else []).size)
  if team_id == sheet.scheduled.home_id { return at_home > 0 and away == 0 }
  team_id == sheet.scheduled.away_id and away > 0 and at_home == 0
}
