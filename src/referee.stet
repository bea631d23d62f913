// Judges recorded matches by the records as they are now.
part proofs/referee

import json { Json }
import time { Date }
import server/db { Tx }
import ./career { Career, Team }
import ./eligibility { Fixture, Rules, Verdict }
import ./league_rules
import ./records { Careers, Sheet }
import ./results { Completed, Outcome, Sets, Side }

pub data Player is Json { person_id: Int, verdict: Verdict }

// `sets` is as it was played, and `outcome` is what the match counts as. Both come with the score.
pub data SideReport is Json {
  team_id: Int,
  players: List<Player>?,
  sets: Sets? = none,
  outcome: Outcome? = none,
}

pub data Report is Json { id: Int, day: Date, home: SideReport, away: SideReport }

// Returns a report for each of a season's sheets, in the same order.
pub fn reports(edit tx: Tx, season_id: Int, sheets: [Sheet]) -> List<Report> {
  require sheets.all(sheet => sheet.season_id == season_id)

  claim if succeeds {
    any league_rules.load(_, in_force) returned rules {
      any records.careers(_, played_in, _, counting) returned found {
        in_force == season_id
          and played_in == season_id
          and counting is :completed_matches
          and result.size == sheets.size
          and every i in 0..sheets.size { is_report_on(result[i], sheets[i], found, rules) }
      }
    }
  }

  rules = league_rules.load(edit tx, season_id)
  careers = records.careers(edit tx, season_id, sheets.flat_map(sheet => sheet.players()))
  sheets.map(sheet => report(sheet, careers, rules))
}

// Returns the match from the side of `team_id`, which is one of its two teams.
pub fn fixture(sheet: Sheet, team_id: Int) -> Fixture {
  claim if team_id == sheet.scheduled.home_id { result == at_home(sheet) }
  claim if team_id == sheet.scheduled.away_id { result == away_from_home(sheet) }

  scheduled = sheet.scheduled
  Fixture {
    day: scheduled.day.day_number(),
    team: Team { id: team_id, tier: sheet.tier },
    opponent_id: if team_id == scheduled.home_id { scheduled.away_id } else { scheduled.home_id },
  }
}

pub fn report(sheet: Sheet, careers: Careers, rules: Rules) -> Report {
  claim result.id == sheet.scheduled.id and result.day == sheet.scheduled.day
  claim result.home.team_id == sheet.scheduled.home_id
  claim result.away.team_id == sheet.scheduled.away_id
  claim result.home.sets == sheet.scheduled.home_sets
  claim result.away.sets == sheet.scheduled.away_sets

  // Each side's own lineup is judged, against the other team, on the match's day.
  claim is_judged(result.home.players, sheet.home_players, at_home(sheet), careers, rules)
  claim is_judged(result.away.players, sheet.away_players, away_from_home(sheet), careers, rules)

  claim has_outcome(result.home, result.away) and has_outcome(result.away, result.home)

  scheduled = sheet.scheduled
  var judged = Report {
    id: scheduled.id,
    day: scheduled.day,
    home: side_report(sheet.home_players, fixture(sheet, scheduled.home_id), careers, rules),
    away: side_report(sheet.away_players, fixture(sheet, scheduled.away_id), careers, rules),
  }

  judged.home.sets = scheduled.home_sets
  judged.away.sets = scheduled.away_sets
  if judged.completed() is some(Completed { home, away }) {
    judged.home.outcome = results.outcome(home, away)
    judged.away.outcome = results.outcome(away, home)
  }

  judged
}

// This is none until the match has a score.
pub fn Report.completed(self) -> Completed? {
  claim (result is none) == (@home.sets is none or @away.sets is none)
  claim if result is some(played) { is_side(played.home, @home) and is_side(played.away, @away) }

  Completed { home: try @home.side(), away: try @away.side() }
}

// `earlier` is a report on the same lineups, from before a change to the records.
pub fn Report.bars_anyone_eligible_in(self, earlier: Report) -> Bool {
  claim result == any id: Int { is_eligible_in(earlier, id) and not is_eligible_in(self, id) }

  not Set.of(@eligible_ids()).has_all(Set.of(earlier.eligible_ids()))
}

pub fn Report.eligible_ids(self) -> List<Int> {
  claim every id: Int { result.has(id) == is_eligible_in(self, id) }

  players = (@home.players else []) + (@away.players else [])
  players.filter(player => player.verdict.is_eligible).map(player => player.person_id)
}

fn SideReport.side(self) -> Side? {
  sets = try @sets
  players = @players else []  // After a walkover, the absent team may have no lineup.
  Side { team_id: @team_id, verdicts: players.map(player => player.verdict), sets }
}

fn side_report(lineup: List<Int>?, side: Fixture, careers: Careers, rules: Rules) -> SideReport {
  claim is_judged(result.players, lineup, side, careers, rules)

  ids = lineup else return SideReport { team_id: side.team.id, players: none }
  fielded = ids.map(id => careers.get(id) else panic("every player's career was read"))
  verdicts = eligibility.judge_lineup(fielded, side, rules)
  players = List.filled_by(ids.size, i => Player { person_id: ids[i], verdict: verdicts[i] })
  SideReport { team_id: side.team.id, players }
}

// ## What a report should say, as the claims state it

spec fn is_report_on(judged: Report, sheet: Sheet, careers: Careers, rules: Rules) -> Bool {
  judged.id == sheet.scheduled.id
    and judged.home.team_id == sheet.scheduled.home_id
    and judged.away.team_id == sheet.scheduled.away_id
    and judged.home.sets == sheet.scheduled.home_sets
    and judged.away.sets == sheet.scheduled.away_sets
    and is_judged(judged.home.players, sheet.home_players, at_home(sheet), careers, rules)
    and is_judged(judged.away.players, sheet.away_players, away_from_home(sheet), careers, rules)
    and has_outcome(judged.home, judged.away)
    and has_outcome(judged.away, judged.home)
}

pub spec fn at_home(sheet: Sheet) -> Fixture {
  Fixture {
    day: sheet.scheduled.day.day_number(),
    team: Team { id: sheet.scheduled.home_id, tier: sheet.tier },
    opponent_id: sheet.scheduled.away_id,
  }
}

pub spec fn away_from_home(sheet: Sheet) -> Fixture {
  Fixture {
    day: sheet.scheduled.day.day_number(),
    team: Team { id: sheet.scheduled.away_id, tier: sheet.tier },
    opponent_id: sheet.scheduled.home_id,
  }
}

pub spec fn is_judged(
  judged: List<Player>?,
  lineup: List<Int>?,
  side: Fixture,
  careers: Careers,
  rules: Rules,
) -> Bool {
  ids = lineup else return judged is none
  players = judged else return false
  fielded = careers_of(ids, careers)
  players.size == ids.size and every i in 0..ids.size {
    players[i].person_id == ids[i]
      and players[i].verdict == eligibility.lineup_verdict(fielded[i], fielded, side, rules)
  }
}

pub spec fn career_of(id: Int, careers: Careers) -> Frozen<Career> {
  careers.get(id) else Frozen.of(Career {})
}

pub spec fn careers_of(ids: [Int], careers: Careers) -> [Frozen<Career>] {
  ids.map(id => career_of(id, careers))
}

pub spec fn is_side(side: Side, reported: SideReport) -> Bool {
  side.team_id == reported.team_id
    and reported.sets == some(side.sets)
    and side.verdicts == (reported.players else []).map(each => each.verdict)
}

pub spec fn fields_legally(side: SideReport) -> Bool {
  side.players is some(players)
    and players.size > 0
    and every player in players { player.verdict.is_eligible }
}

pub spec fn has_outcome(own: SideReport, other: SideReport) -> Bool {
  won = own.sets else return own.outcome is none
  lost = other.sets else return own.outcome is none
  own.outcome
    == if not fields_legally(own) {
      Outcome { result: :forfeited, sets_won: 0, sets_lost: 3 }
    } else if not fields_legally(other) {
      Outcome { result: :won, sets_won: 3, sets_lost: 0 }
    } else {
      Outcome { result: if won > lost { :won } else { :lost }, sets_won: won, sets_lost: lost }
    }
}

pub spec fn is_eligible_in(judged: Report, id: Int) -> Bool {
  is_eligible_for(judged.home, id) or is_eligible_for(judged.away, id)
}

pub spec fn is_eligible_for(side: SideReport, id: Int) -> Bool {
  any player in side.players else [] { player.person_id == id and player.verdict.is_eligible }
}
