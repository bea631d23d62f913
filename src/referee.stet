// Judges recorded matches by the records as they are now.
import json { Json }
import time { Date }
import server/db { Tx }
import ./career { Career, Team }
import ./eligibility { Fixture, Rules, Verdict }
import ./league_rules
import ./records { Sheet }
import ./results { Completed, Outcome, Sets, Side }

pub data Player is Json { person_id: Int, verdict: Verdict }

// `sets` is as it was played, and `outcome` is what the match counts as. Both come with the score.
pub data SideReport is Json {
  team_id: Int,
  players: List<Player>?,
  sets: Sets? = none,
  outcome: Outcome? = none,
}

pub data Report is Json { id: Int, day: Date, home: SideReport, away: SideReport }

// Returns a report for each sheet, in the same order.
pub fn reports(edit tx: Tx, sheets: [Sheet]) -> List<Report> {
  rules = league_rules.load(edit tx)
  careers = records.careers(edit tx, sheets.flat_map(sheet => sheet.players()))
  sheets.map(sheet => report(sheet, careers, rules))
}

// Returns the match from the side of `team_id`, which is one of its two teams.
pub fn fixture(sheet: Sheet, team_id: Int) -> Fixture {
  scheduled = sheet.scheduled
  Fixture {
    day: scheduled.day.day_number(),
    team: Team { id: team_id, tier: sheet.tier },
    opponent_id: if team_id == scheduled.home_id { scheduled.away_id } else { scheduled.home_id },
  }
}

fn report(sheet: Sheet, careers: Map<Int, Frozen<Career>>, rules: Rules) -> Report {
  scheduled = sheet.scheduled
  var judged = Report {
    id: scheduled.id,
    day: scheduled.day,
    home: side_report(sheet.home_players, fixture(sheet, scheduled.home_id), careers, rules),
    away: side_report(sheet.away_players, fixture(sheet, scheduled.away_id), careers, rules),
  }

  judged.home.sets = scheduled.home_sets
  judged.away.sets = scheduled.away_sets
  if judged.completed() is some(Completed { home, away }) {
    judged.home.outcome = results.outcome(home, away)
    judged.away.outcome = results.outcome(away, home)
  }

  judged
}

// This is none until the match has a score.
pub fn Report.completed(self) -> Completed? {
  Completed { home: try @home.side(), away: try @away.side() }
}

// `earlier` is a report on the same lineups, from before a change to the records.
pub fn Report.bars_anyone_eligible_in(self, earlier: Report) -> Bool {
  not Set.of(@eligible_ids()).has_all(Set.of(earlier.eligible_ids()))
}

fn Report.eligible_ids(self) -> List<Int> {
  players = (@home.players else []) + (@away.players else [])
  players.filter(player => player.verdict.is_eligible).map(player => player.person_id)
}

fn SideReport.side(self) -> Side? {
  sets = try @sets
  players = @players else panic("the database only takes a score after both lineups")
  Side { team_id: @team_id, verdicts: players.map(player => player.verdict), sets }
}

fn side_report(
  lineup: List<Int>?,
  side: Fixture,
  careers: Map<Int, Frozen<Career>>,
  rules: Rules,
) -> SideReport {
  ids = lineup else return SideReport { team_id: side.team.id, players: none }
  fielded = ids.map(id => careers.get(id) else panic("every player's career was read"))
  verdicts = eligibility.judge_lineup(fielded, side, rules)
  players = List.filled_by(ids.size, i => Player { person_id: ids[i], verdict: verdicts[i] })
  SideReport { team_id: side.team.id, players }
}
