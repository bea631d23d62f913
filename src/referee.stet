// Judges recorded matches by the records as they are now.
import json { Json }
import time { Date }
import server/db { Tx }
import ./career { Career, Team }
import ./eligibility { Fixture, Rules, Verdict }
import ./league_rules
import ./records { Sheet }

pub data Player is Json { person_id: Int, verdict: Verdict }
pub data SideReport is Json { team_id: Int, players: List<Player>? }
pub data Report is Json { id: Int, day: Date, home: SideReport, away: SideReport }

// Returns a report for each sheet, in the same order.
pub fn reports(edit tx: Tx, sheets: [Sheet]) -> List<Report> {
  rules = league_rules.load(edit tx)
  careers = records.careers(edit tx, sheets.flat_map(sheet => sheet.players()))
  sheets.map(sheet => report(sheet, careers, rules))
}

// Returns the match from the side of `team_id`, which is one of its two teams.
pub fn fixture(sheet: Sheet, team_id: Int) -> Fixture {
  scheduled = sheet.scheduled
  Fixture {
    day: scheduled.day.day_number(),
    team: Team { id: team_id, tier: sheet.tier },
    opponent_id: if team_id == scheduled.home_id { scheduled.away_id } else { scheduled.home_id },
  }
}

fn report(sheet: Sheet, careers: Map<Int, Frozen<Career>>, rules: Rules) -> Report {
  scheduled = sheet.scheduled
  Report {
    id: scheduled.id,
    day: scheduled.day,
    home: side_report(sheet.home_players, fixture(sheet, scheduled.home_id), careers, rules),
    away: side_report(sheet.away_players, fixture(sheet, scheduled.away_id), careers, rules),
  }
}

fn side_report(
  lineup: List<Int>?,
  side: Fixture,
  careers: Map<Int, Frozen<Career>>,
  rules: Rules,
) -> SideReport {
  ids = lineup else return SideReport { team_id: side.team.id, players: none }
  fielded = ids.map(id => careers.get(id) else panic("every player's career was read"))
  verdicts = eligibility.judge_lineup(fielded, side, rules)
  players = List.filled_by(ids.size, i => Player { person_id: ids[i], verdict: verdicts[i] })
  SideReport { team_id: side.team.id, players }
}
