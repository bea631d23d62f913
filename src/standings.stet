// A division's table for one season. It's worked out afresh each time, so it always has the latest
// corrections.
part proofs/standings

import error
import json { Json }
import sql { Row }
import server/db { Tx }
import server/http { SignedIn }
import server/verbs { Verbs }
import ./access { Division }
import ./records
import ./referee { Report }
import ./results { Completed, Ending, Record }
import ./season_query

pub fn add_routes(edit router: http.Router<Text>) {
  // This judges every match that the division has played in a season, so it gets more time than
  // most.
  router.with(http.Options { cpu: 2s }, group => {
    group.query("GET /divisions/:id/standings", show_standings)
  })
}

data Entrant is Row { id: Int, name: Text }
data Line is Json { place: Int, team_id: Int, name: Text, record: Record }
data Standings is Json { teams: List<Line> }

fn show_standings(
  _: SignedIn<Text>,
  edit tx: Tx,
  id: Int,
  request: http.Request,
  season: season_query.Unchecked,
) -> Standings {
  // Each match that was read counts once for both of its teams, as its own report says it ended.
  claim if succeeds {
    any referee.reports(_, _, judged) returned found {
      (any records.sheets returned all_read { all_read == judged })
        and found.size == judged.size
        and every line in result.teams { counts_each_once(line, found) }
    }
  }

  // Only the chosen season's matches count.
  claim if succeeds {
    any season_query.Unchecked.check_query(wanted, _, _) returned checked {
      any season_query.Checked.find_or_current(sought, _) returned chosen {
        any referee.reports(_, _, judged) returned _ {
          wanted == season
            and sought == checked
            and every sheet in judged { sheet.season_id == chosen }
        }
      }
    }
  }

  // The places, the order and the sets reach the reply as they were ranked.
  claim if succeeds { ranked returned result.teams }

  season_id = season.check_query(request).find_or_current(edit tx)
  _ = error.found(tx.find<Division>(access.divisions(), id))
  teams = tx.all<Entrant>("""
    select id, name from {access.teams()} where id in (
      select entry.team_id from {access.entries_in(season_id)} where entry.division_id = {id})
    order by name
    """)

  sheets = records.sheets(
    edit tx,
    access.matches_in(season_id).where("division_id = {id} and home_sets is not null"),
  )

  // allow(slow-guard): one pass over the sheets is little beside judging them
  Standings { teams: lines_for(teams, referee.reports(edit tx, season_id, sheets)) }
}

fn lines_for(teams: [Entrant], reports: [Report]) -> List<Line> {
  proved require every report in reports {
    referee.has_outcome(report.home, report.away) and referee.has_outcome(report.away, report.home)
  }

  claim is_permutation(result.map(line => Entrant { id: line.team_id, name: line.name }), teams)
  claim every line in result { counts_each_once(line, reports) }
  claim before ranked(_, given) {
    given.size == reports.size
      and every i, report in reports { report.completed() == some(given[i]) }
  }

  claim ranked returned result

  completed = reports.map(report => report.completed() else panic("it has a score"))
  lines = ranked(teams, completed)
  prove every line in lines { counts_each_once(line, reports) } by {
    record_follows_reports(line, reports, completed)
  }

  lines
}

fn ranked(teams: [Entrant], completed: [Completed]) -> List<Line> {
  // Each team has one line, with its own name and record.
  claim is_permutation(result.map(line => Entrant { id: line.team_id, name: line.name }), teams)
  claim every line in result { line.record == results.record_of(line.team_id, completed) }

  claim every line in result {
    line.place == 1 + result.count(other => results.is_ahead(other.record, line.record))
  }

  // No team is listed below one that it's ahead of.
  claim every i in 0..result.size {
    every j in 0..i { not results.is_ahead(result[i].record, result[j].record) }
  }

  team_records = teams.map(team => results.record_of(team.id, completed))
  lines = List.filled_by(teams.size, i => Line {
    place: results.place(team_records[i], team_records),
    team_id: teams[i].id,
    name: teams[i].name,
    record: team_records[i],
  })

  prove every line in lines {
    line.place == 1 + lines.count(other => results.is_ahead(other.record, line.record))
  }

  lines.sorted_by(line => line.place)
}

// ## What a line should say, as the claims state it

spec fn counts_each_once(line: Line, reports: [Report]) -> Bool {
  line.record.played == reports.count(
    report => report.home.team_id == line.team_id or report.away.team_id == line.team_id
  )
    and line.record.won == reports.count(report => ends_as(:won, report, line.team_id))
    and line.record.forfeited == reports.count(report => ends_as(:forfeited, report, line.team_id))
}

spec fn ends_as(ending: Ending, report: Report, team_id: Int) -> Bool {
  (report.home.team_id == team_id and report.home.outcome?.result == ending)
    or (report.away.team_id == team_id and report.away.outcome?.result == ending)
}
