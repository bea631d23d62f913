// A division's table. It's worked out afresh each time, so it always has the latest corrections.
import error
import json { Json }
import sql { Row }
import server/db { Tx }
import server/http { SignedIn }
import server/verbs { Verbs }
import ./access { Division }
import ./records
import ./referee
import ./results { Completed, Record }

pub fn add_routes(edit router: http.Router<Text>) {
  // This judges every match that the division has ever played, so it gets more time than most.
  router.with(http.Options { cpu: 2s }, group => {
    group.query("GET /divisions/:id/standings", show_standings)
  })
}

data Entrant is Row { id: Int, name: Text }
data Line is Json { place: Int, team_id: Int, name: Text, record: Record }
data Standings is Json { teams: List<Line> }

fn show_standings(_: SignedIn<Text>, edit tx: Tx, id: Int) -> Standings {
  _ = error.found(tx.find<Division>(access.divisions(), id))
  teams =
    tx.all<Entrant>("select id, name from {access.teams()} where division_id = {id} order by name")
  sheets =
    records.sheets(edit tx, access.matches().where("division_id = {id} and home_sets is not null"))
  completed =
    referee.reports(edit tx, sheets).map(report => report.completed() else panic("it has a score"))

  Standings { teams: ranked(teams, completed) }
}

fn ranked(teams: [Entrant], completed: [Completed]) -> List<Line> {
  // Each team has one line, with its own name and record.
  claim is_permutation(result.map(line => Entrant { id: line.team_id, name: line.name }), teams)
  claim every line in result { line.record == results.record_of(line.team_id, completed) }

  claim every line in result {
    line.place == 1 + result.count(other => results.is_ahead(other.record, line.record))
  }

  // No team is listed below one that it's ahead of.
  claim every i in 0..result.size {
    every j in 0..i { not results.is_ahead(result[i].record, result[j].record) }
  }

  team_records = teams.map(team => results.record_of(team.id, completed))
  lines = List.filled_by(teams.size, i => Line {
    place: results.place(team_records[i], team_records),
    team_id: teams[i].id,
    name: teams[i].name,
    record: team_records[i],
  })

  prove every line in lines {
    line.place == 1 + lines.count(other => results.is_ahead(other.record, line.record))
  }

  lines.sorted_by(line => line.place)
}
