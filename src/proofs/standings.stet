// A team's record agrees with the reports on its matches.
part of standings

proof fn record_follows_reports(line: Line, reports: [Report], completed: [Completed]) {
  require line.record == results.record_of(line.team_id, completed)
  require completed.size == reports.size and every i, report in reports {
    referee.is_side(completed[i].home, report.home)
      and referee.is_side(completed[i].away, report.away)
      and referee.has_outcome(report.home, report.away)
      and referee.has_outcome(report.away, report.home)
  }

  claim counts_each_once(line, reports)

  id = line.team_id
  prove every i, each in completed {
    results.offends(id, each) == ends_as(:forfeited, reports[i], id)
  }

  prove every i, each in completed {
    (results.beats(id, each.home, each.away) or results.beats(id, each.away, each.home))
      == ends_as(:won, reports[i], id)
  }
}
