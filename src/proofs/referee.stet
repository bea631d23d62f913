// How the reports on one match compare, before and after a change to the records.
part of referee

// If a change bars nobody, then each player who was eligible still is, and no side comes to
// forfeit.
pub proof fn no_new_forfeit(sheet: Sheet, before: Careers, after: Careers, rules: Rules) {
  // The database keeps anyone from being named twice in a match.
  require are_distinct(sheet.players())
  require not report(sheet, after, rules).bars_anyone_eligible_in(report(sheet, before, rules))

  claim is_no_worse(report(sheet, before, rules).home, report(sheet, after, rules).home)
  claim is_no_worse(report(sheet, before, rules).away, report(sheet, after, rules).away)

  (was, now) = (report(sheet, before, rules), report(sheet, after, rules))
  (home, away) = (sheet.home_players else [], sheet.away_players else [])

  stay_eligible(was.home, now.home, now.away, home, away)
  stay_eligible(was.away, now.away, now.home, away, home)
}

spec fn are_distinct(ids: [Int]) -> Bool {
  every i in 0..ids.size {
    every j in 0..i { ids[i] != ids[j] }
  }
}

spec fn lists(side: SideReport, ids: [Int]) -> Bool {
  players = side.players else []
  players.size == ids.size and every i in 0..ids.size { players[i].person_id == ids[i] }
}

proof fn stay_eligible(
  was: SideReport,
  now: SideReport,
  opponent: SideReport,
  ids: [Int],
  others: [Int],
) {
  require lists(was, ids) and lists(now, ids) and lists(opponent, others)
  require are_distinct(ids) and every id in ids { not others.has(id) }
  require every id: Int {
    if is_eligible_for(was, id) { is_eligible_for(now, id) or is_eligible_for(opponent, id) }
  }

  claim every i in 0..ids.size {
    if (was.players else [])[i].verdict.is_eligible { (now.players else [])[i].verdict.is_eligible }
  } by {
    prove if (was.players else [])[i].verdict.is_eligible { is_eligible_for(was, ids[i]) }
  }
}

spec fn is_no_worse(was: SideReport, now: SideReport) -> Bool {
  (earlier, later) = (was.players else [], now.players else [])
  later.size == earlier.size
    and (every i in 0..earlier.size {
      if earlier[i].verdict.is_eligible { later[i].verdict.is_eligible }
    })
    and (now.outcome?.result != :forfeited or was.outcome?.result == :forfeited)
}

// All that a report shows of anyone's employment is whether it covered the match's day.
pub proof fn hides_employment_dates(sheet: Sheet, a: Careers, b: Careers, rules: Rules) {
  require every id: Int {
    eligibility.look_alike(career_of(id, a), career_of(id, b), sheet.scheduled.day.day_number())
  }

  require report(sheet, a, rules) returns _ and report(sheet, b, rules) returns _

  claim report(sheet, a, rules) == report(sheet, b, rules)

  prove every id: Int {
    eligibility.player_verdict(career_of(id, a), at_home(sheet), rules)
      == eligibility.player_verdict(career_of(id, b), at_home(sheet), rules)
  } by {
    eligibility.hides_employment_dates(career_of(id, a), career_of(id, b), at_home(sheet), rules)
  }

  prove every id: Int {
    eligibility.player_verdict(career_of(id, a), away_from_home(sheet), rules)
      == eligibility.player_verdict(career_of(id, b), away_from_home(sheet), rules)
  } by {
    eligibility.hides_employment_dates(
      career_of(id, a),
      career_of(id, b),
      away_from_home(sheet),
      rules,
    )
  }

  goes_by_each_verdict(sheet, a, b, rules)
}

// A report depends on people's records only through the verdict that each player would get alone.
pub proof fn goes_by_each_verdict(sheet: Sheet, a: Careers, b: Careers, rules: Rules) {
  require are_judged_alike(sheet.home_players else [], at_home(sheet), a, b, rules)
  require are_judged_alike(sheet.away_players else [], away_from_home(sheet), a, b, rules)
  require report(sheet, a, rules) returns _ and report(sheet, b, rules) returns _

  claim report(sheet, a, rules) == report(sheet, b, rules)

  (x, y) = (report(sheet, a, rules), report(sheet, b, rules))
  same_players(x.home.players, y.home.players, sheet.home_players, at_home(sheet), a, b, rules)
  same_players(
    x.away.players,
    y.away.players,
    sheet.away_players,
    away_from_home(sheet),
    a,
    b,
    rules,
  )
}

proof fn same_players(
  x: List<Player>?,
  y: List<Player>?,
  lineup: List<Int>?,
  side: Fixture,
  a: Careers,
  b: Careers,
  rules: Rules,
) {
  require is_judged(x, lineup, side, a, rules) and is_judged(y, lineup, side, b, rules)
  require are_judged_alike(lineup else [], side, a, b, rules)

  claim x == y

  ids = lineup else return
  prove eligibility.guests(careers_of(ids, a), side, rules)
    == eligibility.guests(careers_of(ids, b), side, rules)
}

spec fn are_judged_alike(ids: [Int], side: Fixture, a: Careers, b: Careers, rules: Rules) -> Bool {
  every id in ids {
    eligibility.player_verdict(career_of(id, a), side, rules)
      == eligibility.player_verdict(career_of(id, b), side, rules)
  }
}
