// What a score, including a walkover's, can do to other matches.
part of completion

// Each of the match's players has it as one more appearance, and nothing else differs.
spec fn is_with_score(after: Careers, before: Careers, scoring: Sheet) -> Bool {
  is_added_for(players_of(scoring), after, before, scoring)
}

spec fn players_of(sheet: Sheet) -> [Int] {
  (sheet.home_players else []) + (sheet.away_players else [])
}

spec fn is_added_for(players: [Int], after: Careers, before: Careers, scoring: Sheet) -> Bool {
  every id: Int {
    if players.has(id) and before.has(id) {
      after.has(id) and has_played(career_of(id, after), career_of(id, before), scoring)
    } else {
      after.get(id) == before.get(id)
    }
  }
}

spec fn has_played(now: Career, was: Career, scoring: Sheet) -> Bool {
  now.employment == was.employment
    and now.spells == was.spells
    and now.appearances
      == was.appearances
        + [Appearance { day: scoring.scheduled.day.day_number(), tier: scoring.tier }]
}

// A score that bars nobody in a match leaves it ending as it did. It neither brings a forfeit, nor
// lifts one by taking a lineup back under the borrowing limit.
pub proof fn outcomes_stand(
  sheet: Sheet,
  scoring: Sheet,
  before: Careers,
  after: Careers,
  rules: Rules,
) {
  require is_with_score(after, before, scoring)
  require referee.report(sheet, before, rules) returns _
    and referee.report(sheet, after, rules) returns _
  require not bars_anyone(sheet, before, after, rules)

  spec was = referee.report(sheet, before, rules)
  spec now = referee.report(sheet, after, rules)
  claim now.home.outcome == was.home.outcome and now.away.outcome == was.away.outcome

  (home, away) = (at_home(sheet), away_from_home(sheet))
  prove every id: Int {
    only_ties(career_of(id, after), career_of(id, before), home, rules)
  } by {
    can_only_tie(id, scoring, before, after, home, rules)
  }

  prove every id: Int {
    only_ties(career_of(id, after), career_of(id, before), away, rules)
  } by {
    can_only_tie(id, scoring, before, after, away, rules)
  }

  prove every id: Int {
    if referee.is_eligible_in(was, id) { eligibility.is_untied(career_of(id, after), home, rules) }
  } by {
    prove if referee.is_eligible_in(was, id) { referee.is_eligible_in(now, id) }
    prove if referee.is_eligible_for(now.home, id) {
      eligibility.may_play(career_of(id, after), home, rules)
    }

    prove if referee.is_eligible_for(now.away, id) {
      eligibility.may_play(career_of(id, after), away, rules)
    }
  }

  stays_as_legal(was.home, now.home, sheet.home_players, home, before, after, rules)
  stays_as_legal(was.away, now.away, sheet.away_players, away, before, after, rules)
}

spec fn only_ties(now: Career, was: Career, side: Fixture, rules: Rules) -> Bool {
  eligibility.is_guest(now, side) == eligibility.is_guest(was, side)
    and eligibility.may_play(now, side, rules)
      == (eligibility.may_play(was, side, rules) and eligibility.is_untied(now, side, rules))
}

proof fn can_only_tie(
  id: Int,
  scoring: Sheet,
  before: Careers,
  after: Careers,
  side: Fixture,
  rules: Rules,
) {
  require is_with_score(after, before, scoring)

  claim only_ties(career_of(id, after), career_of(id, before), side, rules)

  (now, was) = (career_of(id, after), career_of(id, before))
  if now == was { return }
  one_more_match(now, was, scoring, side, rules)
}

proof fn one_more_match(now: Career, was: Career, scoring: Sheet, side: Fixture, rules: Rules) {
  require has_played(now, was, scoring)

  claim only_ties(now, was, side, rules)
  claim if is_out_of_reach(side, scoring) {
    eligibility.player_verdict(now, side, rules) == eligibility.player_verdict(was, side, rules)
  }

  prove every tier: Int {
    eligibility.times_played_up(now, tier, side.day)
      >= eligibility.times_played_up(was, tier, side.day)
  }
}

spec fn is_out_of_reach(side: Fixture, scoring: Sheet) -> Bool {
  side.day <= scoring.scheduled.day.day_number() or side.team.tier <= scoring.tier
}

proof fn stays_as_legal(
  was: SideReport,
  now: SideReport,
  lineup: List<Int>?,
  side: Fixture,
  before: Careers,
  after: Careers,
  rules: Rules,
) {
  require referee.is_judged(was.players, lineup, side, before, rules)
  require referee.is_judged(now.players, lineup, side, after, rules)
  require every id: Int {
    only_ties(career_of(id, after), career_of(id, before), side, rules)
  }

  require every id: Int {
    if referee.is_eligible_for(was, id) { eligibility.is_untied(career_of(id, after), side, rules) }
  }

  claim referee.fields_legally(now) == referee.fields_legally(was)

  ids = lineup else return
  if not referee.fields_legally(now) and not referee.fields_legally(was) { return }
  prove every i in 0..ids.size {
    eligibility.may_play(career_of(ids[i], before), side, rules)
      and eligibility.may_play(career_of(ids[i], after), side, rules)
  } by {
    prove if referee.fields_legally(was) { referee.is_eligible_for(was, ids[i]) }
  }

  prove eligibility.guests(referee.careers_of(ids, before), side, rules)
    == eligibility.guests(referee.careers_of(ids, after), side, rules)
}

// A score changes nothing in the report on a match that's no later, or in no weaker a division, or
// that has none of its players. So only the other matches have to be read.
pub proof fn other_reports_are_untouched(
  sheet: Sheet,
  scoring: Sheet,
  before: Careers,
  after: Careers,
  rules: Rules,
) {
  require is_with_score(after, before, scoring)
  require is_out_of_reach(at_home(sheet), scoring)
    or every id in players_of(sheet) { not players_of(scoring).has(id) }
  require referee.report(sheet, before, rules) returns _
    and referee.report(sheet, after, rules) returns _

  claim referee.report(sheet, after, rules) == referee.report(sheet, before, rules)

  if is_out_of_reach(at_home(sheet), scoring) {
    // No tie from the score reaches the home side.
    verdicts_stand(at_home(sheet), scoring, before, after, rules)

    // The away side plays on the same day, in the same division.
    verdicts_stand(away_from_home(sheet), scoring, before, after, rules)
  }

  referee.goes_by_each_verdict(sheet, before, after, rules)
}

proof fn verdicts_stand(
  side: Fixture,
  scoring: Sheet,
  before: Careers,
  after: Careers,
  rules: Rules,
) {
  require is_with_score(after, before, scoring) and is_out_of_reach(side, scoring)

  claim every id: Int {
    eligibility.player_verdict(career_of(id, after), side, rules)
      == eligibility.player_verdict(career_of(id, before), side, rules)
  } by {
    if career_of(id, after) != career_of(id, before) {
      one_more_match(career_of(id, after), career_of(id, before), scoring, side, rules)
    }
  }
}
