// What follows from the rules on who may play.
part of eligibility

// Someone who has played up too often plays in no weaker division again that season, for any team.
pub proof fn a_tie_lasts(person: Career, tier: Int, tied_by: Day, fixture: Fixture, rules: Rules) {
  require times_played_up(person, tier, tied_by) >= rules.play_ups_to_tie
  require fixture.day >= tied_by and fixture.team.tier > tier

  claim not judge_player(person, fixture, rules).is_eligible
}

// They differ at most in their employment on other days, which only the organizer may know.
pub spec fn look_alike(a: Career, b: Career, day: Day) -> Bool {
  a.spells == b.spells
    and a.appearances == b.appearances
    and a.is_employed(day) == b.is_employed(day)
}

pub proof fn hides_employment_dates(a: Career, b: Career, fixture: Fixture, rules: Rules) {
  require look_alike(a, b, fixture.day)

  claim player_verdict(a, fixture, rules) == player_verdict(b, fixture, rules)
}
