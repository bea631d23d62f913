// What a transfer can do to matches.
part of transfer

// ## A transfer and the matches before it

// A transfer changes nothing in the report on a match that's before its day, or that the person
// isn't in: not their verdict, nor a teammate's, nor either side's outcome. So only the other
// matches have to be judged again when a transfer is recorded.
pub proof fn other_reports_are_untouched(
  before: Careers,
  after: Careers,
  person_id: Int,
  team: RosterTeam,
  day: Day,
  sheet: Sheet,
  rules: Rules,
) {
  require every id: Int {
    if id != person_id { after.get(id) == before.get(id) }
  }

  require before.get(person_id) is some(was)
    and after.get(person_id) is some(now)
    and now.employment == was.employment
    and now.appearances == was.appearances
    and now.spells == moved(was.spells, team, day).spells
  require sheet.scheduled.day.day_number() < day or not sheet.players().has(person_id)
  require referee.report(sheet, before, rules) returns _
    and referee.report(sheet, after, rules) returns _

  claim referee.report(sheet, after, rules) == referee.report(sheet, before, rules)

  was = before.get(person_id) else return
  now = after.get(person_id) else return
  if sheet.scheduled.day.day_number() < day {
    earlier_matches_are_untouched(was, now, team, day, referee.at_home(sheet), rules)
    earlier_matches_are_untouched(was, now, team, day, referee.away_from_home(sheet), rules)
  }

  referee.goes_by_each_verdict(sheet, before, after, rules)
}

// A person's verdict for any match before a transfer's day is the same with the transfer as
// without.
pub proof fn earlier_matches_are_untouched(
  before: Career,
  after: Career,
  team: RosterTeam,
  day: Day,
  fixture: Fixture,
  rules: Rules,
) {
  require after.employment == before.employment and after.appearances == before.appearances
  require after.spells == moved(before.spells, team, day).spells
  require fixture.day < day

  claim eligibility.judge_player(after, fixture, rules)
    == eligibility.judge_player(before, fixture, rules)

  prove every past: Day {
    if past < day { after.team_on(past) == before.team_on(past) }
  } by {
    same_roster(before, after, team, day, past)
  }
}

proof fn same_roster(before: Career, after: Career, team: RosterTeam, day: Day, past: Day) {
  require after.spells == moved(before.spells, team, day).spells and past < day

  claim after.team_on(past) == before.team_on(past)
}

// ## A transfer and the scores that come after it

// If a transfer passes `could_bring_tie`, then whichever of the person's matches get a score, it
// doesn't leave them tied where they'd otherwise be free to play.
pub proof fn late_scores_bring_no_tie(
  before: Career,
  after: Career,
  scored: List<Appearance>,
  unscored: List<Appearance>,
  fixture: Fixture,
  rules: Rules,
) {
  require is_permutation(after.appearances, scored + unscored)
  require not could_bring_tie(before, after, fixture.team.tier, fixture.day, rules)
  require eligibility.is_untied(Career { ..before, appearances: scored }, fixture, rules)

  claim eligibility.is_untied(Career { ..after, appearances: scored }, fixture, rules)

  prove every past in scored {
    if past.tier < fixture.team.tier {
      eligibility.times_played_up(Career { ..after, appearances: scored }, past.tier, fixture.day)
        < rules.play_ups_to_tie
    }
  } by {
    count_is_bounded(before, after, scored, unscored, past.tier, fixture.day)
  }
}

proof fn count_is_bounded(
  before: Career,
  after: Career,
  scored: List<Appearance>,
  unscored: List<Appearance>,
  tier: Int,
  day: Day,
) {
  require is_permutation(after.appearances, scored + unscored)

  spec count = eligibility.times_played_up(Career { ..after, appearances: scored }, tier, day)
  claim count <= after.play_ups(tier, day)
  claim count <= eligibility.times_played_up(Career { ..before, appearances: scored }, tier, day)
    or any past in scored {
      past.tier == tier
        and past.day < day
        and after.was_playing_up(past)
        and not before.was_playing_up(past)
    }
}
