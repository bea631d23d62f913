// Moving a person from one roster to another.
import ./career { Appearance, Career, Day, Period, RosterTeam, Spell }
import ./eligibility { Fixture, Rules }
import ./records { Careers, Sheet }
import ./referee

pub type Refusal = not_rostered | already_on_team | spell_begins_that_day

// Returns the person's spells once they've moved to `team` on `day`. The spell that covered that
// day is split there, so the new team's part ends when the old one would have.
pub fn moved(spells: [Spell], team: RosterTeam, day: Day) -> List<Spell> {
  claim succeeds
    == (spells.first_where(spell => spell.period.covers(day)) is some(current)
      and current.team.id != team.id
      and current.period.first < day)

  // A refusal's reason is true of the person's roster on that day.
  claim if are_apart(spells) {
    (fails Refusal.already_on_team) == is_on(spells, team.id, day)
  }

  claim (fails Refusal.not_rostered) == every spell in spells { not spell.period.covers(day) }
  claim if fails Refusal.spell_begins_that_day {
    any spell in spells { spell.period.first == day and spell.team.id != team.id }
  }

  claim if succeeds {
    any spell in result { spell.team == team and spell.period.first == day }
  }

  // The other spells are kept as they were, and just one is added.
  claim if succeeds {
    result.size == spells.size + 1 and every i, spell in spells {
      if not spell.period.covers(day) { result[i] == spell }
    }
  }

  claim if succeeds and are_apart(spells) { are_apart(result) }

  // The person is on the new team for the rest of the spell that they left. No other day changes.
  claim if succeeds and are_apart(spells) {
    every id: Int {
      every on: Day {
        is_on(result, id, on)
          == if on >= day and is_same_spell(spells, day, on) {
            id == team.id
          } else {
            is_on(spells, id, on)
          }
      }
    }
  }

  current = spells.first_where(spell => spell.period.covers(day)) else fail Refusal.not_rostered
  if current.team.id == team.id { fail Refusal.already_on_team }
  if not is_split(current, day) { fail Refusal.spell_begins_that_day }

  var after = spells.map(spell => ended_before(spell, day))
  after.push(Spell { team, period: Period { first: day, last: current.period.last } })
  after
}

// A spell that begins on the day itself has no earlier part to keep.
fn is_split(spell: Spell, day: Day) -> Bool {
  spell.period.first < day and spell.period.covers(day)
}

fn ended_before(spell: Spell, day: Day) -> Spell {
  if not is_split(spell, day) { return spell }
  Spell { team: spell.team, period: Period { first: spell.period.first, last: day - 1 } }
}

// Whether the transfer turns a match into one that's played up, where that could help to tie the
// person above `tier` by `day`. Both careers count every lineup, since any may yet get its score.
pub fn could_bring_tie(before: Career, after: Career, tier: Int, day: Day, rules: Rules) -> Bool {
  ties = after.ties_above(tier, day, rules.play_ups_to_tie)
  after.appearances.any(past => {
    ties.has(past.tier)
      and past.day < day
      and after.was_playing_up(past)
      and not before.was_playing_up(past)
  })
}

// ## What the claims say of spells

// No two of them share a day.
spec fn are_apart(spells: [Spell]) -> Bool {
  every i in 0..spells.size {
    every j in 0..i {
      is_before(spells[i].period, spells[j].period) or is_before(spells[j].period, spells[i].period)
    }
  }
}

spec fn is_before(a: Period, b: Period) -> Bool { a.last is some(last) and last < b.first }

spec fn is_on(spells: [Spell], team_id: Int, day: Day) -> Bool {
  any spell in spells { spell.team.id == team_id and spell.period.covers(day) }
}

spec fn is_same_spell(spells: [Spell], a: Day, b: Day) -> Bool {
  any spell in spells { spell.period.covers(a) and spell.period.covers(b) }
}

// ## A transfer and the matches before it

// A transfer changes nothing in the report on a match that's before its day, or that the person
// isn't in: not their verdict, nor a teammate's, nor either side's outcome. So only the other
// matches have to be judged again when a transfer is recorded.
pub proof fn other_reports_are_untouched(
  before: Careers,
  after: Careers,
  person_id: Int,
  team: RosterTeam,
  day: Day,
  sheet: Sheet,
  rules: Rules,
) {
  require every id: Int {
    if id != person_id { after.get(id) == before.get(id) }
  }

  require before.get(person_id) is some(was)
    and after.get(person_id) is some(now)
    and now.employment == was.employment
    and now.appearances == was.appearances
    and now.spells == moved(was.spells, team, day)
  require sheet.scheduled.day.day_number() < day or not sheet.players().has(person_id)
  require referee.report(sheet, before, rules) returns _
    and referee.report(sheet, after, rules) returns _

  claim referee.report(sheet, after, rules) == referee.report(sheet, before, rules)

  was = before.get(person_id) else return
  now = after.get(person_id) else return
  if sheet.scheduled.day.day_number() < day {
    earlier_matches_are_untouched(was, now, team, day, referee.at_home(sheet), rules)
    earlier_matches_are_untouched(was, now, team, day, referee.away_from_home(sheet), rules)
  }

  referee.goes_by_each_verdict(sheet, before, after, rules)
}

// A person's verdict for any match before a transfer's day is the same with the transfer as
// without.
pub proof fn earlier_matches_are_untouched(
  before: Career,
  after: Career,
  team: RosterTeam,
  day: Day,
  fixture: Fixture,
  rules: Rules,
) {
  require after.employment == before.employment and after.appearances == before.appearances
  require after.spells == moved(before.spells, team, day)
  require fixture.day < day

  claim eligibility.judge_player(after, fixture, rules)
    == eligibility.judge_player(before, fixture, rules)

  prove every past: Day {
    if past < day { after.team_on(past) == before.team_on(past) }
  } by {
    same_roster(before, after, team, day, past)
  }
}

proof fn same_roster(before: Career, after: Career, team: RosterTeam, day: Day, past: Day) {
  require after.spells == moved(before.spells, team, day) and past < day

  claim after.team_on(past) == before.team_on(past)
}

// ## A transfer and the scores that come after it

// If a transfer passes `could_bring_tie`, then whichever of the person's matches get a score, it
// doesn't leave them tied where they'd otherwise be free to play.
pub proof fn late_scores_bring_no_tie(
  before: Career,
  after: Career,
  scored: List<Appearance>,
  unscored: List<Appearance>,
  fixture: Fixture,
  rules: Rules,
) {
  require is_permutation(after.appearances, scored + unscored)
  require not could_bring_tie(before, after, fixture.team.tier, fixture.day, rules)
  require eligibility.is_untied(Career { ..before, appearances: scored }, fixture, rules)

  claim eligibility.is_untied(Career { ..after, appearances: scored }, fixture, rules)

  prove every past in scored {
    if past.tier < fixture.team.tier {
      eligibility.times_played_up(Career { ..after, appearances: scored }, past.tier, fixture.day)
        < rules.play_ups_to_tie
    }
  } by {
    count_is_bounded(before, after, scored, unscored, past.tier, fixture.day)
  }
}

proof fn count_is_bounded(
  before: Career,
  after: Career,
  scored: List<Appearance>,
  unscored: List<Appearance>,
  tier: Int,
  day: Day,
) {
  require is_permutation(after.appearances, scored + unscored)

  spec count = eligibility.times_played_up(Career { ..after, appearances: scored }, tier, day)
  claim count <= after.play_ups(tier, day)
  claim count <= eligibility.times_played_up(Career { ..before, appearances: scored }, tier, day)
    or any past in scored {
      past.tier == tier
        and past.day < day
        and after.was_playing_up(past)
        and not before.was_playing_up(past)
    }
}
