// Moving a person from one roster to another.
part proofs/transfer

import ./career { Appearance, Career, Day, Period, RosterTeam, Spell }
import ./eligibility { Fixture, Rules }
import ./records { Careers, Sheet }
import ./referee

pub type Refusal = not_rostered | already_on_team | spell_begins_that_day

// Returns the person's spells once they've moved to `team` on `day`. The spell that covered that
// day is split there, so the new team's part ends when the old one would have.
pub fn moved(spells: [Spell], team: RosterTeam, day: Day) -> List<Spell> {
  claim succeeds
    == (spells.first_where(spell => spell.period.covers(day)) is some(current)
      and current.team.id != team.id
      and current.period.first < day)

  // A refusal's reason is true of the person's roster on that day.
  claim if are_apart(spells) {
    (fails Refusal.already_on_team) == is_on(spells, team.id, day)
  }

  claim (fails Refusal.not_rostered) == every spell in spells { not spell.period.covers(day) }
  claim if fails Refusal.spell_begins_that_day {
    any spell in spells { spell.period.first == day and spell.team.id != team.id }
  }

  claim if succeeds {
    any spell in result { spell.team == team and spell.period.first == day }
  }

  // The other spells are kept as they were, and just one is added.
  claim if succeeds {
    result.size == spells.size + 1 and every i, spell in spells {
      if not spell.period.covers(day) { result[i] == spell }
    }
  }

  claim if succeeds and are_apart(spells) { are_apart(result) }

  // The person is on the new team for the rest of the spell that they left. No other day changes.
  claim if succeeds and are_apart(spells) {
    every id: Int {
      every on: Day {
        is_on(result, id, on)
          == if on >= day and is_same_spell(spells, day, on) {
            id == team.id
          } else {
            is_on(spells, id, on)
          }
      }
    }
  }

  current = spells.first_where(spell => spell.period.covers(day)) else fail Refusal.not_rostered
  if current.team.id == team.id { fail Refusal.already_on_team }
  if not is_split(current, day) { fail Refusal.spell_begins_that_day }

  var after = spells.map(spell => ended_before(spell, day))
  after.push(Spell { team, period: Period { first: day, last: current.period.last } })
  after
}

// A spell that begins on the day itself has no earlier part to keep.
fn is_split(spell: Spell, day: Day) -> Bool {
  spell.period.first < day and spell.period.covers(day)
}

fn ended_before(spell: Spell, day: Day) -> Spell {
  if not is_split(spell, day) { return spell }
  Spell { team: spell.team, period: Period { first: spell.period.first, last: day - 1 } }
}

// Whether the transfer turns a match into one that's played up, where that could help to tie the
// person above `tier` by `day`. Both careers count every lineup, since any may yet get its score.
pub fn could_bring_tie(before: Career, after: Career, tier: Int, day: Day, rules: Rules) -> Bool {
  ties = after.ties_above(tier, day, rules.play_ups_to_tie)
  after.appearances.any(past => {
    ties.has(past.tier)
      and past.day < day
      and after.was_playing_up(past)
      and not before.was_playing_up(past)
  })
}

// ## What the claims say of spells

// No two of them share a day.
spec fn are_apart(spells: [Spell]) -> Bool {
  every i in 0..spells.size {
    every j in 0..i {
      is_before(spells[i].period, spells[j].period) or is_before(spells[j].period, spells[i].period)
    }
  }
}

spec fn is_before(a: Period, b: Period) -> Bool { a.last is some(last) and last < b.first }

spec fn is_on(spells: [Spell], team_id: Int, day: Day) -> Bool {
  any spell in spells { spell.team.id == team_id and spell.period.covers(day) }
}

spec fn is_same_spell(spells: [Spell], a: Day, b: Day) -> Bool {
  any spell in spells { spell.period.covers(a) and spell.period.covers(b) }
}
