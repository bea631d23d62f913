// One person's dated records, and what they say about a given day of one season. A lower tier is a
// stronger division.
import time

pub type Day = time.DayNumber

// It includes both days, and has no last one if it hasn't ended.
pub data Period { first: Day, last: Day? }

pub fn Period.covers(self, day: Day) -> Bool {
  claim result == (@first <= day <= (@last else day))

  @first <= day and not @ends_before(day)
}

fn Period.ends_before(self, day: Int) -> Bool { @last is some(last) and last < day }

pub data Team { id: Int, tier: Int }

// The team of a roster. It has no tier if it sits the season out.
pub data RosterTeam { id: Int, tier: Int? }

// A time on one team's roster, as the rules see it. The table has it as a `RosterRow`, and a
// request or a reply as its `SpellFields`.
pub data Spell { team: RosterTeam, period: Period }

// A match that the person played in.
pub data Appearance { day: Day, tier: Int }

// The lists may be in any order. The database keeps a person's spells from overlapping. Employment
// and spells span the seasons, but the appearances are one season's, so a tie ends with it.
pub data Career {
  employment: List<Period> = [],
  spells: List<Spell> = [],
  appearances: List<Appearance> = [],
}

pub fn Career.is_employed(self, day: Day) -> Bool {
  claim result == any period in @employment { period.covers(day) }

  @employment.any(period => period.covers(day))
}

// Being with a team that sits the season out is like being on no roster, except for the wait.
pub fn Career.team_on(self, day: Day) -> Team? {
  claim (result is none)
    == every spell in @spells { not spell.period.covers(day) or spell.team.tier is none }
  claim if result is some(team) {
    any spell in @spells {
      spell.team.id == team.id and spell.team.tier == team.tier and spell.period.covers(day)
    }
  }

  found = try @spells.first_where(spell => spell.period.covers(day) and spell.team.tier is not none)
  Team { id: found.team.id, tier: try found.team.tier }
}

pub type WaitDays = Int where 0 <= it <= 366

// The wait follows from the rosters alone, so it's the same however the move was recorded.
pub fn Career.is_waiting(self, own_team_id: Int, day: Day, wait_days: WaitDays) -> Bool {
  @spells.any(spell => {
    spell.team.id != own_team_id
      and spell.period.first < day
      and not spell.period.ends_before(day - wait_days)
  })
}

// This goes by the roster on the day of the appearance, and not by today's.
pub fn Career.was_playing_up(self, appearance: Appearance) -> Bool {
  // Nobody plays up from a team that's sitting out.
  claim if result {
    any spell in @spells {
      spell.period.covers(appearance.day) and spell.team.tier is not none
    }
  }

  @team_on(appearance.day) is some(own) and appearance.tier < own.tier
}

// Counts the matches that the person played up in this tier before `day`.
pub fn Career.play_ups(self, tier: Int, day: Day) -> Int {
  @appearances.count(past => past.tier == tier and past.day < day and @was_playing_up(past))
}

// The divisions stronger than `tier` that the person is tied to by `day`. Each is counted just
// once, since they may have played in it for years.
pub fn Career.ties_above(self, tier: Int, day: Day, play_ups_to_tie: Int) -> List<Int> {
  claim every past in @appearances {
    result.has(past.tier) == (past.tier < tier and @play_ups(past.tier, day) >= play_ups_to_tie)
  }

  claim every tied in result {
    any past in @appearances { past.tier == tied }
  }

  var tiers = List<Int>()
  for at, past in @appearances {
    invariant every seen in @appearances[..at] {
      if seen.tier < tier { tiers.has(seen.tier) }
    }

    invariant every found in tiers {
      found < tier and any seen in @appearances { seen.tier == found }
    }

    if past.tier < tier { tiers.push_unique(past.tier) }
  }

  tiers.filter(stronger => @play_ups(stronger, day) >= play_ups_to_tie)
}
