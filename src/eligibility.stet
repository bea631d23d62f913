// Whether a person may play for a team in a match, as of match day.
part proofs/eligibility

import json { Json }
import sql { Row }
import ./career { Career, Day, Team, WaitDays }

pub type Count = Int where it >= 0
pub type PositiveCount = Int where it >= 1

// A season's numbers, which the routes and the code call its rules.
pub data Rules is Json, Row {
  transfer_wait_days: WaitDays,
  max_borrowed: Count,
  play_ups_to_tie: PositiveCount,
}

// A match, from the side of the team that's fielding players.
pub data Fixture { day: Day, team: Team, opponent_id: Int }

// If several faults apply, a player gets the first.
pub table Verdict           | is_eligible: Bool {
  own                       | true
  borrowed                  | true
  not_employed              | false
  not_rostered              | false
  transfer_wait             | false
  tied_to_stronger_division | false
  from_stronger_division    | false
  from_opponent             | false
  too_many_borrowed         | false
}

pub Verdict is Json

// Judges one person, whoever else is in the lineup.
pub fn judge_player(person: Career, fixture: Fixture, rules: Rules) -> Verdict {
  claim result.is_eligible == may_play(person, fixture, rules)
  claim if result.is_eligible { (result is :borrowed) == is_guest(person, fixture) }
  claim result == player_verdict(person, fixture, rules)

  // No ringers: nobody from outside the company, and nobody on a stronger division's roster.
  claim if result.is_eligible {
    any period in person.employment {
      period.first <= fixture.day <= (period.last else fixture.day)
    }
  }

  // Nor anyone whose team is sitting the season out.
  claim if result.is_eligible {
    any spell in person.spells {
      spell.period.covers(fixture.day) and spell.team.tier is not none
    }
  }

  claim if result is :borrowed {
    any spell in person.spells {
      spell.period.covers(fixture.day)
        and (spell.team.tier is some(tier) and tier >= fixture.team.tier)
    }
  }

  day = fixture.day
  if not person.is_employed(day) { return :not_employed }
  own = person.team_on(day) else return :not_rostered
  if person.is_waiting(own.id, day, rules.transfer_wait_days) { return :transfer_wait }
  if not person.ties_above(fixture.team.tier, day, rules.play_ups_to_tie).is_empty() {
    return :tied_to_stronger_division
  }

  if own.id == fixture.team.id { return :own }
  if own.tier < fixture.team.tier { return :from_stronger_division }
  if own.id == fixture.opponent_id { return :from_opponent }
  :borrowed
}

// Returns a verdict for each player, in the same order.
pub fn judge_lineup(players: [Frozen<Career>], fixture: Fixture, rules: Rules) -> List<Verdict> {
  claim result.size == players.size
  claim every i in 0..players.size {
    result[i].is_eligible
      == (may_play(players[i], fixture, rules)
        and not (is_guest(players[i], fixture)
          and guests(players, fixture, rules) > rules.max_borrowed))
  }

  claim every i in 0..players.size {
    result[i] == lineup_verdict(players[i], players, fixture, rules)
  }

  claim result.count(verdict => verdict is :borrowed) <= rules.max_borrowed

  verdicts = players.map(player => judge_player(player, fixture, rules))
  if verdicts.count(verdict => verdict is :borrowed) <= rules.max_borrowed { return verdicts }
  verdicts.map(verdict => if verdict is :borrowed { Verdict.too_many_borrowed } else { verdict })
}

// Whether the team may borrow this person, in a lineup that keeps to the limit.
pub fn may_borrow(person: Career, fixture: Fixture, rules: Rules) -> Bool {
  claim result
    == (may_play(person, fixture, rules) and is_guest(person, fixture) and rules.max_borrowed > 0)

  rules.max_borrowed > 0 and judge_player(person, fixture, rules) is :borrowed
}

// ## The rules, as the claims state them

pub spec fn may_play(person: Career, fixture: Fixture, rules: Rules) -> Bool {
  own = person.team_on(fixture.day) else return false
  may_be_lent = own.tier >= fixture.team.tier and own.id != fixture.opponent_id
  person.is_employed(fixture.day)
    and has_waited(person, own, fixture.day, rules)
    and is_untied(person, fixture, rules)
    and (own.id == fixture.team.id or may_be_lent)
}

// The first fault that applies, or else the kind of player that they are.
pub spec fn player_verdict(person: Career, fixture: Fixture, rules: Rules) -> Verdict {
  if may_play(person, fixture, rules) {
    return if is_guest(person, fixture) { :borrowed } else { :own }
  }

  if not person.is_employed(fixture.day) { return :not_employed }
  own = person.team_on(fixture.day) else return :not_rostered
  if not has_waited(person, own, fixture.day, rules) { return :transfer_wait }
  if not is_untied(person, fixture, rules) { return :tied_to_stronger_division }
  if own.tier < fixture.team.tier { :from_stronger_division } else { :from_opponent }
}

// The verdict on `person`, who is one of the `lineup`.
pub spec fn lineup_verdict(
  person: Career,
  lineup: [Frozen<Career>],
  fixture: Fixture,
  rules: Rules,
) -> Verdict {
  alone = player_verdict(person, fixture, rules)
  is_over_limit = guests(lineup, fixture, rules) > rules.max_borrowed
  if alone is :borrowed and is_over_limit { :too_many_borrowed } else { alone }
}

spec fn has_waited(person: Career, own: Team, day: Day, rules: Rules) -> Bool {
  every spell in person.spells {
    if spell.team.id != own.id and spell.period.first < day {
      spell.period.last is some(last) and day - last > rules.transfer_wait_days
    }
  }
}

pub spec fn is_untied(person: Career, fixture: Fixture, rules: Rules) -> Bool {
  every past in person.appearances {
    if past.tier < fixture.team.tier {
      times_played_up(person, past.tier, fixture.day) < rules.play_ups_to_tie
    }
  }
}

pub spec fn times_played_up(person: Career, tier: Int, before: Day) -> Int {
  person.appearances.count(past => {
    past.day < before
      and past.tier == tier
      and (person.team_on(past.day) is some(own) and own.tier > tier)
  })
}

pub spec fn is_guest(person: Career, fixture: Fixture) -> Bool {
  person.team_on(fixture.day) is some(own) and own.id != fixture.team.id
}

pub spec fn guests(players: [Frozen<Career>], fixture: Fixture, rules: Rules) -> Int {
  players.count(player => may_play(player, fixture, rules) and is_guest(player, fixture))
}
