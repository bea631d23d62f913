import ./career { Appearance, Period, RosterTeam, Spell }

const rules = Rules { transfer_wait_days: 7, max_borrowed: 2, play_ups_to_tie: 3 }

const aces = Team { id: 1, tier: 1 }
const blocks = Team { id: 2, tier: 2 }
const cuts = Team { id: 3, tier: 2 }
const digs = Team { id: 4, tier: 3 }
const opponent = Team { id: 5, tier: 2 }

fn spell(team: Team, first: Day, last: Day? = none) -> Spell {
  Spell { team: RosterTeam { id: team.id, tier: team.tier }, period: Period { first, last } }
}

fn employee(spells: [Spell]) -> Career {
  Career { employment: [Period { first: 0, last: none }], spells }
}

fn verdict(person: Career, team: Team, day: Day) -> Verdict {
  judge_player(person, Fixture { day, team, opponent_id: opponent.id }, rules)
}

fn played(take person: Career, team: Team, days: [Day]) -> Career {
  Career { ..person, appearances: days.map(day => Appearance { day, tier: team.tier }) }
}

test "employment covers its first and last day, and not the gap before a rehire" {
  employment: List<Period> = [Period { first: 30, last: none }, Period { first: 10, last: 20 }]
  person = Career { employment, spells: [spell(blocks, 0)] }
  expect verdict(person, blocks, each(10, 20, 30, 2_932_896)) == :own
  expect verdict(person, blocks, each(9, 21, 29)) == :not_employed
}

test "a player needs a roster, and a first one has no wait" {
  person = employee([spell(blocks, 10, 20)])
  expect verdict(person, blocks, each(10, 20)) == :own
  expect verdict(person, blocks, each(9, 21)) == :not_rostered
  expect verdict(Career {}, blocks, 10) == :not_employed
}

test "a team borrows from its own division or below, and not from its opponent" {
  expect verdict(employee([spell(each(cuts, digs), 0)]), blocks, 5) == :borrowed
  expect verdict(employee([spell(aces, 0)]), blocks, 5) == :from_stronger_division
  expect verdict(employee([spell(opponent, 0)]), blocks, 5) == :from_opponent
}

test "after a transfer, a person plays for nobody for seven days" {
  person = employee([spell(cuts, 10), spell(blocks, 0, 9)])
  expect verdict(person, blocks, 9) == :own
  expect verdict(person, each(aces, blocks, cuts), each(10, 16)) == :transfer_wait
  expect verdict(person, cuts, 17) == :own and verdict(person, blocks, 17) == :borrowed
}

test "a gap between rosters counts toward the wait, and rejoining a team has none" {
  moved = employee([spell(blocks, 0, 9), spell(cuts, 12)])
  expect verdict(moved, cuts, 16) == :transfer_wait and verdict(moved, cuts, 17) == :own
  expect verdict(employee([spell(blocks, 0, 9), spell(blocks, 12)]), blocks, 12) == :own
}

test "the third match played up ties a person from the next day" {
  person = played(employee([spell(digs, 0)]), blocks, [30, 10, 20])
  expect verdict(person, digs, each(25, 30)) == :own
  expect verdict(person, digs, each(31, 9000)) == :tied_to_stronger_division
  expect verdict(person, each(aces, blocks, cuts), 31) == :borrowed
}

test "matches in one's own division never tie, even after a move down" {
  person = played(employee([spell(blocks, 0, 39), spell(digs, 40)]), cuts, [10, 20, 30])
  expect verdict(person, digs, 50) == :own
}

test "a tie outlasts a transfer" {
  spells = [spell(digs, 0, 39), spell(blocks, 40, 49), spell(digs, 50)]
  expect verdict(played(employee(spells), blocks, [10, 20, 30]), digs, 60)
    == :tied_to_stronger_division
}

test "each division's matches are counted separately" {
  var person = played(employee([spell(digs, 0)]), blocks, [10, 20])
  person.appearances.push(Appearance { day: 30, tier: aces.tier })
  expect verdict(person, digs, 40) == :own
}

test "while their team sits out, a person has no roster and doesn't play up, but they wait on leaving" {
  resting = Spell { team: RosterTeam { id: 9, tier: none }, period: Period { first: 0, last: 39 } }
  person = played(employee([resting, spell(digs, 40)]), blocks, [10, 20, 30])
  expect verdict(person, each(aces, digs), 39) == :not_rostered
  expect verdict(person, digs, 46) == :transfer_wait and verdict(person, digs, 47) == :own
}

test "a third borrowed player makes all three ineligible" {
  (own, guest) = (Frozen.of(employee([spell(blocks, 0)])), Frozen.of(employee([spell(digs, 0)])))
  fixture = Fixture { day: 5, team: blocks, opponent_id: opponent.id }
  expect judge_lineup([guest, own, guest], fixture, rules) == [:borrowed, :own, :borrowed]
  expect judge_lineup([guest, own, guest, guest], fixture, rules)
    == [:too_many_borrowed, :own, :too_many_borrowed, :too_many_borrowed]
}

test "nobody may be borrowed in a league whose limit is 0" {
  fixture = Fixture { day: 5, team: blocks, opponent_id: opponent.id }
  expect may_borrow(employee([spell(digs, 0)]), fixture, rules)
  expect not may_borrow(employee([spell(digs, 0)]), fixture, Rules { ..rules, max_borrowed: 0 })
}
