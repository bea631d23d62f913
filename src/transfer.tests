import random
import tasks
import ./career { Team }

const blocks = RosterTeam { id: 2, tier: 2 }
const cuts = RosterTeam { id: 3, tier: 2 }

fn spell(team: RosterTeam, first: Day, last: Day? = none) -> Spell {
  Spell { team, period: Period { first, last } }
}

test "a transfer splits the spell that covers its day" {
  expect moved([spell(blocks, 0)], cuts, 10).spells == [spell(blocks, 0, 9), spell(cuts, 10)]
  expect moved([spell(blocks, 30), spell(blocks, 0, 10)], cuts, 10).spells
    == [spell(blocks, 30), spell(blocks, 0, 9), spell(cuts, 10, 10)]
}

test "a transfer needs another team to leave" {
  expect moved([], cuts, 10) fails :not_rostered
  expect moved([spell(blocks, 5, 9)], cuts, each(4, 10)) fails :not_rostered
  expect moved([spell(blocks, 5, 9)], cuts, 5) fails :spell_begins_that_day
  expect moved([spell(cuts, 0)], cuts, each(0, 10)) fails :already_on_team
}

// A long career takes a few passes to judge. One pass for each of its matches would far exceed
// this.
test "judging a person or their transfer takes a few passes over their matches" (
  rules: Rules,
  seed: u16,
) {
  match_count = 10_000
  var rng = random.new(seed)
  appearances =
    List.filled_by(match_count, _ => Appearance { day: rng.below(3650), tier: 1 + rng.below(5) })
  (own, tier) = (RosterTeam { id: 1, tier: 1 + rng.below(5) }, 1 + rng.below(5))
  joining = RosterTeam { id: 2, tier }
  before = Career {
    employment: [Period { first: 0, last: none }],
    spells: [spell(own, 0)],
    appearances,
  }

  after = Career {
    ..copy before,
    spells: moved(before.spells, joining, 1 + rng.below(3650)).spells,
  }

  fixture = Fixture { day: 4100, team: Team { id: joining.id, tier }, opponent_id: 3 }

  tasks.isolated(limits: tasks.Limits { cpu: :total(50ms) }, () => {
    _ = eligibility.judge_player(after, fixture, rules)
    _ = could_bring_tie(before, after, tier, fixture.day, rules)
  })
}
