const blocks = Team { id: 2, tier: 2 }
const cuts = Team { id: 3, tier: 2 }

fn spell(team: Team, first: Day, last: Day? = none) -> Spell {
  Spell { team, period: Period { first, last } }
}

test "a transfer splits the spell that covers its day" {
  expect moved([spell(blocks, 0)], cuts, 10) == [spell(blocks, 0, 9), spell(cuts, 10)]
  expect moved([spell(blocks, 30), spell(blocks, 0, 10)], cuts, 10)
    == [spell(blocks, 30), spell(blocks, 0, 9), spell(cuts, 10, 10)]
}

test "a transfer needs another team to leave" {
  expect moved([], cuts, 10) fails :not_rostered
  expect moved([spell(blocks, 5, 9)], cuts, each(4, 5, 10)) fails :not_rostered
  expect moved([spell(cuts, 0)], cuts, 10) fails :already_on_team
}
