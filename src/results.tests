const legal: List<Verdict> = [:own, :borrowed]
const with_ringer: List<Verdict> = [:own, :not_employed]

fn side(team_id: Int, verdicts: [Verdict], sets: Sets) -> Side { Side { team_id, verdicts, sets } }

const forfeit = Outcome { result: :forfeited, sets_won: 0, sets_lost: 3 }

test "a ringer turns a win into a forfeit, and the opponent wins 3-0" {
  (offender, opponent) = (side(1, with_ringer, 2), side(2, legal, 1))
  expect outcome(offender, opponent) == forfeit
  expect outcome(opponent, offender) == Outcome { result: :won, sets_won: 3, sets_lost: 0 }
}

test "when both teams offend, both forfeit" {
  (home, away) = (side(1, with_ringer, 2), side(2, with_ringer, 1))
  expect outcome(home, away) == forfeit and outcome(away, home) == forfeit
}

test "a team that doesn't turn up forfeits" {
  expect outcome(side(1, [], 2), side(2, legal, 0)) == forfeit
}

test "a record adds up a team's own matches, at home and away" {
  matches = [
    Completed { home: side(1, legal, 2), away: side(2, legal, 1) },
    Completed { home: side(3, legal, 2), away: side(1, legal, 0) },
    Completed { home: side(1, with_ringer, 2), away: side(3, with_ringer, 0) },
    Completed { home: side(2, legal, 2), away: side(3, legal, 0) },
  ]

  expect record_of(1, matches)
    == Record { played: 3, won: 1, lost: 1, forfeited: 1, sets_won: 2, sets_lost: 6, points: 3 }
  expect record_of(4, matches).played == 0
}

fn record(points: Int, sets_won: Int, sets_lost: Int) -> Record {
  Record { played: 0, won: 0, lost: 0, forfeited: 0, sets_won, sets_lost, points }
}

test "places go by points and then sets, and level teams share one" {
  division = [record(3, 2, 3), record(4, 1, 9), record(3, 4, 3), record(3, 3, 2)]
  expect division.map(each => place(each, division)) == [4, 1, 2, 2]
}
