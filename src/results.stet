// What a completed match counts as once forfeits are applied, and a team's record of them.
part proofs/results

import json { Json }
import ./eligibility { Verdict }

pub const max_sets = 3

pub type Sets = Int where 0 <= it <= max_sets

// One team's part in a match, with the sets that it won on the court.
pub data Side { team_id: Int, verdicts: List<Verdict>, sets: Sets }

pub data Completed { home: Side, away: Side }
  where home.team_id != away.team_id and home.sets != away.sets

pub table Ending | points: Int {
  won            | 2
  lost           | 1
  forfeited      | 0
}

pub data Outcome is Json { result: Ending, sets_won: Sets, sets_lost: Sets }

fn Side.forfeits(self) -> Bool {
  @verdicts.is_empty() or @verdicts.any(verdict => not verdict.is_eligible)
}

spec fn is_legal(side: Side) -> Bool {
  side.verdicts.size > 0 and every verdict in side.verdicts { verdict.is_eligible }
}

// What the match counts as for `own`.
pub fn outcome(own: Side, other: Side) -> Outcome {
  claim (result.result is :forfeited) == not is_legal(own)
  claim (result.result is :won)
    == (is_legal(own) and (not is_legal(other) or own.sets > other.sets))
  claim if is_legal(own) and is_legal(other) {
    result.sets_won == own.sets and result.sets_lost == other.sets
  }

  claim if not is_legal(own) { result.sets_won == 0 and result.sets_lost == 3 }
  claim if is_legal(own) and not is_legal(other) { result.sets_won == 3 and result.sets_lost == 0 }

  if own.forfeits() {
    return Outcome { result: :forfeited, sets_won: 0, sets_lost: max_sets }
  }

  if other.forfeits() {
    return Outcome { result: :won, sets_won: max_sets, sets_lost: 0 }
  }

  result: Ending = if own.sets > other.sets { :won } else { :lost }
  Outcome { result, sets_won: own.sets, sets_lost: other.sets }
}

fn Completed.outcome_for(self, team_id: Int) -> Outcome? {
  if @home.team_id == team_id { return outcome(@home, @away) }
  if @away.team_id == team_id { return outcome(@away, @home) }
  none
}

// A forfeit is counted in `forfeited`, and not in `lost` as well.
pub data Record is Json {
  played: Int,
  won: Int,
  lost: Int,
  forfeited: Int,
  sets_won: Int,
  sets_lost: Int,
  points: Int,
}

pub fn record_of(team_id: Int, matches: [Completed]) -> Record {
  claim result.played
    == matches.count(each => each.home.team_id == team_id or each.away.team_id == team_id)
  claim result.played == result.won + result.lost + result.forfeited
  claim result.forfeited == matches.count(each => offends(team_id, each))
  claim result.won == matches.count(each => {
    beats(team_id, each.home, each.away) or beats(team_id, each.away, each.home)
  })

  claim result.points == 2 * result.won + result.lost
  claim result.sets_won == matches.sum(each => {
    sets_for(team_id, each.home, each.away) + sets_for(team_id, each.away, each.home)
  })

  claim result.sets_lost == matches.sum(each => {
    sets_against(team_id, each.home, each.away) + sets_against(team_id, each.away, each.home)
  })

  var record = Record {
    played: 0,
    won: 0,
    lost: 0,
    forfeited: 0,
    sets_won: 0,
    sets_lost: 0,
    points: 0,
  }

  for completed in matches {
    counted = completed.outcome_for(team_id) else continue
    record.played += 1
    record.sets_won += counted.sets_won
    record.sets_lost += counted.sets_lost
    record.points += counted.result.points
    match counted.result {
      :won => record.won += 1
      :lost => record.lost += 1
      :forfeited => record.forfeited += 1
    }
  }

  record
}

// Teams are ranked by points, and then by the difference in sets. Those that are level share a
// place.
pub fn place(record: Record, division: [Record]) -> Int {
  claim result == 1 + division.count(other => is_ahead(other, record))

  1 + division.count(other => other.merit() > record.merit())
}

fn Record.merit(self) -> (Int, Int) { (@points, @sets_won - @sets_lost) }

pub spec fn offends(team_id: Int, completed: Completed) -> Bool {
  (completed.home.team_id == team_id and not is_legal(completed.home))
    or (completed.away.team_id == team_id and not is_legal(completed.away))
}

pub spec fn beats(team_id: Int, own: Side, other: Side) -> Bool {
  own.team_id == team_id and is_legal(own) and (not is_legal(other) or own.sets > other.sets)
}

spec fn sets_for(team_id: Int, own: Side, other: Side) -> Int {
  if own.team_id != team_id or not is_legal(own) { return 0 }
  if is_legal(other) { own.sets } else { 3 }
}

spec fn sets_against(team_id: Int, own: Side, other: Side) -> Int {
  if own.team_id != team_id { return 0 }
  if not is_legal(own) { return 3 }
  if is_legal(other) { other.sets } else { 0 }
}

pub spec fn is_ahead(a: Record, b: Record) -> Bool {
  a.points > b.points
    or (a.points == b.points and a.sets_won - a.sets_lost > b.sets_won - b.sets_lost)
}
