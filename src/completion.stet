// A match is completed by its score, or by a walkover, which gives it one. Either makes it count as
// played. That can tie its players, and so reach the matches that they've played in since.
part proofs/completion

import error
import json { Json }
import server/db { Tx }
import ./access { Member }
import ./career { Appearance, Career }
import ./eligibility { Fixture, Rules }
import ./league_rules
import ./records { Careers, Sheet }
import ./referee { SideReport, at_home, away_from_home, career_of }
import ./results { Sets }

pub data Score is Json { home_sets: Sets, away_sets: Sets }
  where home_sets != away_sets, "can't be a draw"

// A late score or walkover can have years of matches to judge, so its route gets as much time as
// the standings.
pub const cpu_limit = 2s

// Saves the match's score, which is a walkover if `walkover_for` is a team. A captain gets 409 if
// that would make an eligible past appearance illegal.
pub fn complete(
  member: Member,
  edit tx: Tx,
  sheet: Sheet,
  score: Score,
  walkover_for: Int? = none,
) {
  if member.staff is none and find_spoiled(edit tx, sheet) is some(spoiled) {
    fail error.conflict(
      "that would make an appearance in match {spoiled.scheduled.id} illegal, so ask the organizer",
      code: "needs_organizer",
    )
  }

  tx.must_change("""
    update {access.match_to_score(member, sheet.scheduled)}
    set home_sets = {score.home_sets}, away_sets = {score.away_sets}, walkover_for = {walkover_for}
    """)
}

// The caller is the organizer, or this match has been read, and completing it has been found to
// spoil no other. A route that completes a match claims this before it saves.
pub spec fn is_cleared(member: Member, match_id: Int) -> Bool {
  member.staff is not none or any records.sheet(_, wanted) returned found {
    wanted == match_id and found is some(sheet) and find_spoiled(_, sheet) returned none
  }
}

// Finds a past match in which someone who's eligible wouldn't be, if `scoring` were completed. Only
// its players matter, so it's the same for any score or walkover.
fn find_spoiled(edit tx: Tx, scoring: Sheet) -> Sheet? {
  // Every match that was read is checked, by the season's numbers and the scores that are in.
  claim if succeeds {
    any records.past_sheets(_, _, people) returned found {
      people == scoring.players()
        and if found.is_empty() {
          result is none
        } else {
          any league_rules.load(_, in_force) returned rules {
            any records.careers(_, played_in, _, counting) returned careers {
              in_force == scoring.season_id
                and played_in == scoring.season_id
                and counting is :completed_matches
                and first_spoiled(found, scoring, careers, rules) returned result
            }
          }
        }
    }
  }

  // A tie only bars a person from weaker divisions, from the next day to the end of the season.
  in_reach = access.matches_in(scoring.season_id).where("""
    day > {scoring.scheduled.day} and division_id in (
      select division.id from {access.divisions()} where division.tier > {scoring.tier})
    """)

  past = records.past_sheets(edit tx, in_reach, scoring.players())
  if past.is_empty() { return none }

  rules = league_rules.load(edit tx, scoring.season_id)
  careers = records.careers(edit tx, scoring.season_id, past.flat_map(sheet => sheet.players()))
  first_spoiled(past, scoring, careers, rules)
}

fn first_spoiled(past: [Sheet], scoring: Sheet, before: Careers, rules: Rules) -> Sheet? {
  claim any with_score(given, scored) returned after {
    given == before
      and scored == scoring
      and (result is none) == every sheet in past { not bars_anyone(sheet, before, after, rules) }
      and if result is some(sheet) { past.has(sheet) and bars_anyone(sheet, before, after, rules) }
  }

  after = with_score(before, scoring)
  past.first_where(sheet => bars_anyone(sheet, before, after, rules))
}

fn bars_anyone(sheet: Sheet, before: Careers, after: Careers, rules: Rules) -> Bool {
  referee.report(sheet, after, rules).bars_anyone_eligible_in(referee.report(sheet, before, rules))
}

// The same people's careers, as they'll be once the match has a score.
fn with_score(careers: Careers, scoring: Sheet) -> Careers {
  claim is_with_score(result, careers, scoring)

  played = Appearance { day: scoring.scheduled.day.day_number(), tier: scoring.tier }
  players = scoring.players()
  var after = copy careers
  for at, id in players {
    invariant is_added_for(players[..at], after, careers, scoring)

    person = careers.get(id) else continue
    after[id] = Frozen.of(Career { ..person, appearances: person.appearances + [played] })
  }

  after
}
