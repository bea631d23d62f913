// A score makes its match count as played. That can tie its players, and so reach the matches that
// they've played in since.
import server/db { Tx }
import ./access
import ./career { Appearance, Career }
import ./league_rules
import ./records { Careers, Sheet }
import ./referee

// Finds a past match in which someone who's eligible now wouldn't be, if `scoring` had a score.
pub fn find_spoiled(edit tx: Tx, scoring: Sheet) -> Sheet? {
  // A tie only bars a person from weaker divisions, and from the next day.
  in_reach = access.matches().where("""
    day > {scoring.scheduled.day} and division_id in (
      select division.id from {access.divisions()} where division.tier > {scoring.tier})
    """)

  past = records.past_sheets(edit tx, in_reach, scoring.players())
  if past.is_empty() { return none }

  rules = league_rules.load(edit tx)
  before = records.careers(edit tx, past.flat_map(sheet => sheet.players()))
  after = with_score(before, scoring)
  past.first_where(sheet => {
    referee.report(sheet, after, rules)
      .bars_anyone_eligible_in(referee.report(sheet, before, rules))
  })
}

// The same people's careers, as they'll be once the match has a score.
fn with_score(careers: Careers, scoring: Sheet) -> Careers {
  played = Appearance { day: scoring.scheduled.day.day_number(), tier: scoring.tier }
  players = scoring.players()
  var after = copy careers
  for id, person in careers {
    if players.has(id) {
      after[id] = Frozen.of(Career { ..person, appearances: person.appearances + [played] })
    }
  }

  after
}
