// What a captain can rely on in the borrowing list.
part of borrowing

// A captain adds people from the list, up to the limit, to their own eligible players. Then the
// report on the match finds the whole lineup eligible.
pub proof fn following_the_list_is_safe(
  advised: Sheet,
  submitted: Sheet,
  team_id: Int,
  rostered: [Prospect],
  careers: Careers,
  rules: Rules,
) {
  require team_id == advised.scheduled.home_id or team_id == advised.scheduled.away_id
  require submitted.scheduled == advised.scheduled and submitted.tier == advised.tier
  require every person in rostered { careers.get(person.id) == person.career }

  spec is_at_home = team_id == advised.scheduled.home_id
  spec lineup = (if is_at_home { submitted.home_players } else { submitted.away_players }) else []
  spec listed = choice(advised, team_id, rostered, rules).people.map(person => person.person_id)
  spec side = referee.fixture(advised, team_id)

  require every id in lineup {
    listed.has(id)
      or (careers.get(id) is some(person) and eligibility.judge_player(person, side, rules) is :own)
  }

  require lineup.count(id => listed.has(id)) <= rules.max_borrowed
  require referee.report(submitted, careers, rules) returns _

  spec judged = referee.report(submitted, careers, rules)
  claim every player in (if is_at_home { judged.home } else { judged.away }).players else [] {
    player.verdict.is_eligible
  }

  fielded = referee.careers_of(lineup, careers)
  prove every i in 0..lineup.size {
    eligibility.may_play(fielded[i], side, rules)
      and eligibility.is_guest(fielded[i], side) == listed.has(lineup[i])
  }

  prove eligibility.guests(fielded, side, rules) == lineup.count(id => listed.has(id))
}
