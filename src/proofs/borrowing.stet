// What a captain can rely on in the borrowing list.
part of borrowing

// A captain adds people from the list, up to the limit, to their own eligible players. Then the
// report on the match finds the whole lineup eligible.
pub proof fn following_the_list_is_safe(
  advised: Sheet,
  submitted: Sheet,
  team_id: Int,
  rostered: [Prospect],
  careers: Careers,
  rules: Rules,
) {
  require team_id == advised.scheduled.home_id or team_id == advised.scheduled.away_id
  require submitted.scheduled == advised.scheduled and submitted.tier == advised.tier
  require every person in rostered { careers.get(person.id) == person.career }

  spec is_at_home = team_id == advised.scheduled.home_id
  spec lineup = (if is_at_home { submitted.home_players } else { submitted.away_players }) else []
  spec listed = choice(advised, team_id, rostered, rules).people.map(person => person.person_id)
  spec side = referee.fixture(advised, team_id)

  require every id in lineup {
    listed.has(id)
      or (careers.get(id) is some(person) and eligibility.judge_player(person, side, rules) is :own)
  }

  require lineup.count(id => listed.has(id)) <= rules.max_borrowed
  require referee.report(submitted, careers, rules) returns _

  spec judged = referee.report(submitted, careers, rules)
  claim every player in (if is_at_home { judged.home } else { judged.away }).players else [] {
    player.verdict.is_eligible
  }

  fielded = referee.careers_of(lineup, careers)
  prove every i in 0..lineup.size {
    eligibility.may_play(fielded[i], side, rules)
      and eligibility.is_guest(fielded[i], side) == listed.has(lineup[i])
  }

  prove eligibility.guests(fielded, side, rules) == lineup.count(id => listed.has(id))
}

// All that the list shows of anyone's employment is whether it covers the match's day.
pub proof fn hides_employment_dates(
  sheet: Sheet,
  team_id: Int,
  a: [Prospect],
  b: [Prospect],
  rules: Rules,
) {
  spec side = referee.fixture(sheet, team_id)

  require a.size == b.size and every i in 0..a.size {
    a[i].id == b[i].id
      and a[i].name == b[i].name
      and eligibility.look_alike(a[i].career, b[i].career, side.day)
      and eligibility.look_alike(a[i].planned, b[i].planned, side.day)
  }

  claim choice(sheet, team_id, a, rules) == choice(sheet, team_id, b, rules)

  prove every i in 0..a.size {
    entry(a[i], sheet, team_id, rules) == entry(b[i], sheet, team_id, rules)
  } by {
    eligibility.hides_employment_dates(a[i].career, b[i].career, side, rules)
    eligibility.hides_employment_dates(a[i].planned, b[i].planned, side, rules)
  }
}
