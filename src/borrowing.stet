// Tells a captain whom they may borrow for each of their team's matches in a week.
part proofs/borrowing

import error
import json { Json }
import sql { Row }
import time { Date }
import server/db { Tx }
import server/http
import server/verbs { Verbs }
import ./access { Member, TeamRow }
import ./career { Career }
import ./dates { CalendarDay }
import ./eligibility { Fixture, Rules }
import ./league_rules
import ./records { Careers, Sheet }
import ./referee
import ./seasons

pub fn add_routes(edit router: http.Router<Text>) {
  router.query("GET /teams/:id/borrowable", show_borrowable)
}

// Any day of the week that's wanted, which runs from Monday. It's next week if that's left out.
data Week is http.Query { week_of: CalendarDay? = none }

data Candidate is Json {
  person_id: Int,
  name: Text,
  team_id: Int,
  // The matches that they've already played up in this division, this season.
  play_ups: Int,
  // They're in earlier lineups that have no score yet, and those would tie them above this
  // division.
  may_be_tied_first: Bool,
}

data Choice is Json {
  match_id: Int,
  day: Date,
  opponent_id: Int,
  max_borrowed: Int,
  people: List<Candidate>,
}

// `max_borrowed` is the lowest in force on any day of the week, so it's safe for every match.
data Advice is Json { week_of: Date, max_borrowed: Int, matches: List<Choice> }

data Named is Row { id: Int, name: Text }

// `planned` is what the career will be if each lineup that they're in is played.
data Prospect { id: Int, name: Text, career: Frozen<Career>, planned: Frozen<Career> }

fn show_borrowable(member: Member, edit tx: Tx, id: Int, week: Week) -> Advice {
  claim if succeeds { member.staff is not none or access.is_captain(member, id) }

  // The reply joins this team's advice for each of the seasons that were found in the week.
  claim if succeeds {
    any seasons.ids_in_week returned found {
      any joined(all_parts) returned advice {
        advice == result and all_parts.size == found.size and every i in 0..found.size {
          any advice_in(_, played_in, team_id, _) returned part {
            played_in == found[i] and team_id == id and part == all_parts[i]
          }
        }
      }
    }
  }

  _ = access.act_for(member, id)
  _ = error.found(tx.find<TeamRow>(access.teams(), id))
  day = week.week_of else dates.today().plus_days(7) else panic("today is before the year 9999")
  monday = day.monday()

  season_ids = seasons.ids_in_week(edit tx, monday)
  var parts = List<Advice>()
  for at, season_id in season_ids {
    invariant parts.size == at and every i in 0..at {
      any advice_in(_, played_in, team_id, _) returned part {
        played_in == season_ids[i] and team_id == id and part == parts[i]
      }
    }

    parts.push(advice_in(edit tx, season_id, id, monday))
  }

  joined(parts)
}

// Joins the advice for each of a week's seasons.
fn joined(parts: [Advice]) -> Advice {
  claim result.matches == parts.flat_map(part => part.matches)
  claim every part in parts { result.max_borrowed <= part.max_borrowed }
  claim any part in parts { result.max_borrowed == part.max_borrowed }

  strictest = parts.min_by(part => part.max_borrowed) else panic("every day is in a season")
  Advice { ..strictest, matches: parts.flat_map(part => part.matches) }
}

// The advice for the part of the week that's in one season.
fn advice_in(edit tx: Tx, season_id: Int, team_id: Int, monday: Date) -> Advice {
  // Each match that was read has a list, which is this team's, by the season's numbers.
  claim if succeeds {
    any records.sheets returned found {
      any league_rules.load(_, in_force) returned rules {
        any prospects(_, played_in, _) returned people {
          in_force == season_id
            and played_in == season_id
            and result.max_borrowed == rules.max_borrowed
            and result.matches.size == found.size
            and every i in 0..found.size {
              result.matches[i].match_id == found[i].scheduled.id
                and result.matches[i].max_borrowed == rules.max_borrowed
                and result.matches[i].people
                  == people.filter_map(person => entry(person, found[i], team_id, rules))
            }
        }
      }
    }
  }

  sheets = records.sheets(
    edit tx,
    access.matches_in(season_id).where(
      "{team_id} in (home_id, away_id) and day between {monday} and {monday}::date + 6 and home_sets is null"
    ),
  )

  rules = league_rules.load(edit tx, season_id)
  rostered = prospects(edit tx, season_id, monday)
  Advice {
    week_of: monday,
    max_borrowed: rules.max_borrowed,
    matches: sheets.map(sheet => choice(sheet, team_id, rostered, rules)),
  }
}

// Everyone who's on a roster at some time in the week, by name, with their careers in the season.
fn prospects(edit tx: Tx, season_id: Int, monday: Date) -> List<Prospect> {
  people = tx.all<Named>("""
    select id, name from {access.people()} where id in (
      select person_id from {access.rosters()}
      where first_day <= {monday}::date + 6 and (last_day is null or last_day >= {monday}))
    order by name, id
    """)

  ids = people.map(person => person.id)
  careers = records.careers(edit tx, season_id, ids)
  planned = records.careers(edit tx, season_id, ids, :every_lineup)
  people.map(person => Prospect {
    id: person.id,
    name: person.name,
    career: careers.get(person.id) else panic("every career was read"),
    planned: planned.get(person.id) else panic("every career was read"),
  })
}

fn choice(sheet: Sheet, team_id: Int, rostered: [Prospect], rules: Rules) -> Choice {
  spec side = referee.fixture(sheet, team_id)
  claim result.match_id == sheet.scheduled.id and result.day == sheet.scheduled.day
  claim result.opponent_id == side.opponent_id and result.max_borrowed == rules.max_borrowed

  // It lists everyone whom the team may borrow, and nobody else.
  claim result.people.map(listed => listed.person_id)
    == rostered
      .filter(person => is_available(person, sheet, team_id, rules))
      .map(person => person.id)
  claim result.people == rostered.filter_map(person => entry(person, sheet, team_id, rules))

  Choice {
    match_id: sheet.scheduled.id,
    day: sheet.scheduled.day,
    opponent_id: referee.fixture(sheet, team_id).opponent_id,
    max_borrowed: rules.max_borrowed,
    people: rostered.filter_map(person => candidate(person, sheet, team_id, rules)),
  }
}

// This is none if the team may not borrow the person.
fn candidate(person: Prospect, sheet: Sheet, team_id: Int, rules: Rules) -> Candidate? {
  claim result == entry(person, sheet, team_id, rules)

  fixture = referee.fixture(sheet, team_id)
  if sheet.named_against(team_id).has(person.id) { return none }
  if not eligibility.may_borrow(person.career, fixture, rules) { return none }

  own = person.career.team_on(fixture.day) else panic("a borrowed player is on a roster")
  Candidate {
    person_id: person.id,
    name: person.name,
    team_id: own.id,
    play_ups: person.career.play_ups(sheet.tier, fixture.day),
    may_be_tied_first: not eligibility.may_borrow(person.planned, fixture, rules),
  }
}

// ## What the list should say, as the claims state it

spec fn is_available(person: Prospect, sheet: Sheet, team_id: Int, rules: Rules) -> Bool {
  side = referee.fixture(sheet, team_id)
  is_at_home = team_id == sheet.scheduled.home_id
  opponents = if is_at_home { sheet.away_players } else { sheet.home_players }
  eligibility.may_play(person.career, side, rules)
    and eligibility.is_guest(person.career, side)
    and rules.max_borrowed > 0
    and not (opponents else []).has(person.id)
}

spec fn entry(person: Prospect, sheet: Sheet, team_id: Int, rules: Rules) -> Candidate? {
  if not is_available(person, sheet, team_id, rules) { return none }
  side = referee.fixture(sheet, team_id)
  own = try person.career.team_on(side.day)
  Candidate {
    person_id: person.id,
    name: person.name,
    team_id: own.id,
    play_ups: eligibility.times_played_up(person.career, side.team.tier, side.day),
    may_be_tied_first: eligibility.player_verdict(person.planned, side, rules) != :borrowed,
  }
}
