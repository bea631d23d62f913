// A team's captain, or the organizer, says who plays for it in a match.
import error
import json { Json }
import sql { Row }
import server/db { Tx }
import server/http
import server/verbs { Verbs }
import ./access { ActingFor, Match, Member }
import ./career { Spell }
import ./dates
import ./matches
import ./records { Sheet }
import ./referee { Report }

pub fn add_routes(edit router: http.Router<Text>) {
  router.change("PUT /matches/:id/lineups/:team_id", set_lineup)
}

type PlayerIds = List<Int>
  where it.size <= 30 and Set.of(it).size == it.size,
    "must list at most 30 people, each of them once"

data NewLineup is Json { players: PlayerIds }
data AppearanceRow is Row { match_id: Int, team_id: Int, person_id: Int }

// A lineup with an ineligible player is still saved, since it's the record of who played. But only
// the organizer may change a completed match's lineup, name one of the opponent's players, or leave
// out an ineligible player once match day is over.
fn set_lineup(member: Member, edit tx: Tx, id: Int, team_id: Int, new: NewLineup) -> Report {
  // A captain saves only for their own team, and only if this match was read and had no score.
  claim before db.Db.write {
    member.staff is not none
      or (access.is_captain(member, team_id) and any records.sheet(_, wanted) returned found {
        wanted == id and found is some(sheet) and sheet.scheduled.home_sets is none
      })
  }

  // A captain saves nobody who, by the records that were read, is the opponent's on match day.
  claim before db.Db.write {
    member.staff is not none or any records.sheet(_, wanted) returned found {
      any records.spells(_, _, people) returned all_held {
        wanted == id
          and people == new.players
          and found is some(read_sheet)
          and every (_, spell) in all_held {
            not is_with_opponent(spell, read_sheet.scheduled, team_id)
          }
      }
    }
  }

  // Once match day is over, a captain leaves out only those who are eligible in the lineup that was
  // read first.
  claim before db.Db.write {
    member.staff is not none
      or (records.sheet.calls[0].result is some(some(read_sheet))
        and every named in read_sheet.named_by(team_id) {
          new.players.has(named)
            or (any dates.today() returned today { today <= read_sheet.scheduled.day })
            or any referee.reports(_, _, judged) returned reports {
              judged == [read_sheet] and referee.is_eligible_in(reports[0], named)
            }
        })
  }

  // No lineup is accepted without a save, so the claims above cover each one that is.
  claim if succeeds { db.Db.write called }

  team = access.act_for(member, team_id)
  sheet = matches.find_with_team(edit tx, id, team_id)
  access.check_may_change(member, sheet.scheduled)
  check_players(member, edit tx, sheet, team_id, new.players)

  save(team, edit tx, id, new.players)
  if ends_walkover(sheet, team_id, new.players) {
    tx.must_change(
      "update {access.match_to_score(member, sheet.scheduled)} set walkover_for = null"
    )
  }

  matches.report(edit tx, id)
}

// The refusals come in this order.
fn check_players(member: Member, edit tx: Tx, sheet: Sheet, team_id: Int, players: [Int]) {
  by_captain = member.staff is none
  check_all_are_known(edit tx, players)
  if by_captain { check_none_is_opponents(edit tx, sheet, team_id, players) }
  check_none_is_taken(sheet, team_id, players)
  if by_captain { check_ringers_stay(edit tx, sheet, team_id, players) }
}

fn check_all_are_known(edit tx: Tx, players: [Int]) {
  known = tx.all<Int>("select id from {access.people()} where id = any({players})")
  error.check(known.size == players.size, "a player isn't a known person", code: "unknown_person")
}

// Otherwise a captain could keep the opponent from naming its own player. This goes by the roster,
// since a verdict shows only a player's first fault.
fn check_none_is_opponents(edit tx: Tx, sheet: Sheet, team_id: Int, players: [Int]) {
  fixture = referee.fixture(sheet, team_id)
  for (person_id, spell) in records.spells(edit tx, sheet.season_id, players) {
    if spell.team.id == fixture.opponent_id and spell.period.covers(fixture.day) {
      fail error.conflict(
        "person {person_id} is on the opponent's roster on match day",
        code: "opponents_player",
      )
    }
  }
}

fn check_none_is_taken(sheet: Sheet, team_id: Int, players: [Int]) {
  if sheet.named_against(team_id).any(person_id => players.has(person_id)) {
    fail error.conflict("a player is already in the opponent's lineup", code: "in_both_lineups")
  }
}

// Otherwise a captain could take a ringer off the record after the match, and keep the win.
fn check_ringers_stay(edit tx: Tx, sheet: Sheet, team_id: Int, players: [Int]) {
  if dates.today() <= sheet.scheduled.day { return }
  left_out = sheet.named_by(team_id).filter(person_id => not players.has(person_id))
  if left_out.is_empty() { return }

  eligible = referee.reports(edit tx, sheet.season_id, [sheet])[0].eligible_ids()
  if left_out.first_where(person_id => not eligible.has(person_id)) is some(ringer) {
    fail error.conflict(
      "person {ringer} is ineligible and match day is over, so ask the organizer to leave them out",
      code: "needs_organizer",
    )
  }
}

fn save(team: ActingFor, edit tx: Tx, match_id: Int, players: [Int]) {
  team_id = team.team_id
  tx.execute("delete from {team.lineups()} where match_id = {match_id}")
  tx.execute("insert into {team.lineups()} (match_id, team_id) values ({match_id}, {team_id})")

  // If the opponent names one of them at the same moment, `do nothing` has Postgres ask for the
  // request to be run again, where a plain insert might report a duplicate.
  rows = players.map(person_id => AppearanceRow { match_id, team_id, person_id })
  added = tx.insert_all(team.appearances(), rows, on_conflict: "do nothing")
  if added < rows.size { panic("none of them is in the opponent's lineup") }
}

// Once the absent team has a player, a walkover counts as played, and keeps its score.
fn ends_walkover(sheet: Sheet, team_id: Int, players: [Int]) -> Bool {
  sheet.walkover_for is some(present) and present != team_id and not players.is_empty()
}

// ## What the claims say of spells

spec fn is_with_opponent(spell: Spell, scheduled: Match, team_id: Int) -> Bool {
  spell.period.covers(scheduled.day.day_number())
    and spell.team.id != team_id
    and (spell.team.id == scheduled.home_id or spell.team.id == scheduled.away_id)
}
