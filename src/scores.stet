// Either captain gives a match its score, and the organizer corrects or removes it.
import error
import server/db { Tx }
import server/http
import server/verbs { Verbs }
import ./access { Match, Member, Organizer }
import ./completion { Score }
import ./dates
import ./matches
import ./records
import ./referee { Report }

pub fn add_routes(edit router: http.Router<Text>) {
  router.change("DELETE /matches/:id/score", remove_score)
  router.with(http.Options { cpu: completion.cpu_limit }, group => {
    group.change("PUT /matches/:id/score", set_score)
  })
}

fn set_score(member: Member, edit tx: Tx, id: Int, new: Score) -> Report {
  // A captain saves only if this match was read, had no score, and is their own team's.
  claim before db.Db.write {
    member.staff is not none or any records.sheet(_, wanted) returned found {
      wanted == id
        and found is some(read_sheet)
        and read_sheet.scheduled.home_sets is none
        and (access.is_captain(member, read_sheet.scheduled.home_id)
          or access.is_captain(member, read_sheet.scheduled.away_id))
    }
  }

  claim before db.Db.write { completion.is_cleared(member, id) }

  sheet = matches.find(edit tx, id)
  scheduled = sheet.scheduled
  _ = access.match_to_score(member, scheduled)

  // Both captains may report the match, and agreeing with the first isn't a correction.
  scored = Match { ..scheduled, home_sets: new.home_sets, away_sets: new.away_sets }
  if scored == scheduled { return matches.report(edit tx, id) }

  access.check_may_change(member, scheduled)
  if scheduled.day > dates.today() {
    fail error.conflict("match day hasn't come", code: "too_early")
  }

  if sheet.home_players is none or sheet.away_players is none {
    fail error.conflict("a score needs both teams' lineups", code: "lineup_missing")
  }

  completion.complete(member, edit tx, sheet, new)
  matches.report(edit tx, id)
}

// The match goes back to being unplayed, and keeps its lineups.
fn remove_score(organizer: Organizer, edit tx: Tx, id: Int) {
  tx.must_change("""
    update {access.matches_for(organizer)}
    set home_sets = null, away_sets = null, walkover_for = null where id = {id}
    """)
}
