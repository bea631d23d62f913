// The organizer schedules matches between teams that share a division that season.
import error
import json { Json }
import server/db { Page, Tx }
import server/http { Created, SignedIn }
import server/owned
import server/row
import server/verbs { Verbs }
import ./access { Match, MatchRow, Organizer }
import ./dates { CalendarDay }
import ./season_query
import ./seasons
import ./teams { Placed }

pub fn add_routes(edit router: http.Router<Text>) {
  router.query("GET /matches", list_matches)
  router.change("POST /matches", add_match)
  router.change("PUT /matches/:id/day", move_match)
  router.change("DELETE /matches/:id", remove_match)
}

data Filter is http.Query { team_id: Int? = none, from: CalendarDay? = none }

fn list_matches(
  _: SignedIn<Text>,
  edit tx: Tx,
  request: http.Request,
  season: season_query.Unchecked,
  filter: Filter,
  paging: owned.Wanted<100>,
) -> Page<Match> {
  other_names = season_query.names_in(filter) + season_query.names_in(paging)
  season_id = season.check_query(request, other_names).find(edit tx)
  var rows = if season_id is some(id) { access.matches_in(id) } else { access.matches() }
  if filter.team_id is some(id) { rows = rows.where("{id} in (home_id, away_id)") }
  if filter.from is some(day) { rows = rows.where("day >= {day}") }
  tx.page<Match>(rows, "day, id", paging.page())
}

data NewMatch is Json { day: CalendarDay, home_id: Int, away_id: Int }
  where home_id != away_id, "needs two different teams"

fn add_match(organizer: Organizer, edit tx: Tx, new: NewMatch) -> Created<Match> {
  season_id = seasons.id_on(edit tx, new.day)
  placed = teams.placed_in(season_id)
  home = error.check_field("home_id", tx.find<Placed>(placed, new.home_id), "isn't a team")
  away = error.check_field("away_id", tx.find<Placed>(placed, new.away_id), "isn't a team")
  if home.division_id is none or home.division_id != away.division_id {
    fail error.conflict("the teams are in different divisions", code: "different_divisions")
  }

  Created(row.required(tx.execute_one<Match>("""
    insert into {access.matches_for(organizer)} (season_id, day, division_id, home_id, away_id)
    values ({season_id}, {new.day}, {home.division_id}, {new.home_id}, {new.away_id}) returning *
    """)))
}

data NewDay is Json { day: CalendarDay }

fn move_match(organizer: Organizer, edit tx: Tx, id: Int, new: NewDay) -> Match {
  MatchRow { scheduled, season_id, .. } = error.found(tx.find<MatchRow>(access.matches(), id))
  if scheduled.is_completed() and new.day > dates.today() {
    fail error.conflict("a completed match can't be in the future", code: "too_early")
  }

  moved = Match { ..scheduled, day: new.day }
  tx.save(access.matches_for(organizer), scheduled, moved)

  // This follows the save, so that the database's refusal of a second meeting that day comes first.
  if seasons.id_on(edit tx, new.day) != season_id {
    fail error.conflict("a match can't be moved into another season", code: "other_season")
  }

  moved
}

fn remove_match(organizer: Organizer, edit tx: Tx, id: Int) {
  tx.must_change("delete from {access.matches_for(organizer)} where id = {id}")
}
