// The organizer enters teams, places them in each season, and gives each one's captain a token.
import error
import json { Json }
import sql { Row }
import server/auth
import server/db { Page, Tx }
import server/http { Created, SignedIn }
import server/owned
import server/row
import server/row_ids { Id }
import server/verbs { Verbs }
import ./access { Division, EntryRow, Name, Organizer, TeamRow, Teams }
import ./records
import ./season_query
import ./seasons

pub fn add_routes(edit router: http.Router<Text>) {
  router.query("GET /teams", list_teams)
  router.change("POST /teams", add_team)
  router.change("PUT /teams/:id", correct_team)
  router.change("DELETE /seasons/:id/teams/:team_id", sit_out)

  // A token is never stored, so a retry can't be sent the same one. It gets a new one.
  router.change("POST /teams/:id/token", replace_token, key: :ignored)
}

// A team as it is in one season. It has no division in a season that it sits out.
pub data Placed is Json, Row { id: Id<Teams>, name: Text, division_id: Int? }

pub fn placed_in(season_id: Int) -> sql.Rows<Placed> {
  """
    select team.id, team.name, entry.division_id from {access.teams()}
    left join {access.entries_in(season_id)} on entry.team_id = team.id
    """
}

fn list_teams(
  _: SignedIn<Text>,
  edit tx: Tx,
  request: http.Request,
  season: season_query.Unchecked,
  paging: owned.Wanted<100>,
) -> Page<Placed> {
  season_id = season.check_query(request, season_query.names_in(paging)).find_or_current(edit tx)
  tx.page<Placed>(placed_in(season_id), "id", paging.page())
}

data TeamFields is Json { name: Name, division_id: Int }

fn check_division(edit tx: Tx, id: Int) {
  _ = error.check_field(
    "division_id",
    tx.find<Division>(access.divisions(), id),
    "isn't a division",
  )
}

// The team sits out the other seasons that exist.
fn add_team(
  organizer: Organizer,
  edit tx: Tx,
  request: http.Request,
  season: season_query.Unchecked,
  new: TeamFields,
) -> Created<Placed> {
  season_id = season.check_query(request).find_or_current(edit tx)
  check_division(edit tx, new.division_id)
  team = row.required(
    tx.execute_one<TeamRow>(
      "insert into {access.teams_for(organizer)} (name) values ({new.name}) returning id, name"
    )
  )

  tx.execute("""
    insert into {access.entries_for(organizer)} (season_id, team_id, division_id)
    values ({season_id}, {team.id}, {new.division_id})
    """)
  Created(Placed { id: team.id, name: team.name, division_id: new.division_id })
}

// The name is for every season, and the division for this one alone.
fn correct_team(
  organizer: Organizer,
  edit tx: Tx,
  id: Int,
  request: http.Request,
  season: season_query.Unchecked,
  new: TeamFields,
) -> Placed {
  season_id = season.check_query(request).find_or_current(edit tx)
  check_division(edit tx, new.division_id)
  tx.must_change("update {access.teams_for(organizer)} set name = {new.name} where id = {id}")
  place(organizer, edit tx, season_id, id, new.division_id)
}

fn sit_out(organizer: Organizer, edit tx: Tx, id: Int, team_id: Int) {
  seasons.check_exists(edit tx, id)
  _ = place(organizer, edit tx, id, team_id, none)
}

// Gives the team a division for the season, or with none, has it sit out.
fn place(
  organizer: Organizer,
  edit tx: Tx,
  season_id: Int,
  team_id: Int,
  division_id: Int?,
) -> Placed {
  team = error.found(tx.find<Placed>(placed_in(season_id), team_id))
  if team.division_id == division_id { return team }

  its_matches = access.matches_in(season_id).where("{team_id} in (home_id, away_id)")
  if records.has_any(edit tx, its_matches) {
    fail error.conflict("the team has a match in that season", code: "has_matches")
  }

  // Otherwise the teams that borrowed its players would forfeit.
  if division_id is none and have_players_appeared(edit tx, season_id, team_id) {
    fail error.conflict("the team's players have appeared in that season", code: "players_appeared")
  }

  entries = access.entries_for(organizer)
  tx.execute("delete from {entries} where season_id = {season_id} and team_id = {team_id}")
  if division_id is some(joining) {
    tx.insert(entries, EntryRow { season_id, team_id, division_id: joining })
  }

  Placed { ..team, division_id }
}

// Whether anyone has made a past appearance in the season while on the team's roster. With a join
// in place of the inner query, Postgres may try each of the team's spells against every match.
fn have_players_appeared(edit tx: Tx, season_id: Int, team_id: Int) -> Bool {
  records.has_any(edit tx, records.past(access.matches_in(season_id)).where("""
    exists (
      select 1 from {access.appearances()}
      where appearance.match_id = league_match.id and {team_id} = (
        select roster.team_id from {access.rosters()}
        where roster.person_id = appearance.person_id and roster.first_day <= league_match.day
          and (roster.last_day is null or roster.last_day >= league_match.day)))
    """))
}

// The team's last token stops working, which is how a captain is replaced.
fn replace_token(organizer: Organizer, edit tx: Tx, id: Int) -> http.Response {
  token = auth.new_token()
  tx.must_change(
    "update {access.teams_for(organizer)} set token_hash = {token.hash} where id = {id}"
  )
  http.json_with_token(201, "token", token)
}
