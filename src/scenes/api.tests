// The requests that several tests send, and ways to read their replies.
import json
import tasks
import server/scenarios { Reply, TestClient, as_user }

// ## Callers

pub const organizer_token: Str = "the organizer's token for tests"

pub fn with_token(name: Str, token: Str) -> TestClient {
  as_user(name).with_header("authorization", "Bearer {token}")
}

pub fn organizer() -> TestClient { with_token("organizer", organizer_token) }

pub data Club { id: Int, captain: TestClient }

// ## Refusals

pub fn code_of(reply: Reply) -> Text? {
  if reply.status() < 300 { none } else { reply.text_at("code") }
}

pub fn is_conflict(reply: Reply, code: Str) -> Bool {
  reply.status() == 409 and reply.text_at("code") == code
}

pub fn is_conflict_over(reply: Reply, code: Str, match_id: Int) -> Bool {
  is_conflict(reply, code) and reply.contains("match {match_id} ")
}

pub fn keeps_on_record(reply: Reply, person: Int) -> Bool {
  is_conflict(reply, "needs_organizer") and reply.contains("person {person} ")
}

// ## Divisions, teams and people

pub fn add_division(name: Str, tier: Int) -> Reply {
  organizer().post("/divisions", json.object().put("name", name).put("tier", tier).finish())
}

pub fn team_body(name: Str, division_id: Int) -> Text {
  json.object().put("name", name).put("division_id", division_id).finish()
}

pub fn add_team(name: Str, division_id: Int) -> Club {
  id = organizer().post("/teams", team_body(name, division_id)).int_at("id")
  Club { id, captain: with_token(name, organizer().post("/teams/{id}/token", "").text_at("token")) }
}

pub fn place_team(team: Club, name: Str, division: Int, season: Int? = none) -> Reply {
  organizer().put("/teams/{team.id}{in_season(season)}", team_body(name, division))
}

pub fn sit_out(team: Club, season: Int) -> Reply {
  organizer().delete("/seasons/{season}/teams/{team.id}")
}

pub fn add_person(name: Str) -> Int {
  organizer().post("/people", json.object().put("name", name).finish()).int_at("id")
}

// The fields of a period, without the braces around them.
fn period_fields(first_day: Str, last_day: Str?) -> Text {
  end = if last_day is some(day) { ",\"last_day\":\"{day}\"" } else { "" }
  "\"first_day\":\"{first_day}\"{end}"
}

pub fn employ(person: Int, first_day: Str, last_day: Str? = none) -> Reply {
  body = "\{\"periods\":[\{{period_fields(first_day, last_day)}\}]\}"
  organizer().put("/people/{person}/employment", body)
}

// Employs the person on just these days, each as a period of its own.
pub fn employ_on(person: Int, days: [Str]) -> Reply {
  periods = days.map(day => "\{{period_fields(day, day)}\}").join(",")
  organizer().put("/people/{person}/employment", "\{\"periods\":[{periods}]\}")
}

// ## Rosters

pub fn spell(team: Club, first_day: Str, last_day: Str? = none) -> Text {
  "\{\"team_id\":{team.id},{period_fields(first_day, last_day)}\}"
}

pub fn history(spells: [Text]) -> Text { "\{\"spells\":[{spells.join(",")}]\}" }

pub fn set_rosters(person: Int, spells: [Text]) -> Reply {
  organizer().put("/people/{person}/rosters", history(spells))
}

pub fn roster_size(team: Club, query: Str) -> Int {
  team.captain.get("/teams/{team.id}/roster{query}").int_at("players.size")
}

// Adds someone who has been employed, and on this team, since long before any match.
pub fn add_player(name: Str, team: Club, since: Str = "2020-01-01") -> Int {
  id = add_person(name)
  expect employ(id, since).status() == 204
  expect set_rosters(id, [spell(team, since)]).status() == 204
  id
}

pub fn transfer_to(team: Club, person: Int, day: Str) -> Reply {
  body = json.object().put("team_id", team.id).put("day", day).finish()
  organizer().post("/people/{person}/transfers", body)
}

// ## Seasons

pub const first_season = 1

// The query that chooses a season. With none, a route means today's.
pub fn in_season(season: Int?) -> Text {
  if season is some(id) { "?season_id={id}" } else { "" }
}

pub fn start_season(first_day: Str, by: TestClient = organizer()) -> Reply {
  by.post("/seasons", json.object().put("first_day", first_day).finish())
}

pub fn remove_season(id: Int) -> Reply { organizer().delete("/seasons/{id}") }

pub fn listed_seasons() -> Text { organizer().get("/seasons").json_at("items") }

pub fn rules_body(wait_days: Int, max_borrowed: Int, play_ups_to_tie: Int) -> Text {
  json.object()
    .put("transfer_wait_days", wait_days)
    .put("max_borrowed", max_borrowed)
    .put("play_ups_to_tie", play_ups_to_tie)
    .finish()
}

// ## Matches

pub fn try_match(day: Str, home: Club, away: Club) -> Reply {
  body = json.object().put("day", day).put("home_id", home.id).put("away_id", away.id).finish()
  organizer().post("/matches", body)
}

pub fn add_match(day: Str, home: Club, away: Club) -> Int {
  try_match(day, home, away).int_at("id")
}

pub fn move_match(id: Int, day: Str) -> Reply {
  organizer().put("/matches/{id}/day", json.object().put("day", day).finish())
}

pub fn set_lineup(by: TestClient, id: Int, team: Club, players: [Int]) -> Reply {
  by.put("/matches/{id}/lineups/{team.id}", "\{\"players\":{json.encode(players)}\}")
}

pub fn set_score(by: TestClient, id: Int, home_sets: Int, away_sets: Int) -> Reply {
  body = json.object().put("home_sets", home_sets).put("away_sets", away_sets).finish()
  by.put("/matches/{id}/score", body)
}

pub fn claim_walkover(by: TestClient, id: Int, team: Club) -> Reply {
  by.put("/matches/{id}/walkover/{team.id}", "")
}

// The verdicts on the "home" or the "away" side's players, in order of their ids.
pub fn verdicts(report: Reply, side: Str) -> List<Text> {
  count = report.int_at("{side}.players.size")
  List.filled_by(count, i => report.text_at("{side}.players.{i}.verdict"))
}

pub fn home_verdicts(id: Int, by: TestClient = organizer()) -> List<Text> {
  verdicts(by.get("/matches/{id}"), "home")
}

// What the match counts as, for the home team and then the away one.
pub fn endings(id: Int) -> (Text, Text) {
  report = organizer().get("/matches/{id}")
  (report.text_at("home.outcome.result"), report.text_at("away.outcome.result"))
}

// ## Standings and borrowing lists

// Each line is a place, a name, the matches played, won, lost and forfeited, and the points.
pub fn standings_of(division: Int, season: Int? = none) -> List<Text> {
  reply = organizer().get("/divisions/{division}/standings{in_season(season)}")
  List.filled_by(reply.int_at("teams.size"), i => {
    counts = ["played", "won", "lost", "forfeited", "points"].map(
      field => "{reply.int_at("teams.{i}.record.{field}")}"
    )
    "{reply.int_at("teams.{i}.place")} {reply.text_at("teams.{i}.name")} {counts.join(" ")}"
  })
}

pub fn borrowable(team: Club, query: Str = "") -> Reply {
  team.captain.get("/teams/{team.id}/borrowable{query}")
}

pub fn advised_matches(advice: Reply) -> List<Int> {
  List.filled_by(advice.int_at("matches.size"), i => advice.int_at("matches.{i}.match_id"))
}

pub fn names_for(advice: Reply, at: Int) -> List<Text> {
  count = advice.int_at("matches.{at}.people.size")
  List.filled_by(count, i => advice.text_at("matches.{at}.people.{i}.name"))
}

// ## Races

// Sends both requests at once. The test is run again for each order of the server's work.
pub fn race(first: concurrent fn() -> Reply, second: concurrent fn() -> Reply) -> (Reply, Reply) {
  simulate(only: [], () => tasks.all(first, second))
}

// Of two requests that rule each other out, one is done, with its status, and the other is refused
// with its code.
pub fn expect_one_wins(replies: (Reply, Reply), statuses: (Int, Int), codes: (Str, Str)) {
  expect (replies.0.status() == statuses.0 and is_conflict(replies.1, codes.1))
    or (replies.1.status() == statuses.1 and is_conflict(replies.0, codes.0))
}
