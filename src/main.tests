// These tests run the real server beside an empty database, on a simulated network and clock.
// The clock starts on Monday 2027-03-01.
import error
import sql
import server/db { Schema }
import server/scenarios { Reply, TestClient, anonymous, move_clock }
import server/test_db
import ./scenes/api {
  Club, add_match, add_player, add_team, borrowable, expect_one_wins, first_season, home_verdicts,
  in_season, is_conflict, listed_seasons, move_match, names_for, organizer, organizer_token,
  place_team, race, remove_season, rules_body, set_lineup, set_rosters, set_score, sit_out, spell,
  standings_of, start_season, team_body, try_match, verdicts,
}
import ./scenes/leagues {
  Autumn, December, League, expect_autumn_standings, last_minutes, line_up, line_up_alone,
  new_autumn, new_december, new_league, play, start_winter, to_end_of_day,
}
import ./scenes/trials { Trial, new_trial }
import ./model

with scenarios

pub fn with_server(scene: fn()) { with_server_on(database.Migrations.steps, [], scene) }

// The server starts on a database that has had these migrations, and then these inserts.
fn with_server_on(migrations: [db.Step], inserts: [Sql], scene: fn()) {
  test_db.run(
    main,
    migrations,
    settings: ["ORGANIZER_TOKEN={organizer_token}"],
    inserts: inserts,
    scene,
  )
}

// ## Seasons

test "a new season ends the last one, and has standings of its own" {
  with_server(() => {
    league = new_autumn().december.league
    expect league.aces.captain.get("/seasons").json_at("items") == `[{"id":1}]`
    expect is_conflict(start_season("2026-10-27"), "has_matches")
    expect start_season("2026-12-02", by: league.aces.captain).status() == 403

    started = start_season("2026-12-02")
    expect started.status() == 201 and started.body == `{"id":2,"first_day":"2026-12-02"}`
    expect listed_seasons()
      == `[{"id":1,"last_day":"2026-12-01"},{"id":2,"first_day":"2026-12-02"}]`
    for day in ["2026-12-02", "2026-10-27"] {
      expect is_conflict(start_season(day), "out_of_order")
    }

    expect standings_of(league.premier) == ["1 Aces 0 0 0 0 0", "1 Kings 0 0 0 0 0"]
    expect standings_of(league.social)
      == ["1 Digs 0 0 0 0 0", "1 Lobs 0 0 0 0 0", "1 Nets 0 0 0 0 0"]
    expect_autumn_standings(league, first_season)
  })
}

test "removing the latest season undoes it, once it has no matches" {
  with_server(() => {
    December { league, lobs, .. } = new_autumn().december
    expect is_conflict(remove_season(first_season), "out_of_order")
    (winter, id) = (start_winter(), add_match("2026-12-08", league.digs, lobs))
    expect is_conflict(remove_season(winter), "has_matches")
    expect is_conflict(remove_season(first_season), "out_of_order")

    spring = start_season("2027-03-01").int_at("id")
    expect is_conflict(remove_season(winter), "out_of_order")
    expect remove_season(spring).status() == 204

    expect organizer().delete("/matches/{id}").status() == 204
    expect remove_season(winter).status() == 204 and listed_seasons() == `[{"id":1}]`
    expect_autumn_standings(league, none)
    expect remove_season(winter).status() == 404
    for path in ["/divisions/{league.social}/standings", "/matches"] {
      expect organizer().get("{path}{in_season(winter)}").status() == 404
    }
  })
}

test "a season that's still to come becomes today's at midnight in UTC" {
  with_server(() => {
    League { premier, aces, kings, .. } = new_league()
    _ = play("2027-03-01", aces, [], kings, [])
    expect start_season("2027-03-02").status() == 201
    move_clock(to_end_of_day)
    expect standings_of(premier)[0] == "1 Aces 1 0 0 1 0"
    move_clock(last_minutes)
    expect standings_of(premier)[0] == "1 Aces 0 0 0 0 0"
  })
}

test "a season may begin on any day, and last for just one" {
  with_server(() => {
    expect start_season("0000-12-31").status() == 400
    for day in ["0001-01-01", "0001-01-02", "9999-12-31"] {
      expect start_season(day).status() == 201
    }

    // A page's last season still ends where the next page's first begins.
    page = organizer().get("/seasons?limit=2")
    expect page.json_at("items.0") == `{"id":1,"last_day":"0000-12-31"}`
    expect page.json_at("items.1") == `{"id":2,"first_day":"0001-01-01","last_day":"0001-01-01"}`
    expect organizer().get("/seasons?after={page.text_at("next")}").text_at("items.0.last_day")
      == "9999-12-30"
  })
}

test "a match stays in its season, which is the last reason to refuse a move" {
  with_server(() => {
    League { aces, kings, .. } = new_league()
    second = start_season("2027-03-01").int_at("id")
    expect start_season("2027-04-01").status() == 201
    earlier = play("2027-02-01", aces, [], kings, [])
    later = add_match("2027-03-01", aces, kings)
    expect move_match(earlier, "2027-02-28").status() == 200
    expect is_conflict(move_match(earlier, "2027-03-02"), "too_early")

    met = try_match("2027-03-01", aces, kings)
    expect met.status() == 409 and move_match(earlier, "2027-03-01").body == met.body
    for day in ["2027-02-27", "2027-04-01"] {
      expect is_conflict(move_match(later, day), "other_season")
    }

    expect organizer().get("/matches{in_season(second)}").json_at("items")
      == `[{"id":2,"day":"2027-03-01","division_id":1,"home_id":1,"away_id":2}]`
  })
}

test "a team is promoted for one season alone" {
  with_server(() => {
    Autumn { december, played_up, .. } = new_autumn()
    December { league, lobs, kim, dee, .. } = december
    League { premier, social, aces, kings, digs, nets } = copy league
    _ = start_winter()
    expect place_team(digs, "Digs", premier).status() == 200
    expect place_team(kings, "Kings", social).body == `{"id":2,"name":"Kings","division_id":2}`
    expect home_verdicts(played_up[0]) == ["own", "borrowed"]
    expect_autumn_standings(league, first_season)

    expect is_conflict(try_match("2026-11-24", digs, aces), "different_divisions")
    expect try_match("2026-12-08", digs, aces).status() == 201
    expect is_conflict(place_team(digs, "Digs", social), "has_matches")
    expect home_verdicts(line_up("2026-12-09", nets, [kim, dee], lobs, []))
      == ["borrowed", "from_stronger_division"]
  })
}

test "a team may sit a season out, and a new one sits out the others" {
  with_server(() => {
    December { league, lobs, lou, .. } = new_autumn().december
    League { social, aces, kings, digs, nets, .. } = copy league
    winter = start_winter()
    for _ in 0..2 { expect sit_out(lobs, winter).status() == 204 }
    expect standings_of(social) == ["1 Digs 0 0 0 0 0", "1 Nets 0 0 0 0 0"]
    expect lobs.captain.get("/teams").json_at("items.4") == `{"id":5,"name":"Lobs"}`
    expect lobs.captain.get("/teams{in_season(first_season)}").int_at("items.4.division_id")
      == social
    expect is_conflict(try_match("2026-12-08", lobs, nets), "different_divisions")

    ids = ["2026-12-01", "2026-12-08"].map(day => line_up(day, aces, [lou], kings, []))
    expect ids.flat_map(id => home_verdicts(id)) == ["borrowed", "not_rostered"]
    expect names_for(borrowable(aces, "?week_of=2026-12-08"), 0) == ["Dee", "Ned"]

    _ = add_team("Spikes", social)
    expect standings_of(social)[2] == "1 Spikes 0 0 0 0 0"
    expect_autumn_standings(league, first_season)
    for team in [digs, nets] {
      expect is_conflict(sit_out(team, first_season), "has_matches")
    }

    expect place_team(lobs, "Lobs", social).status() == 200
      and home_verdicts(ids[1]) == ["borrowed"]
  })
}

test "a team can't sit out a season in which its players have appeared" {
  with_server(() => {
    december = new_december()
    December { league, lobs, lou, .. } = copy december
    id = december.play_up(lou, ["2026-12-08"])[0]
    expect is_conflict(sit_out(lobs, first_season), "players_appeared")
    expect is_conflict(sit_out(league.aces, first_season), "has_matches")
    expect standings_of(league.premier)[0] == "1 Aces 1 1 0 0 2"

    expect organizer().delete("/matches/{id}/score").status() == 204
    expect is_conflict(sit_out(lobs, first_season), "players_appeared")
    expect sit_out(lobs, start_season("2026-12-09").int_at("id")).status() == 204

    // Changing its division is still a correction.
    expect place_team(lobs, "Lobs", league.premier, first_season).status() == 200
  })
}

test "a lineup that's still to come doesn't stop a team from sitting out" {
  with_server(() => {
    December { league, lobs, al, lou, .. } = new_december()
    id = line_up_alone("2026-12-22", league.aces, league.kings, league.aces, [al, lou])
    expect sit_out(lobs, first_season).status() == 204
    expect home_verdicts(id) == ["own", "not_rostered"]
    expect move_match(id, "2026-12-08").status() == 200
    expect sit_out(lobs, first_season).status() == 204
  })
}

test "an appearance stops a team from sitting out once its day has come or it has a score" {
  with_server(() => {
    December { league, lobs, lou, .. } = new_december()
    id = line_up("2026-12-15", league.aces, [], league.kings, [lou])
    expect is_conflict(sit_out(lobs, first_season), "players_appeared")
    expect set_score(organizer(), id, 0, 2).status() == 200
    move_clock(-24h)
    expect is_conflict(sit_out(lobs, first_season), "players_appeared")
    expect organizer().delete("/matches/{id}/score").status() == 204
    expect sit_out(lobs, first_season).status() == 204
  })
}

test "any appearance while on a team's roster stops it from sitting out, even an illegal one" {
  (day, status) = each(("04", 204), ("05", 409), ("06", 409), ("07", 204))
  with_server(() => {
    December { league, lobs, lou, .. } = new_december()
    spells = [
      spell(league.digs, "2026-01-01", "2026-12-04"),
      spell(lobs, "2026-12-05", "2026-12-06"),
      spell(league.digs, "2026-12-07"),
    ]

    expect set_rosters(lou, spells).status() == 204
    _ = line_up("2026-12-{day}", league.aces, [lou], league.kings, [])
    expect sit_out(lobs, first_season).status() == status
  })
}

test "two teams that sit out can't meet, and a new season keeps them out" {
  with_server(() => {
    League { social, digs, nets, .. } = new_league()
    spring = start_season("2027-04-01").int_at("id")
    for team in [digs, nets] { expect sit_out(team, spring).status() == 204 }
    expect organizer().post("/teams{in_season(spring)}", team_body("Lobs", social)).status() == 201
    expect is_conflict(try_match("2027-04-01", digs, nets), "different_divisions")
    expect standings_of(social, start_season("2027-07-01").int_at("id")) == ["1 Lobs 0 0 0 0 0"]
    expect standings_of(social) == ["1 Digs 0 0 0 0 0", "1 Nets 0 0 0 0 0"]
  })
}

test "a team keeps one name in every season, and a refused change leaves it" {
  with_server(() => {
    League { premier, social, aces, kings, .. } = new_league()
    spring = start_season("2027-04-01").int_at("id")
    _ = add_match("2027-04-01", aces, kings)
    expect place_team(aces, "Jacks", premier, spring).status() == 200
    expect is_conflict(place_team(aces, "Queens", social, spring), "has_matches")
    expect organizer().get("/teams").text_at("items.0.name") == "Jacks"

    stranger = Club { ..copy aces, id: 99 }
    for reply in [
      organizer().get("/teams{in_season(99)}"),
      organizer().post("/teams{in_season(99)}", team_body("Lobs", social)),
      place_team(aces, "Aces", premier, 99),
      place_team(stranger, "Lobs", premier),
      sit_out(aces, 99),
      sit_out(stranger, spring),
    ] {
      expect reply.status() == 404
    }
  })
}

test "the database itself keeps a match's teams in its division that season" {
  with_server(() => {
    League { aces, kings, .. } = new_league()
    _ = (start_season("2027-04-01"), add_match("2027-04-01", aces, kings))
    with db.Pool = db.new_pool(), db.Db = test_db.of_scene() {
      for team in [aces, kings] {
        expect db.transaction(tx => {
          tx.execute("update entry set division_id = 2 where season_id = 2 and team_id = {team.id}")
        }) fails error.Error { status: 409, .. }
      }
    }
  })
}

// Whether the reply is a 400 whose message is about this name.
fn refuses_name(reply: Reply, name: Str) -> Bool {
  reply.status() == 400 and reply.text_at("error").starts_with("{name}: ")
}

test "a mistyped season doesn't change today's numbers" {
  with_server(() => {
    captain = new_december().league.aces.captain
    expect start_season("2027-02-01").int_at("id") == 2
    for (query, name) in [
      ("season=2", "season"),
      ("season_id=", "season_id"),
      ("season_id=2&x=1", "x"),
    ] {
      expect refuses_name(organizer().put("/rules?{query}", rules_body(14, 2, 3)), name)
      expect captain.put("/rules?{query}", rules_body(14, 2, 3)).status() == 403
    }

    for season in 1..=2 {
      expect captain.get("/rules{in_season(season)}").body == rules_body(7, 2, 3)
    }
  })
}

test "a mistyped season doesn't promote a team today, or add one" {
  with_server(() => {
    December { league, lobs, dee, ned, lou, .. } = new_december()
    League { premier, social, digs, nets, .. } = league
    expect start_season("2027-02-01").int_at("id") == 2
    won = line_up("2026-12-08", digs, [dee, lou], nets, [ned])
    expect set_score(digs.captain, won, 2, 0).status() == 200
    for (query, status) in [("season=2", 400), ("season_id=2", 200)] {
      promoted = organizer().put("/teams/{lobs.id}?{query}", team_body("Lobs", premier))
      expect promoted.status() == status and standings_of(social)[0] == "1 Digs 1 1 0 0 2"
    }

    expect refuses_name(organizer().get("/divisions/{social}/standings?season=2"), "season")
    expect refuses_name(organizer().post("/teams?season=2", team_body("Spikes", social)), "season")
    expect organizer().get("/teams").int_at("items.size") == 5
    expect organizer().get("/matches?season_id=1&from=2026-12-01&limit=1").int_at("items.0.id")
      == won
  })
}

// The routes that take `?season_id=`, each with a body that it accepts and its query's other names.
fn seasonal_routes() -> Map<Text, (Text, List<Text>)> {
  Map.of_pairs<Text, (Text, List<Text>)>([
    ("GET /divisions/:id/standings", ("", [])),
    ("GET /matches", ("", ["team_id", "from", "after", "limit"])),
    ("GET /rules", ("", [])),
    ("PUT /rules", (rules_body(14, 2, 3), [])),
    ("GET /teams", ("", ["after", "limit"])),
    ("POST /teams", (team_body("Spikes", 2), [])),
    ("PUT /teams/:id", (team_body("Jacks", 2), [])),
  ])
}

// Pairs that a query might have, with the name that each stands for.
const query_pairs: List<(Text, Text)> = [
  ("season=2", "season"),
  ("Season_id=2", "Season_id"),
  ("season_id[]=2", "season_id[]"),
  ("season+id=2", "season id"),
  ("x", "x"),
  ("on=2027-03-01", "on"),
  ("team_id=1", "team_id"),
  ("from=", "from"),
  ("after=", "after"),
  ("l%69mit=1", "limit"),
]

// All that the routes which take a season can change.
fn seasonal_rows() -> List<List<Text?>> {
  test_db.rows("select * from league_rules order by season_id")
    + test_db.rows("select * from entry order by season_id, team_id")
    + test_db.rows("select id, name from team order by id")
}

fn expect_strict_query(method: Str, path: Str, body: Str, names: [Text], captain: TestClient) {
  var refused: List<(Text, Text)> = [("season_id=", "season_id"), ("season_id", "season_id")]
  for (pair, name) in query_pairs {
    for query in [pair, "season_id=2&{pair}", "{pair}&season_id=2"] {
      if names.has(name) {
        expect organizer().call(method, "{path}?{query}", body).status() == 200
      } else {
        refused.push((query, name))
      }
    }
  }

  saved = seasonal_rows()
  for (query, name) in refused {
    target = "{path}?{query}"
    expect refuses_name(organizer().call(method, target, body), name)
    expect anonymous().call(method, target, body).status() == 401
    expect captain.call(method, target, body).status() == if method == "GET" { 400 } else { 403 }
  }

  expect seasonal_rows() == saved
  expect organizer().call(method, "{path}?season%5Fid=2&", body).status()
    == if method == "POST" { 201 } else { 200 }
}

// This finds the routes by itself, so one that comes to take a season has to be listed above.
test "each route that takes a season refuses a query that it doesn't understand, and no other does" {
  set_time_limit(120s)
  with_server(() => {
    captain = new_league().aces.captain
    expect start_season("2027-04-01").int_at("id") == 2
    var unseen = seasonal_routes()
    for (method, pattern) in scenarios.served_routes() {
      if unseen.swap_remove("{method} {pattern}") is some((body, names)) {
        expect_strict_query(method, pattern.replace(":id", "1"), body, names, captain)
        continue
      }

      // With an unknown id and no body, a route that writes saves nothing.
      for path in scenarios.fill_in_path(pattern, [if method == "GET" { "1" } else { "99" }]) {
        plain = organizer().call(method, path, "")
        for query in ["season=2", "season_id=", "season_id=x"] {
          asked = organizer().call(method, "{path}?{query}", "")
          expect asked.status() == plain.status() and asked.body == plain.body
        }
      }
    }

    expect unseen.is_empty()
  })
}

const before_seasons = 11  // the number of migrations

// Bo, of the Digs, has played up once, which is enough to tie him.
const old_league: Sql = """
  insert into division (name, tier) values ('Premier', 1), ('Social', 2);
  insert into team (name, division_id) values ('Aces', 1), ('Kings', 1), ('Digs', 2), ('Nets', 2);
  insert into person (name) values ('Bo');
  insert into employment values (1, '2020-01-01', null);
  insert into roster values (1, 3, '2020-01-01', null);
  update league_rules set transfer_wait_days = 9, max_borrowed = 4, play_ups_to_tie = 1;
  insert into league_match (day, division_id, home_id, away_id)
    values ('2027-02-01', 1, 1, 2), ('2027-02-02', 2, 3, 4);
  insert into lineup values (1, 1), (1, 2), (2, 3), (2, 4);
  insert into appearance values (1, 1, 1), (2, 3, 1);
  update league_match set home_sets = 2, away_sets = 0
  """

test "a database from before seasons opens with everything in the first" {
  with_server_on(database.Migrations.steps[..before_seasons], [old_league], () => {
    expect listed_seasons() == `[{"id":1}]`
    expect organizer().get("/rules").body == rules_body(9, 4, 1)
    expect organizer().get("/matches{in_season(first_season)}").int_at("items.size") == 2
    expect standings_of(1) == ["1 Aces 1 1 0 0 2", "2 Kings 1 0 0 1 0"]
    expect home_verdicts(2) == ["tied_to_stronger_division"]

    expect start_season("2027-03-01").status() == 201
    expect standings_of(2) == ["1 Digs 0 0 0 0 0", "1 Nets 0 0 0 0 0"]
  })
}

// ## Walkovers

test "an old database's made-up score is no walkover, but can be replaced by one" {
  with_server_on(database.Migrations.steps[..before_seasons], [old_league], () => {
    expect is_conflict(organizer().put("/matches/1/walkover/1", ""), "has_score")
    expect organizer().delete("/matches/1/score").status() == 204
    expect organizer().put("/matches/1/walkover/1", "").int_at("home.sets") == 3
    expect standings_of(1) == ["1 Aces 1 1 0 0 2", "2 Kings 1 0 0 1 0"]
  })
}

// ## Races

// The Aces' one match, on 1 March, is scored. It counts for both teams in the last season, which
// has that day, and in no other.
fn expect_to_count_once(league: League, id: Int) {
  for team in [league.aces, league.kings] { _ = set_lineup(organizer(), id, team, []) }
  expect set_score(organizer(), id, 2, 0).status() == 200
  listed = organizer().get("/seasons")
  count = listed.int_at("items.size")
  for at in 0..count {
    played = if at == count - 1 { 1 } else { 0 }
    expect standings_of(league.premier, listed.int_at("items.{at}.id"))
      == ["1 Aces {played} 0 0 {played} 0", "1 Kings {played} 0 0 {played} 0"]
  }
}

test "a match that's added as a season starts is in the season of its day" {
  set_time_limit(120s)
  with_server(() => {
    league = new_league()
    (added, started) = race(
      () => try_match("2027-03-01", league.aces, league.kings),
      () => start_season("2027-03-01"),
    )

    expect started.status() == 201 or is_conflict(started, "has_matches")
    expect_to_count_once(league, added.int_at("id"))
  })
}

test "a match that's added as its season is removed is in the season of its day" {
  set_time_limit(120s)
  with_server(() => {
    (league, season) = (new_league(), start_season("2027-03-01").int_at("id"))
    (added, removed) =
      race(() => try_match("2027-03-01", league.aces, league.kings), () => remove_season(season))

    expect removed.status() == 204 or is_conflict(removed, "has_matches")
    expect_to_count_once(league, added.int_at("id"))
  })
}

test "a match can't be moved into a season as it starts" {
  set_time_limit(120s)
  with_server(() => {
    League { aces, kings, .. } = new_league()
    id = add_match("2027-02-01", aces, kings)
    replies = race(() => move_match(id, "2027-03-01"), () => start_season("2027-03-01"))
    expect_one_wins(replies, (200, 201), ("other_season", "has_matches"))
  })
}

test "a team can't leave its division as it's given a match there" {
  set_time_limit(120s)
  sits_out = each(false, true)
  with_server(() => {
    League { social, aces, kings, .. } = new_league()
    replies = race(
      () => try_match("2027-03-01", aces, kings),
      () => if sits_out {
        sit_out(kings, first_season)
      } else {
        place_team(kings, "Kings", social)
      },
    )

    done = (201, if sits_out { 204 } else { 200 })
    expect_one_wins(replies, done, ("different_divisions", "has_matches"))
  })
}

test "a team that sits out as its player is borrowed can't spoil an appearance that was legal" {
  set_time_limit(120s)
  with_server(() => {
    League { aces, kings, digs, .. } = new_league()
    (bo, id) = (add_player("Bo", digs), add_match("2027-03-01", aces, kings))
    (left, named) =
      race(() => sit_out(digs, first_season), () => set_lineup(aces.captain, id, aces, [bo]))

    if left.status() == 204 {
      expect verdicts(named, "home") == ["not_rostered"]
    } else {
      expect is_conflict(left, "players_appeared") and verdicts(named, "home") == ["borrowed"]
    }
  })
}

test "seasons that are started or removed at once stay in order" {
  set_time_limit(120s)
  with_server(() => {
    starts = race(() => start_season("2027-04-01"), () => start_season("2027-04-01"))
    expect_one_wins(starts, (201, 201), ("out_of_order", "out_of_order"))

    spring = organizer().get("/seasons").int_at("items.1.id")
    (removed, started) = race(() => remove_season(spring), () => start_season("2027-03-15"))
    expect removed.status() == 204
    expect started.status() == 201 or is_conflict(started, "out_of_order")
    expect organizer().get("/seasons").int_at("items.size")
      == if started.status() == 201 { 2 } else { 1 }
  })
}

// ## Seasons against the model

// The organizer deletes the latest season's matches, and then the season.
fn Trial.remove_latest(edit self) {
  latest = @season_ids.size - 1
  for game in @model.games_in(latest) {
    expect is_conflict(remove_season(@season_ids[latest]), "has_matches")
    expect organizer().delete("/matches/{game.id}").status() == 204
    @model.games.retain(other => other.id != game.id)
  }

  expect remove_season(@season_ids.remove(latest)).status() == 204
  _ = @model.seasons.pop()
}

// All that's shown of a season: its standings, and the reports on its matches.
fn Trial.shown_in(self, season: Int) -> List<Text> {
  List.filled_by(3, i => @standings(i + 1, season).body)
    + @model.games_in(season).map(game => organizer().get("/matches/{game.id}").body)
}

// Changes one season's numbers, divisions or matches, and returns its position.
fn Trial.change_a_season(edit self) -> Int {
  (season, at) = (@rng.below(@season_ids.size), @rng.below(@model.games.size))
  game = copy @model.games[at]
  match @rng.below(6) {
    0 => @renumber(season, play_ups_to_tie: 1 + at % 2)
    1 | 2 => @place_team(season)
    3 => {
      expect organizer().delete("/matches/{@model.games.remove(at).id}").status() == 204
      return @model.season_at(game.day)
    }
    else => {
      @score(at)
      return @model.season_at(game.day)
    }
  }

  season
}

// This asks the model only which season each match is in.
test "whatever is done to one season, the others are shown as they were" {
  set_time_limit(5m)
  seed = each(1..=3)
  with_server(() => {
    var trial = new_trial(seed)
    trial.add_seasons([3, 7])
    for _ in 0..24 { trial.add_game(unscored_in_five: 3) }
    var shown = List.filled_by(3, season => trial.shown_in(season))
    for _ in 0..16 {
      changed = trial.change_a_season()
      now = List.filled_by(3, season => trial.shown_in(season))
      for season in 0..3 { expect season == changed or now[season] == shown[season] }
      shown = now
    }

    trial.remove_latest()
    expect List.filled_by(2, season => trial.shown_in(season)) == shown[..2]
    for day in 2..model.days { trial.start_season(day) }
    expect List.filled_by(2, season => trial.shown_in(season)) == shown[..2]
    _ = trial.compare_all()
  })
}
