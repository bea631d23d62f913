// Starts the real server beside a database, on a simulated network and clock. The tests here open
// an old database, and those in scenes/ begin with an empty one.
import sql
import server/db { Schema }
import server/scenarios
import server/test_db
import ./scenes/api {
  first_season, home_verdicts, in_season, is_conflict, listed_seasons, organizer, organizer_token,
  rules_body, standings_of, start_season,
}

with scenarios

pub fn with_server(scene: fn()) { with_server_on(database.Migrations.steps, [], scene) }

// The server starts on a database that has had these migrations, and then these inserts.
fn with_server_on(migrations: [db.Step], inserts: [Sql], scene: fn()) {
  test_db.run(
    main,
    migrations,
    settings: ["ORGANIZER_TOKEN={organizer_token}"],
    inserts: inserts,
    scene,
  )
}

// ## Old databases

const before_seasons = 11  // the number of migrations

// Bo, of the Digs, has played up once, which is enough to tie him.
const old_league: Sql = """
  insert into division (name, tier) values ('Premier', 1), ('Social', 2);
  insert into team (name, division_id) values ('Aces', 1), ('Kings', 1), ('Digs', 2), ('Nets', 2);
  insert into person (name) values ('Bo');
  insert into employment values (1, '2020-01-01', null);
  insert into roster values (1, 3, '2020-01-01', null);
  update league_rules set transfer_wait_days = 9, max_borrowed = 4, play_ups_to_tie = 1;
  insert into league_match (day, division_id, home_id, away_id)
    values ('2027-02-01', 1, 1, 2), ('2027-02-02', 2, 3, 4);
  insert into lineup values (1, 1), (1, 2), (2, 3), (2, 4);
  insert into appearance values (1, 1, 1), (2, 3, 1);
  update league_match set home_sets = 2, away_sets = 0
  """

fn with_old_league(scene: fn()) {
  with_server_on(database.Migrations.steps[..before_seasons], [old_league], scene)
}

test "a database from before seasons opens with everything in the first" {
  with_old_league(() => {
    expect listed_seasons() == `[{"id":1}]`
    expect organizer().get("/rules").body == rules_body(9, 4, 1)
    expect organizer().get("/matches{in_season(first_season)}").int_at("items.size") == 2
    expect standings_of(1) == ["1 Aces 1 1 0 0 2", "2 Kings 1 0 0 1 0"]
    expect home_verdicts(2) == ["tied_to_stronger_division"]

    expect start_season("2027-03-01").status() == 201
    expect standings_of(2) == ["1 Digs 0 0 0 0 0", "1 Nets 0 0 0 0 0"]
  })
}

test "an old database's made-up score is no walkover, but can be replaced by one" {
  with_old_league(() => {
    expect is_conflict(organizer().put("/matches/1/walkover/1", ""), "has_score")
    expect organizer().delete("/matches/1/score").status() == 204
    expect organizer().put("/matches/1/walkover/1", "").int_at("home.sets") == 3
    expect standings_of(1) == ["1 Aces 1 1 0 0 2", "2 Kings 1 0 0 1 0"]
  })
}
