// A mistyped `?season_id=` is refused, and is never taken for today's season.
import server/scenarios { Reply, TestClient, anonymous }
import server/test_db
import ../main { with_server }
import ./api { in_season, organizer, rules_body, set_score, standings_of, start_season, team_body }
import ./leagues { December, League, line_up, new_december, new_league }

with scenarios

// Whether the reply is a 400 whose message is about this name.
fn refuses_name(reply: Reply, name: Str) -> Bool {
  reply.status() == 400 and reply.text_at("error").starts_with("{name}: ")
}

test "a mistyped season doesn't change today's numbers" {
  with_server(() => {
    captain = new_december().league.aces.captain
    expect start_season("2027-02-01").int_at("id") == 2
    for (query, name) in [
      ("season=2", "season"),
      ("season_id=", "season_id"),
      ("season_id=2&x=1", "x"),
    ] {
      expect refuses_name(organizer().put("/rules?{query}", rules_body(14, 2, 3)), name)
      expect captain.put("/rules?{query}", rules_body(14, 2, 3)).status() == 403
    }

    for season in 1..=2 {
      expect captain.get("/rules{in_season(season)}").body == rules_body(7, 2, 3)
    }
  })
}

test "a mistyped season doesn't promote a team today, or add one" {
  with_server(() => {
    December { league, lobs, dee, ned, lou, .. } = new_december()
    League { premier, social, digs, nets, .. } = league
    expect start_season("2027-02-01").int_at("id") == 2
    won = line_up("2026-12-08", digs, [dee, lou], nets, [ned])
    expect set_score(digs.captain, won, 2, 0).status() == 200
    for (query, status) in [("season=2", 400), ("season_id=2", 200)] {
      promoted = organizer().put("/teams/{lobs.id}?{query}", team_body("Lobs", premier))
      expect promoted.status() == status and standings_of(social)[0] == "1 Digs 1 1 0 0 2"
    }

    expect refuses_name(organizer().get("/divisions/{social}/standings?season=2"), "season")
    expect refuses_name(organizer().post("/teams?season=2", team_body("Spikes", social)), "season")
    expect organizer().get("/teams").int_at("items.size") == 5
    expect organizer().get("/matches?season_id=1&from=2026-12-01&limit=1").int_at("items.0.id")
      == won
  })
}

// The routes that take `?season_id=`, each with a body that it accepts and its query's other names.
fn seasonal_routes() -> Map<Text, (Text, List<Text>)> {
  Map.of_pairs<Text, (Text, List<Text>)>([
    ("GET /divisions/:id/standings", ("", [])),
    ("GET /matches", ("", ["team_id", "from", "after", "limit"])),
    ("GET /rules", ("", [])),
    ("PUT /rules", (rules_body(14, 2, 3), [])),
    ("GET /teams", ("", ["after", "limit"])),
    ("POST /teams", (team_body("Spikes", 2), [])),
    ("PUT /teams/:id", (team_body("Jacks", 2), [])),
  ])
}

// Pairs that a query might have, with the name that each stands for.
const query_pairs: List<(Text, Text)> = [
  ("season=2", "season"),
  ("Season_id=2", "Season_id"),
  ("season_id[]=2", "season_id[]"),
  ("season+id=2", "season id"),
  ("x", "x"),
  ("on=2027-03-01", "on"),
  ("team_id=1", "team_id"),
  ("from=", "from"),
  ("after=", "after"),
  ("l%69mit=1", "limit"),
]

// All that the routes which take a season can change.
fn seasonal_rows() -> List<List<Text?>> {
  test_db.rows("select * from league_rules order by season_id")
    + test_db.rows("select * from entry order by season_id, team_id")
    + test_db.rows("select id, name from team order by id")
}

fn expect_strict_query(method: Str, path: Str, body: Str, names: [Text], captain: TestClient) {
  var refused: List<(Text, Text)> = [("season_id=", "season_id"), ("season_id", "season_id")]
  for (pair, name) in query_pairs {
    for query in [pair, "season_id=2&{pair}", "{pair}&season_id=2"] {
      if names.has(name) {
        expect organizer().call(method, "{path}?{query}", body).status() == 200
      } else {
        refused.push((query, name))
      }
    }
  }

  saved = seasonal_rows()
  for (query, name) in refused {
    target = "{path}?{query}"
    expect refuses_name(organizer().call(method, target, body), name)
    expect anonymous().call(method, target, body).status() == 401
    expect captain.call(method, target, body).status() == if method == "GET" { 400 } else { 403 }
  }

  expect seasonal_rows() == saved
  expect organizer().call(method, "{path}?season%5Fid=2&", body).status()
    == if method == "POST" { 201 } else { 200 }
}

// This finds the routes by itself, so one that comes to take a season has to be listed above.
test "each route that takes a season refuses a query that it doesn't understand, and no other does" {
  set_time_limit(120s)
  with_server(() => {
    captain = new_league().aces.captain
    expect start_season("2027-04-01").int_at("id") == 2
    var unseen = seasonal_routes()
    for (method, pattern) in scenarios.served_routes() {
      if unseen.swap_remove("{method} {pattern}") is some((body, names)) {
        expect_strict_query(method, pattern.replace(":id", "1"), body, names, captain)
        continue
      }

      // With an unknown id and no body, a route that writes saves nothing.
      for path in scenarios.fill_in_path(pattern, [if method == "GET" { "1" } else { "99" }]) {
        plain = organizer().call(method, path, "")
        for query in ["season=2", "season_id=", "season_id=x"] {
          asked = organizer().call(method, "{path}?{query}", "")
          expect asked.status() == plain.status() and asked.body == plain.body
        }
      }
    }

    expect unseen.is_empty()
  })
}
