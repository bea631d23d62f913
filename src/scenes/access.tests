// Who may use each route, and what a captain can change or learn.
import tasks
import server/access_test { Customer }
import server/scenarios { anonymous, wait }
import server/test_db
import server/two_worlds
import ../main { with_server }
import ./api {
  add_division, add_match, add_player, add_team, borrowable, claim_walkover, employ, employ_on,
  home_verdicts, names_for, organizer, remove_season, rules_body, set_lineup, sit_out, start_season,
  transfer_to, verdicts, with_token,
}
import ./leagues { League, line_up, new_league, play }

with scenarios

test "a captain can use none of the organizer's routes, and a stranger none at all" {
  with_server(() => {
    League { aces, kings, .. } = new_league()
    _ = play("2027-02-01", aces, [add_player("Ann", aces)], kings, [])
    for route in [
      "POST /divisions",
      "PUT /divisions/1",
      "POST /seasons",
      "DELETE /seasons/1",
      "DELETE /seasons/1/teams/3",
      "POST /teams",
      "PUT /teams/1",
      "POST /teams/1/token",
      "POST /people",
      "PUT /people/1",
      "GET /people/1/employment",
      "PUT /people/1/employment",
      "PUT /people/1/rosters",
      "POST /people/1/transfers",
      "PUT /rules",
      "POST /matches",
      "PUT /matches/1/day",
      "DELETE /matches/1",
      "DELETE /matches/1/score",
    ] {
      (method, rest) = route.cut(' ')
      path = rest else panic("a route has a path")
      expect aces.captain.call(method, path, "").status() == 403
      expect anonymous().call(method, path, "").status() == 401
    }

    for path in [
      "/divisions", "/divisions/1/standings", "/teams", "/teams/1/roster", "/teams/1/borrowable",
      "/people", "/people/1/rosters", "/rules", "/matches", "/matches/1", "/seasons",
    ] {
      expect aces.captain.get(path).status() == 200
      expect anonymous().get(path).status() == 401
      expect with_token("stranger", "a token that was never issued").get(path).status() == 401
    }
  })
}

test "a captain who's replaced while their request trickles in saves nothing" {
  with_server(() => {
    League { aces, kings, .. } = new_league()
    id = line_up("2027-03-01", aces, [add_player("Ann", aces)], kings, [])
    (late, replaced) = tasks.all(
      () => set_lineup(aces.captain.with_slow_body(10s), id, aces, []),
      () => {
        wait(1s)
        organizer().post("/teams/{aces.id}/token", "")
      },
    )

    expect replaced.status() == 201 and late.status() == 503
    expect home_verdicts(id) == ["own"]
  })
}

// One team's captain, in a division that has matches of every kind: their own and other teams',
// completed and not.
fn set_up_captain(name: Str) -> Customer {
  tier = 1 + (access_test.names.find(name) else panic("it's one of the test's names"))
  division = add_division("{name} division", tier).int_at("id")
  own = add_team("{name} Aces", division)
  (rival, third) = (add_team("{name} Kings", division), add_team("{name} Digs", division))
  (ann, cy) = (add_player("{name} Ann", own), add_player("{name} Cy", rival))
  expect employ(cy, "2019-05-17").status() == 204
  expect transfer_to(third, cy, "2027-06-01").status() == 204
  _ = play("2027-02-01", own, [ann], rival, [cy])
  _ = play("2027-02-02", rival, [cy], third, [])
  _ = line_up("2027-02-03", rival, [cy], third, [])
  _ = line_up("2027-02-04", own, [ann, add_player("{name} Bo", own)], rival, [cy])
  _ = add_match("2027-03-09", own, third)
  expect claim_walkover(own.captain, line_up("2027-02-05", own, [ann], rival, []), own).status()
    == 200
  expect organizer().put("/rules", rules_body(7, 2, 3)).status() == 200

  // The third team's captain is replaced.
  expect organizer().post("/teams/{third.id}/token", "").status() == 201

  // The test copies these, to ask for a later page.
  captain = own.captain
  expect add_division("{name} reserves", 100 + tier).status() == 201
  expect sit_out(third, start_season("{2030 + tier}-01-01").int_at("id")).status() == 204
  expect remove_season(start_season("2040-01-01").int_at("id")).status() == 204
  for path in ["/divisions", "/matches", "/people", "/seasons", "/teams"] {
    next = captain.get("{path}?limit=1").text_at("next")
    expect captain.get("{path}?limit=1&after={next}").int_at("items.size") == 1
  }

  // This team has no matches, so there's nothing that its captain may save.
  idle = add_team("{name} Nets", division)

  Customer {
    people: [captain],
    staff: [organizer()],
    staff_only: [
      "POST DELETE /*",
      "PUT /* except /matches/:id/lineups/:team_id /matches/:id/score /matches/:id/walkover/:team_id",
      "GET /people/:id/employment",
    ],
    never_changes: [
      ([captain], "select * from lineup where team_id <> {own.id}"),
      ([captain], "select * from appearance where team_id <> {own.id}"),
      ([captain], "select * from league_match where {own.id} not in (home_id, away_id)"),
      ([captain], "select * from league_match where day = '2027-02-01'"),
      (
        [captain],
        "select appearance.* from appearance join league_match on id = match_id where day = '2027-02-01'",
      ),
      ([captain], "select id, season_id, day, home_id, away_id from league_match"),
      ([captain], "select * from roster"),
      ([captain], "select * from employment"),
      ([captain], "select * from league_rules"),
      ([captain], "select id, name, token_hash::text from team"),
      ([captain], "select * from entry"),
      ([captain], "select * from division"),
      ([captain], "select * from season"),
      ([captain], "select * from person"),
    ],
    never_sees: [([captain], "select first_day from employment where person_id = {cy}")],
    refused: [(third.captain, "/* except /healthz"), (idle.captain, "POST PUT PATCH DELETE /*")],
  }
}

// This finds the routes by itself, so it covers those that are added later.
test "no route lets a captain change what isn't theirs" {
  set_time_limit(5m)
  access_test.run(with_server, set_up_captain, [:shared("/*")], read_rows: test_db.rows)
}

// In both worlds Bo is employed on the same match days, but his dates and his rehire differ.
test "a captain learns nothing of employment dates beyond the verdicts" {
  set_time_limit(5m)
  two_worlds.run(with_server, worlds => {
    League { aces, kings, digs, nets, .. } = new_league()
    (bo, cy) = (add_player("Bo", digs), add_player("Cy", kings))
    _ = play("2027-02-01", aces, [bo], kings, [cy])
    _ = line_up("2027-03-09", aces, [bo], kings, [cy])
    later = add_match("2027-03-12", aces, kings)

    _ = worlds.secretly_either(
      owner: organizer(),
      outsiders: [aces.captain, digs.captain, anonymous()],
      () => employ(bo, "2019-05-17", "2027-03-11"),
      () => employ_on(bo, ["2027-02-01", "2027-03-09"]),
    )

    expect verdicts(set_lineup(aces.captain, later, aces, [bo]), "home") == ["not_employed"]
    expect names_for(borrowable(aces), 0) == ["Bo"]

    unopposed = line_up("2027-02-01", digs, [bo], nets, [])
    expect verdicts(claim_walkover(digs.captain, unopposed, digs), "home") == ["own"]
    expect organizer().put("/rules", rules_body(7, 2, 3)).status() == 200
  })
}
