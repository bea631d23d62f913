// A division's table.
import server/db
import server/scenarios
import server/test_db
import ../main { with_server }
import ./api {
  add_player, add_team, employ, organizer, rules_body, set_rosters, set_score, spell, standings_of,
}
import ./leagues { League, line_up, new_league, play }

with scenarios

test "each correction reaches the standings, and the match still counts once" {
  with_server(() => {
    League { premier, aces, kings, .. } = new_league()
    (ann, cy) = (add_player("Ann", aces), add_player("Cy", kings))
    _ = line_up("2027-02-02", aces, [ann], kings, [cy])
    expect standings_of(premier) == ["1 Aces 0 0 0 0 0", "1 Kings 0 0 0 0 0"]

    id = play("2027-02-01", aces, [ann], kings, [cy])
    expect standings_of(premier) == ["1 Aces 1 1 0 0 2", "2 Kings 1 0 1 0 1"]
    _ = employ(ann, "2020-01-01", "2027-01-31")
    expect standings_of(premier) == ["1 Kings 1 1 0 0 2", "2 Aces 1 0 0 1 0"]
    _ = set_rosters(cy, [spell(kings, "2027-02-02")])
    expect standings_of(premier) == ["1 Aces 1 0 0 1 0", "1 Kings 1 0 0 1 0"]
    _ = employ(ann, "2020-01-01", "2027-02-01")
    expect standings_of(premier) == ["1 Aces 1 1 0 0 2", "2 Kings 1 0 0 1 0"]
    _ = organizer().delete("/matches/{id}")
    expect standings_of(premier) == ["1 Aces 0 0 0 0 0", "1 Kings 0 0 0 0 0"]
  })
}

test "teams on equal points are ranked by sets, and level ones are listed by name" {
  with_server(() => {
    League { social, digs, nets, .. } = new_league()
    _ = add_team("Blocks", social)
    expect standings_of(social) == ["1 Blocks 0 0 0 0 0", "1 Digs 0 0 0 0 0", "1 Nets 0 0 0 0 0"]

    (bo, di) = (add_player("Bo", digs), add_player("Di", nets))
    _ = play("2027-02-01", digs, [bo], nets, [di])
    _ = set_score(nets.captain, line_up("2027-02-02", digs, [bo], nets, [di]), 0, 3)
    expect standings_of(social) == ["1 Nets 2 1 1 0 3", "2 Digs 2 1 1 0 3", "3 Blocks 0 0 0 0 0"]
  })
}

// Each day for four years, six of the Digs play up for the Aces or play for their own team.
test "the standings are still shown after years in a league that has turned ties off" {
  set_time_limit(120s)
  with_server(() => {
    League { social, aces, digs, .. } = new_league()
    expect organizer().put("/rules", rules_body(7, 6, 1_000_000)).status() == 200
    for n in 0..6 { _ = add_player("Dig {n}", digs) }
    with db.Pool = db.new_pool(), db.Db = test_db.of_scene() {
      db.transaction(tx => {
        tx.execute("""
          insert into league_match (season_id, day, division_id, home_id, away_id, home_sets, away_sets)
          select 1, date '2023-01-01' + n, 1 + n % 2, 1 + n % 2 * 2, 2 + n % 2 * 2, 2, 0
          from generate_series(1, 1500) n
          """)
        tx.execute("""
          insert into lineup select id, unnest(array[home_id, away_id]) from league_match
          """)
        tx.execute(
          "insert into appearance select m.id, m.home_id, person.id from league_match m, person"
        )
      })
    }

    expect standings_of(social) == ["1 Digs 750 750 0 0 1500", "2 Nets 750 0 0 750 0"]
  })
}
