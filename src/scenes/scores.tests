// Giving a match its score, and correcting it. completion.tests has what that can do to other
// matches.
import error
import tasks
import server/db
import server/scenarios { kill, move_clock, start }
import server/test_db
import ../main { with_server }
import ./api {
  add_match, add_person, add_player, code_of, endings, expect_one_wins, is_conflict, move_match,
  organizer, race, rules_body, set_lineup, set_score, standings_of,
}
import ./leagues { League, last_minutes, line_up, new_league, play, to_end_of_day }

with scenarios

test "a score needs both lineups, a winner, and match day to have come" {
  with_server(() => {
    League { aces, kings, digs, .. } = new_league()
    id = add_match("2027-03-02", aces, kings)
    _ = set_lineup(aces.captain, id, aces, [add_player("Ann", aces)])
    expect is_conflict(set_score(aces.captain, id, 2, 0), "too_early")
    _ = move_match(id, "2027-03-01")
    expect is_conflict(set_score(aces.captain, id, 2, 0), "lineup_missing")

    _ = set_lineup(organizer(), id, kings, [])
    expect set_score(aces.captain, id, 1, 1).status() == 400
    expect set_score(aces.captain, id, 4, 1).status() == 400
    expect set_score(digs.captain, id, 2, 0).status() == 403
    expect set_score(aces.captain, id, 2, 0).status() == 200
    expect endings(id) == ("won", "forfeited")
    expect is_conflict(move_match(id, "2027-03-02"), "too_early")
    expect is_conflict(organizer().put("/rules", rules_body(7, 0, 3)), "league_started")
  })
}

test "a score needs the home team's lineup too" {
  with_server(() => {
    League { aces, kings, .. } = new_league()
    id = add_match("2027-03-01", aces, kings)
    _ = set_lineup(kings.captain, id, kings, [])
    expect is_conflict(set_score(kings.captain, id, 0, 2), "lineup_missing")
  })
}

test "a match day begins at midnight in UTC" {
  with_server(() => {
    League { aces, kings, .. } = new_league()
    id = line_up("2027-03-02", aces, [], kings, [])
    move_clock(to_end_of_day)
    expect is_conflict(set_score(aces.captain, id, 2, 0), "too_early")
    move_clock(last_minutes)
    expect set_score(aces.captain, id, 2, 0).status() == 200
  })
}

test "the database itself keeps both lineups of a completed match" {
  with_server(() => {
    League { aces, kings, .. } = new_league()
    id = play("2027-02-01", aces, [add_player("Ann", aces)], kings, [])
    with db.Pool = db.new_pool(), db.Db = test_db.of_scene() {
      expect db.transaction(tx => tx.execute("delete from lineup")) fails error.Error {
        status: 500,
        ..,
      }
    }

    expect endings(id) == ("won", "forfeited")
  })
}

// ## Corrections

test "only the organizer corrects a completed match" {
  with_server(() => {
    League { aces, kings, .. } = new_league()
    (ann, cy, ringer) = (add_player("Ann", aces), add_player("Cy", kings), add_person("Ringer"))
    id = play("2027-02-01", aces, [ann, ringer], kings, [cy])
    expect endings(id) == ("forfeited", "won")
    expect code_of(set_lineup(aces.captain, id, aces, [ann])) == "completed"
    expect code_of(set_score(kings.captain, id, 1, 2)) == "completed"
    expect code_of(set_score(kings.captain, id, 2, 0)) == "completed"
    expect code_of(set_score(kings.captain, id, 3, 1)) == "completed"
    expect set_score(kings.captain, id, 2, 1).status() == 200
    expect kings.captain.delete("/matches/{id}/score").status() == 403

    expect set_lineup(organizer(), id, aces, [ann]).status() == 200
      and endings(id) == ("won", "lost")
    expect set_score(organizer(), id, 0, 2).status() == 200 and endings(id) == ("lost", "won")
    expect organizer().delete("/matches/{id}/score").status() == 204
    expect not organizer().get("/matches/{id}").contains("outcome")
  })
}

test "a correction to one match leaves the others as they were" {
  with_server(() => {
    League { aces, kings, .. } = new_league()
    (ann, cy) = (add_player("Ann", aces), add_player("Cy", kings))
    ids = ["2027-02-01", "2027-02-02", "2027-02-03"].map(day => play(day, aces, [ann], kings, [cy]))
    others = [ids[0], ids[2]]
    before = others.map(id => organizer().get("/matches/{id}").body)

    expect set_lineup(organizer(), ids[1], aces, []).status() == 200
    expect set_score(organizer(), ids[1], 0, 3).status() == 200
    expect move_match(ids[1], "2027-02-09").status() == 200
    expect organizer().delete("/matches/{ids[1]}/score").status() == 204
    expect organizer().delete("/matches/{ids[1]}").status() == 204
    expect others.map(id => organizer().get("/matches/{id}").body) == before
  })
}

// ## Races and lost replies

test "when both captains claim the win at once, one score stands and counts once" {
  with_server(() => {
    League { premier, aces, kings, .. } = new_league()
    id = line_up("2027-03-01", aces, [add_player("Ann", aces)], kings, [add_player("Cy", kings)])
    captains = [aces.captain, kings.captain]
    statuses = tasks.map_index(2, i => set_score(captains[i], id, 2 - i, 1 + i).status())
    expect statuses.sorted() == [200, 403]
    (winner, loser) = if statuses[0] == 200 { ("Aces", "Kings") } else { ("Kings", "Aces") }
    expect standings_of(premier) == ["1 {winner} 1 1 0 0 2", "2 {loser} 1 0 1 0 1"]
  })
}

test "a score that's sent again after a lost reply counts once, and outlasts a restart" {
  set_time_limit(120s)
  with_server(() => {
    League { premier, aces, kings, .. } = new_league()
    id = line_up("2027-03-01", aces, [add_player("Ann", aces)], kings, [add_player("Cy", kings)])
    _ = simulate(only: [:lost_reply], () => set_score(aces.captain, id, 2, 0))
    expect set_score(aces.captain, id, 2, 0).status() == 200
    kill()
    start([])
    expect standings_of(premier) == ["1 Aces 1 1 0 0 2", "2 Kings 1 0 1 0 1"]
  })
}

test "a match that's put off as it's scored is never completed in the future" {
  set_time_limit(120s)
  with_server(() => {
    League { aces, kings, .. } = new_league()
    id = line_up("2027-03-01", aces, [], kings, [])
    replies = race(() => move_match(id, "2027-03-02"), () => set_score(aces.captain, id, 2, 1))
    expect_one_wins(replies, (200, 200), ("too_early", "too_early"))
  })
}
