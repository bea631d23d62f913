// The records reach each player's verdict. src/eligibility.tests has the rules themselves.
import server/scenarios
import ../main { with_server }
import ./api {
  add_match, add_player, add_team, employ, employ_on, endings, home_verdicts, in_season,
  is_conflict, move_match, organizer, set_lineup, set_score, verdicts,
}
import ./leagues { December, League, line_up, new_autumn, new_league, play, start_winter }

with scenarios

test "a lineup is judged as of match day, and again when the match moves" {
  with_server(() => {
    League { aces, kings, digs, .. } = new_league()
    players = [add_player("Ann", aces), add_player("Bo", digs), add_player("Cy", kings)]
    _ = employ(players[0], "2020-01-01", "2027-03-02")
    id = add_match("2027-03-02", kings, aces)
    expect verdicts(set_lineup(organizer(), id, aces, players), "away")
      == ["own", "borrowed", "from_opponent"]

    _ = move_match(id, "2027-03-03")
    expect verdicts(digs.captain.get("/matches/{id}"), "away")[0] == "not_employed"
  })
}

test "a completed match can be moved to today, and is judged as of then" {
  with_server(() => {
    League { aces, kings, .. } = new_league()
    ann = add_player("Ann", aces)
    id = play("2027-02-01", aces, [ann], kings, [add_player("Cy", kings)])
    _ = employ(ann, "2020-01-01", "2027-02-28")
    expect move_match(id, "2027-02-28").status() == 200 and endings(id) == ("won", "lost")
    expect move_match(id, "2027-03-01").status() == 200 and endings(id) == ("forfeited", "won")
  })
}

test "each of a person's employment periods counts" {
  with_server(() => {
    League { aces, kings, .. } = new_league()
    (ann, days) = (add_player("Ann", aces), ["2027-02-05", "2027-02-01", "2027-02-03"])
    _ = employ_on(ann, days)
    for day in days { expect endings(play(day, aces, [ann], kings, [])).0 == "won" }
    expect endings(play("2027-02-02", aces, [ann], kings, [])).0 == "forfeited"
  })
}

// ## Ties

test "the organizer's late score for an earlier match can tie a player, and forfeit a later one" {
  with_server(() => {
    League { aces, kings, digs, nets, .. } = new_league()
    (bo, cy, di) = (add_player("Bo", digs), add_player("Cy", kings), add_player("Di", nets))
    for day in ["2027-02-01", "2027-02-03"] { _ = play(day, aces, [bo], kings, [cy]) }
    late = line_up("2027-02-02", aces, [bo], kings, [cy])
    own = play("2027-02-04", digs, [bo], nets, [di])
    expect endings(own) == ("won", "lost")

    expect verdicts(set_score(organizer(), late, 2, 0), "home") == ["borrowed"]
    expect home_verdicts(own, by: digs.captain) == ["tied_to_stronger_division"]
    expect endings(own) == ("forfeited", "won")
  })
}

test "two matches played up on one day both count" {
  with_server(() => {
    League { premier, aces, kings, digs, nets, .. } = new_league()
    (bo, queens) = (add_player("Bo", digs), add_team("Queens", premier))
    _ = play("2027-02-01", aces, [bo], kings, [])
    for rival in [kings, queens] { _ = play("2027-02-02", aces, [bo], rival, []) }
    expect endings(play("2027-02-02", digs, [bo], nets, [])) == ("won", "forfeited")
    expect endings(play("2027-02-03", digs, [bo], nets, [])) == ("forfeited", "forfeited")
  })
}

test "a division's strength is its tier, and correcting that reaches past matches" {
  with_server(() => {
    League { premier, social, aces, kings, digs, nets } = new_league()
    (ann, bo) = (add_player("Ann", aces), add_player("Bo", digs))
    for day in ["2027-02-01", "2027-02-02", "2027-02-03"] { _ = play(day, digs, [ann], nets, []) }
    own = play("2027-02-04", aces, [ann, bo], kings, [])
    expect home_verdicts(own) == ["own", "borrowed"]

    expect organizer().put("/divisions/{premier}", `{"name":"Premier","tier":9}`).status() == 200
    expect organizer().put("/divisions/{social}", `{"name":"Social","tier":5}`).status() == 200
    expect home_verdicts(own) == ["tied_to_stronger_division", "from_stronger_division"]
    expect endings(play("2027-02-05", digs, [ann, bo], nets, [])) == ("won", "forfeited")
  })
}

test "a tie ends with its season" {
  with_server(() => {
    December { league, lobs, dee, .. } = new_autumn().december
    winter = start_winter()
    ids = ["2026-12-01", "2026-12-02"].map(day => line_up(day, league.digs, [dee], lobs, []))
    expect ids.flat_map(id => home_verdicts(id)) == ["tied_to_stronger_division", "own"]
    expect is_conflict(move_match(ids[0], "2026-12-03"), "other_season")
    expect lobs.captain.get("/matches").int_at("items.size") == 6
    expect lobs.captain.get("/matches{in_season(winter)}").int_at("items.size") == 1
  })
}
