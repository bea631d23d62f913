// These tests run the real server beside an empty database, on a simulated network and clock.
// The clock starts on Monday 2027-03-01.
import error
import random
import sql
import server/db { Schema }
import server/scenarios { Reply, TestClient, anonymous, move_clock }
import server/test_db
import ./model { Entry, Game, Lineup, Model }
import ./scenes/api {
  Club, add_match, add_player, add_team, borrowable, claim_walkover, code_of, endings,
  expect_one_wins, first_season, history, home_verdicts, in_season, is_conflict, is_conflict_over,
  listed_seasons, move_match, names_for, organizer, organizer_token, place_team, race,
  remove_season, roster_size, rules_body, set_lineup, set_rosters, set_score, sit_out, spell,
  standings_of, start_season, team_body, transfer_to, try_match, verdicts,
}
import ./scenes/leagues {
  Autumn, December, League, expect_autumn_standings, last_minutes, line_up, line_up_alone,
  new_autumn, new_december, new_league, play, start_winter, to_end_of_day, to_next_day,
}
import ./scenes/trials { Trial, date_of, new_clubs, new_trial, time_since_today, trial_people }

with scenarios

pub fn with_server(scene: fn()) { with_server_on(database.Migrations.steps, [], scene) }

// The server starts on a database that has had these migrations, and then these inserts.
fn with_server_on(migrations: [db.Step], inserts: [Sql], scene: fn()) {
  test_db.run(
    main,
    migrations,
    settings: ["ORGANIZER_TOKEN={organizer_token}"],
    inserts: inserts,
    scene,
  )
}

// ## Transfers

test "a transfer leaves earlier matches alone, and starts a wait" {
  with_server(() => {
    League { aces, kings, digs, nets, .. } = new_league()
    (bo, cy, di) = (add_player("Bo", digs), add_player("Cy", kings), add_player("Di", nets))
    earlier = play("2027-02-01", digs, [bo], nets, [di])
    expect transfer_to(aces, bo, "2027-02-02").status() == 204
    expect aces.captain.get("/people/{bo}/rosters").body
      == history([spell(digs, "2020-01-01", "2027-02-01"), spell(aces, "2027-02-02")])

    expect endings(earlier) == ("won", "lost")
    expect endings(play("2027-02-08", aces, [bo], kings, [cy])) == ("forfeited", "won")
    expect endings(play("2027-02-09", aces, [bo], kings, [cy])) == ("won", "lost")
    expect is_conflict(transfer_to(aces, bo, "2027-03-01"), "already_on_team")
    expect is_conflict(transfer_to(aces, bo, "2019-03-01"), "not_rostered")
  })
}

test "a backdated transfer can't make a past appearance illegal, scored or not" {
  with_server(() => {
    League { aces, digs, nets, .. } = new_league()
    (bo, di) = (add_player("Bo", digs), add_player("Di", nets))
    scored = play("2027-02-01", digs, [bo], nets, [di])
    _ = line_up("2027-02-15", digs, [bo], nets, [di])
    upcoming = line_up("2027-03-08", digs, [bo], nets, [di])
    for day in ["2027-01-01", "2027-02-01", "2027-02-15"] {
      expect is_conflict(transfer_to(aces, bo, day), "earlier_appearance")
    }

    expect endings(scored) == ("won", "lost") and roster_size(digs, "") == 1
    expect transfer_to(aces, bo, "2027-02-16").status() == 204
    expect home_verdicts(upcoming, by: digs.captain) == ["from_stronger_division"]
  })
}

test "a transfer can't spoil today's match, scored or not, at home or away" {
  (is_scored, at) = (each(false, true), each(0, 1))
  with_server(() => {
    League { aces, digs, nets, .. } = new_league()
    players = [add_player("Bo", digs), add_player("Di", nets)]
    id = line_up("2027-03-01", digs, [players[0]], nets, [players[1]])
    if is_scored { expect set_score(digs.captain, id, 2, 1).status() == 200 }

    judged = organizer().get("/matches/{id}")
    for day in ["2027-02-28", "2027-03-01"] {
      expect is_conflict(transfer_to(aces, players[at], day), "earlier_appearance")
    }

    expect transfer_to(aces, players[at], "2027-03-02").status() == 204
    expect organizer().get("/matches/{id}").body == judged.body
  })
}

// The same happens if one copy of the server takes the score, and a slower one the transfer.
test "a transfer can't spoil a completed match once the clock has been set back past midnight" {
  with_server(() => {
    League { aces, digs, nets, .. } = new_league()
    bo = add_player("Bo", digs)
    move_clock(to_next_day)
    id = play("2027-03-02", digs, [bo], nets, [add_player("Di", nets)])
    move_clock(-1m)

    moved = transfer_to(aces, bo, "2027-03-01")
    expect endings(id) == ("won", "lost")
    expect is_conflict(moved, "earlier_appearance")
  })
}

test "a lineup for tomorrow doesn't hold up a transfer" {
  with_server(() => {
    League { aces, digs, nets, .. } = new_league()
    bo = add_player("Bo", digs)
    id = line_up("2027-03-02", digs, [bo], nets, [])
    expect transfer_to(aces, bo, "2027-03-01").status() == 204
    expect home_verdicts(id, by: digs.captain) == ["transfer_wait"]
  })
}

test "a backdated transfer can't turn old matches into a tie that spoils a later one" {
  with_server(() => {
    League { aces, kings, digs, nets, .. } = new_league()
    ann = add_player("Ann", aces)
    _ = set_rosters(ann, [spell(aces, "2020-01-01", "2027-01-31"), spell(digs, "2027-02-01")])
    for day in ["2027-01-11", "2027-01-12", "2027-01-13"] { _ = play(day, aces, [ann], kings, []) }
    later = play("2027-02-22", digs, [ann], nets, [add_player("Di", nets)])
    expect transfer_to(digs, ann, "2027-01-01").contains("match {later} illegal")
    expect endings(later) == ("won", "lost")
  })
}

test "a backdated transfer can't lay a tie that a late score would bring about" {
  with_server(() => {
    League { aces, kings, digs, nets, .. } = new_league()
    ann = add_player("Ann", aces)
    _ = set_rosters(ann, [spell(aces, "2020-01-01", "2027-01-31"), spell(digs, "2027-02-01")])
    for day in ["2027-01-11", "2027-01-12"] { _ = play(day, aces, [ann], kings, []) }
    late = line_up("2027-01-13", aces, [ann], kings, [])
    later = play("2027-02-22", digs, [ann], nets, [add_player("Di", nets)])

    moved = transfer_to(digs, ann, "2027-01-01")
    expect set_score(aces.captain, late, 2, 0).status() == 200
    expect endings(later) == ("won", "lost")
    expect is_conflict(moved, "earlier_appearance") and moved.contains("match {later} illegal")
  })
}

// Ann's three lineups in December would tie her anyway, but one of those matches is never played.
test "a backdated transfer can't lay a tie that only some of the late scores would bring about" {
  with_server(() => {
    League { aces, kings, digs, nets, .. } = new_league()
    ann = add_player("Ann", digs)
    _ = set_rosters(ann, [
      spell(digs, "2020-01-01", "2026-12-20"),
      spell(aces, "2026-12-21", "2027-01-31"),
      spell(digs, "2027-02-01"),
    ])

    late =
      ["2026-12-01", "2026-12-02", "2026-12-03"].map(day => line_up(day, aces, [ann], kings, []))
    _ = play("2027-01-11", aces, [ann], kings, [])
    later = play("2027-02-22", digs, [ann], nets, [add_player("Di", nets)])

    moved = transfer_to(digs, ann, "2027-01-01")
    for id in late[..2] { expect set_score(aces.captain, id, 2, 0).status() == 200 }
    expect endings(later) == ("won", "lost")
    expect is_conflict(moved, "earlier_appearance")
  })
}

test "a transfer that was recorded late can lift a forfeit" {
  with_server(() => {
    League { aces, digs, nets, .. } = new_league()
    ann = add_player("Ann", aces)
    id = play("2027-02-01", digs, [ann], nets, [add_player("Di", nets)])
    expect endings(id) == ("forfeited", "won")
    expect transfer_to(digs, ann, "2027-01-01").status() == 204 and endings(id) == ("won", "lost")
  })
}

test "a backdated transfer can't push teammates over the borrowing limit" {
  with_server(() => {
    League { aces, kings, digs, .. } = new_league()
    cy = add_player("Cy", kings)
    players = [cy, add_player("Bo", digs), add_player("Di", digs)]
    id = line_up("2027-02-01", aces, players, kings, [], by: organizer())
    expect set_score(aces.captain, id, 2, 1).status() == 200
    expect home_verdicts(id, by: aces.captain) == ["from_opponent", "borrowed", "borrowed"]
    expect is_conflict(transfer_to(digs, cy, "2027-01-01"), "earlier_appearance")
  })
}

// ## One captain and another team's matches

test "a transfer that's sent twice says that the person is on that team already" {
  with_server(() => {
    December { league, lobs, lou, .. } = new_december()
    expect transfer_to(league.nets, lou, "2026-12-01").status() == 204
    again = transfer_to(league.nets, lou, "2026-12-01")
    expect is_conflict(again, "already_on_team")

    elsewhere = transfer_to(league.digs, lou, "2026-12-01")
    expect is_conflict(elsewhere, "not_rostered")
    expect elsewhere.contains("spell begins that day") and elsewhere.contains("correct")
    expect organizer().get("/people/{lou}/rosters").body
      == history([spell(lobs, "2026-01-01", "2026-11-30"), spell(league.nets, "2026-12-01")])
  })
}

// ## Transfers and missing lineups

// The Digs host the Nets, who name Ned. The Digs send no lineup.
fn December.await_digs(self, day: Str) -> Int {
  line_up_alone(day, @league.digs, @league.nets, @league.nets, [@ned])
}

test "a transfer waits for the lineup of the team that the person leaves" {
  with_server(() => {
    december = new_december()
    December { league, lobs, dee, .. } = copy december
    (digs, id) = (league.digs, december.await_digs("2026-12-08"))
    for day in ["2026-12-06", "2026-12-08"] {
      refused = transfer_to(lobs, dee, day)
      expect is_conflict_over(refused, "lineup_missing", id)
    }

    expect organizer().get("/people/{dee}/rosters").body == history([spell(digs, "2026-01-01")])
    expect is_conflict(transfer_to(digs, dee, "2026-12-06"), "already_on_team")

    expect verdicts(set_lineup(digs.captain, id, digs, [dee]), "home") == ["own"]
    expect is_conflict(transfer_to(lobs, dee, "2026-12-06"), "earlier_appearance")
    expect transfer_to(lobs, dee, "2026-12-09").status() == 204
  })
}

test "a missing lineup for today holds up a transfer, and one for tomorrow doesn't" {
  with_server(() => {
    december = new_december()
    December { lobs, dee, .. } = copy december
    id = december.await_digs("2026-12-15")
    expect is_conflict(transfer_to(lobs, dee, "2026-12-06"), "lineup_missing")
    expect move_match(id, "2026-12-16").status() == 200
    expect transfer_to(lobs, dee, "2026-12-06").status() == 204
  })
}

type Excuse = empty_lineup | walkover | spell_ended

test "an empty lineup, a walkover or a match after the spell's end doesn't hold up a transfer" {
  excuse = each(Excuse.all)
  with_server(() => {
    december = new_december()
    December { league, lobs, dee, .. } = copy december
    League { digs, nets, .. } = league
    id = december.await_digs("2026-12-08")
    excused = match excuse {
      :empty_lineup => set_lineup(digs.captain, id, digs, [])
      :walkover => claim_walkover(nets.captain, id, nets)
      :spell_ended => set_rosters(dee, [spell(digs, "2026-01-01", "2026-12-07")])
    }

    expect code_of(excused) is none
    expect transfer_to(lobs, dee, "2026-12-06").status() == 204
  })
}

test "a missing lineup doesn't hold up a later transfer, or one from another team" {
  with_server(() => {
    december = new_december()
    December { league, lobs, dee, ned, lou, .. } = copy december
    _ = december.await_digs("2026-12-08")
    for person in [dee, ned] {
      expect transfer_to(lobs, person, "2026-12-09").status() == 204
    }

    expect transfer_to(league.digs, lou, "2026-12-06").status() == 204
  })
}

test "a missing lineup is the last reason to refuse a transfer" {
  with_server(() => {
    december = new_december()
    December { lobs, dee, .. } = copy december
    _ = (december.await_digs("2026-12-08"), december.line_up_digs("2026-12-09"))
    expect is_conflict(transfer_to(lobs, dee, "2026-01-01"), "not_rostered")
    expect is_conflict(transfer_to(lobs, dee, "2026-12-06"), "earlier_appearance")
  })
}

// ## Seasons

test "a new season ends the last one, and has standings of its own" {
  with_server(() => {
    league = new_autumn().december.league
    expect league.aces.captain.get("/seasons").json_at("items") == `[{"id":1}]`
    expect is_conflict(start_season("2026-10-27"), "has_matches")
    expect start_season("2026-12-02", by: league.aces.captain).status() == 403

    started = start_season("2026-12-02")
    expect started.status() == 201 and started.body == `{"id":2,"first_day":"2026-12-02"}`
    expect listed_seasons()
      == `[{"id":1,"last_day":"2026-12-01"},{"id":2,"first_day":"2026-12-02"}]`
    for day in ["2026-12-02", "2026-10-27"] {
      expect is_conflict(start_season(day), "out_of_order")
    }

    expect standings_of(league.premier) == ["1 Aces 0 0 0 0 0", "1 Kings 0 0 0 0 0"]
    expect standings_of(league.social)
      == ["1 Digs 0 0 0 0 0", "1 Lobs 0 0 0 0 0", "1 Nets 0 0 0 0 0"]
    expect_autumn_standings(league, first_season)
  })
}

test "removing the latest season undoes it, once it has no matches" {
  with_server(() => {
    December { league, lobs, .. } = new_autumn().december
    expect is_conflict(remove_season(first_season), "out_of_order")
    (winter, id) = (start_winter(), add_match("2026-12-08", league.digs, lobs))
    expect is_conflict(remove_season(winter), "has_matches")
    expect is_conflict(remove_season(first_season), "out_of_order")

    spring = start_season("2027-03-01").int_at("id")
    expect is_conflict(remove_season(winter), "out_of_order")
    expect remove_season(spring).status() == 204

    expect organizer().delete("/matches/{id}").status() == 204
    expect remove_season(winter).status() == 204 and listed_seasons() == `[{"id":1}]`
    expect_autumn_standings(league, none)
    expect remove_season(winter).status() == 404
    for path in ["/divisions/{league.social}/standings", "/matches"] {
      expect organizer().get("{path}{in_season(winter)}").status() == 404
    }
  })
}

test "a season that's still to come becomes today's at midnight in UTC" {
  with_server(() => {
    League { premier, aces, kings, .. } = new_league()
    _ = play("2027-03-01", aces, [], kings, [])
    expect start_season("2027-03-02").status() == 201
    move_clock(to_end_of_day)
    expect standings_of(premier)[0] == "1 Aces 1 0 0 1 0"
    move_clock(last_minutes)
    expect standings_of(premier)[0] == "1 Aces 0 0 0 0 0"
  })
}

test "a season may begin on any day, and last for just one" {
  with_server(() => {
    expect start_season("0000-12-31").status() == 400
    for day in ["0001-01-01", "0001-01-02", "9999-12-31"] {
      expect start_season(day).status() == 201
    }

    // A page's last season still ends where the next page's first begins.
    page = organizer().get("/seasons?limit=2")
    expect page.json_at("items.0") == `{"id":1,"last_day":"0000-12-31"}`
    expect page.json_at("items.1") == `{"id":2,"first_day":"0001-01-01","last_day":"0001-01-01"}`
    expect organizer().get("/seasons?after={page.text_at("next")}").text_at("items.0.last_day")
      == "9999-12-30"
  })
}

test "a match stays in its season, which is the last reason to refuse a move" {
  with_server(() => {
    League { aces, kings, .. } = new_league()
    second = start_season("2027-03-01").int_at("id")
    expect start_season("2027-04-01").status() == 201
    earlier = play("2027-02-01", aces, [], kings, [])
    later = add_match("2027-03-01", aces, kings)
    expect move_match(earlier, "2027-02-28").status() == 200
    expect is_conflict(move_match(earlier, "2027-03-02"), "too_early")

    met = try_match("2027-03-01", aces, kings)
    expect met.status() == 409 and move_match(earlier, "2027-03-01").body == met.body
    for day in ["2027-02-27", "2027-04-01"] {
      expect is_conflict(move_match(later, day), "other_season")
    }

    expect organizer().get("/matches{in_season(second)}").json_at("items")
      == `[{"id":2,"day":"2027-03-01","division_id":1,"home_id":1,"away_id":2}]`
  })
}

// If she'd been with the Digs in January, Ann's three matches for the Aces were played up.
test "a backdated transfer may lay a tie that ends before the match that it would spoil" {
  (first_day, status) = each(("2027-01-11", 409), ("2027-01-13", 204), ("2027-02-22", 204))
  with_server(() => {
    League { aces, kings, digs, nets, .. } = new_league()
    expect start_season(first_day).status() == 201
    ann = add_player("Ann", aces)
    _ = set_rosters(ann, [spell(aces, "2020-01-01", "2027-01-31"), spell(digs, "2027-02-01")])
    for day in ["2027-01-05", "2027-01-11", "2027-01-12"] { _ = play(day, aces, [ann], kings, []) }
    _ = line_up("2027-01-13", aces, [ann], kings, [])
    later = play("2027-02-22", digs, [ann], nets, [add_player("Di", nets)])
    expect transfer_to(digs, ann, "2026-12-01").status() == status
    expect endings(later) == ("won", "lost")
  })
}

test "a transfer wait carries over, by the number in force on match day" {
  with_server(() => {
    December { league, lou, .. } = new_autumn().december
    _ = start_winter()
    expect organizer().put("/rules", rules_body(14, 2, 3)).status() == 200
    expect transfer_to(league.nets, lou, "2026-11-24").status() == 204
    ids = ["01", "02", "07", "08"].map(
      day => line_up("2026-12-{day}", league.nets, [lou], league.digs, [])
    )

    expect ids.flat_map(id => home_verdicts(id)) == ["own", "transfer_wait", "transfer_wait", "own"]
  })
}

test "a backdated transfer is checked against each match by its own season's wait" {
  with_server(() => {
    December { league, lobs, lou, .. } = new_december()
    _ = start_winter()
    expect organizer().put("/rules", rules_body(14, 2, 3)).status() == 200
    ids = ["01", "07"].map(day => play("2026-12-{day}", league.aces, [lou], league.kings, []))
    expect transfer_to(league.nets, lou, "2026-11-24").contains("match {ids[1]} illegal")
    expect roster_size(lobs, "") == 1
    expect transfer_to(league.nets, lou, "2026-11-23").status() == 204
  })
}

test "a team is promoted for one season alone" {
  with_server(() => {
    Autumn { december, played_up, .. } = new_autumn()
    December { league, lobs, kim, dee, .. } = december
    League { premier, social, aces, kings, digs, nets } = copy league
    _ = start_winter()
    expect place_team(digs, "Digs", premier).status() == 200
    expect place_team(kings, "Kings", social).body == `{"id":2,"name":"Kings","division_id":2}`
    expect home_verdicts(played_up[0]) == ["own", "borrowed"]
    expect_autumn_standings(league, first_season)

    expect is_conflict(try_match("2026-11-24", digs, aces), "different_divisions")
    expect try_match("2026-12-08", digs, aces).status() == 201
    expect is_conflict(place_team(digs, "Digs", social), "has_matches")
    expect home_verdicts(line_up("2026-12-09", nets, [kim, dee], lobs, []))
      == ["borrowed", "from_stronger_division"]
  })
}

test "a team may sit a season out, and a new one sits out the others" {
  with_server(() => {
    December { league, lobs, lou, .. } = new_autumn().december
    League { social, aces, kings, digs, nets, .. } = copy league
    winter = start_winter()
    for _ in 0..2 { expect sit_out(lobs, winter).status() == 204 }
    expect standings_of(social) == ["1 Digs 0 0 0 0 0", "1 Nets 0 0 0 0 0"]
    expect lobs.captain.get("/teams").json_at("items.4") == `{"id":5,"name":"Lobs"}`
    expect lobs.captain.get("/teams{in_season(first_season)}").int_at("items.4.division_id")
      == social
    expect is_conflict(try_match("2026-12-08", lobs, nets), "different_divisions")

    ids = ["2026-12-01", "2026-12-08"].map(day => line_up(day, aces, [lou], kings, []))
    expect ids.flat_map(id => home_verdicts(id)) == ["borrowed", "not_rostered"]
    expect names_for(borrowable(aces, "?week_of=2026-12-08"), 0) == ["Dee", "Ned"]

    _ = add_team("Spikes", social)
    expect standings_of(social)[2] == "1 Spikes 0 0 0 0 0"
    expect_autumn_standings(league, first_season)
    for team in [digs, nets] {
      expect is_conflict(sit_out(team, first_season), "has_matches")
    }

    expect place_team(lobs, "Lobs", social).status() == 200
      and home_verdicts(ids[1]) == ["borrowed"]
  })
}

test "a team can't sit out a season in which its players have appeared" {
  with_server(() => {
    december = new_december()
    December { league, lobs, lou, .. } = copy december
    id = december.play_up(lou, ["2026-12-08"])[0]
    expect is_conflict(sit_out(lobs, first_season), "players_appeared")
    expect is_conflict(sit_out(league.aces, first_season), "has_matches")
    expect standings_of(league.premier)[0] == "1 Aces 1 1 0 0 2"

    expect organizer().delete("/matches/{id}/score").status() == 204
    expect is_conflict(sit_out(lobs, first_season), "players_appeared")
    expect sit_out(lobs, start_season("2026-12-09").int_at("id")).status() == 204

    // Changing its division is still a correction.
    expect place_team(lobs, "Lobs", league.premier, first_season).status() == 200
  })
}

test "a lineup that's still to come doesn't stop a team from sitting out" {
  with_server(() => {
    December { league, lobs, al, lou, .. } = new_december()
    id = line_up_alone("2026-12-22", league.aces, league.kings, league.aces, [al, lou])
    expect sit_out(lobs, first_season).status() == 204
    expect home_verdicts(id) == ["own", "not_rostered"]
    expect move_match(id, "2026-12-08").status() == 200
    expect sit_out(lobs, first_season).status() == 204
  })
}

test "an appearance stops a team from sitting out once its day has come or it has a score" {
  with_server(() => {
    December { league, lobs, lou, .. } = new_december()
    id = line_up("2026-12-15", league.aces, [], league.kings, [lou])
    expect is_conflict(sit_out(lobs, first_season), "players_appeared")
    expect set_score(organizer(), id, 0, 2).status() == 200
    move_clock(-24h)
    expect is_conflict(sit_out(lobs, first_season), "players_appeared")
    expect organizer().delete("/matches/{id}/score").status() == 204
    expect sit_out(lobs, first_season).status() == 204
  })
}

test "any appearance while on a team's roster stops it from sitting out, even an illegal one" {
  (day, status) = each(("04", 204), ("05", 409), ("06", 409), ("07", 204))
  with_server(() => {
    December { league, lobs, lou, .. } = new_december()
    spells = [
      spell(league.digs, "2026-01-01", "2026-12-04"),
      spell(lobs, "2026-12-05", "2026-12-06"),
      spell(league.digs, "2026-12-07"),
    ]

    expect set_rosters(lou, spells).status() == 204
    _ = line_up("2026-12-{day}", league.aces, [lou], league.kings, [])
    expect sit_out(lobs, first_season).status() == status
  })
}

test "two teams that sit out can't meet, and a new season keeps them out" {
  with_server(() => {
    League { social, digs, nets, .. } = new_league()
    spring = start_season("2027-04-01").int_at("id")
    for team in [digs, nets] { expect sit_out(team, spring).status() == 204 }
    expect organizer().post("/teams{in_season(spring)}", team_body("Lobs", social)).status() == 201
    expect is_conflict(try_match("2027-04-01", digs, nets), "different_divisions")
    expect standings_of(social, start_season("2027-07-01").int_at("id")) == ["1 Lobs 0 0 0 0 0"]
    expect standings_of(social) == ["1 Digs 0 0 0 0 0", "1 Nets 0 0 0 0 0"]
  })
}

test "a team keeps one name in every season, and a refused change leaves it" {
  with_server(() => {
    League { premier, social, aces, kings, .. } = new_league()
    spring = start_season("2027-04-01").int_at("id")
    _ = add_match("2027-04-01", aces, kings)
    expect place_team(aces, "Jacks", premier, spring).status() == 200
    expect is_conflict(place_team(aces, "Queens", social, spring), "has_matches")
    expect organizer().get("/teams").text_at("items.0.name") == "Jacks"

    stranger = Club { ..copy aces, id: 99 }
    for reply in [
      organizer().get("/teams{in_season(99)}"),
      organizer().post("/teams{in_season(99)}", team_body("Lobs", social)),
      place_team(aces, "Aces", premier, 99),
      place_team(stranger, "Lobs", premier),
      sit_out(aces, 99),
      sit_out(stranger, spring),
    ] {
      expect reply.status() == 404
    }
  })
}

test "people transfer to and from a team that sits out, and wait" {
  with_server(() => {
    December { league, lobs, dee, lou, .. } = new_december()
    expect sit_out(lobs, start_winter()).status() == 204
    expect is_conflict(transfer_to(lobs, lou, "2026-12-03"), "already_on_team")
    expect transfer_to(league.nets, lou, "2026-12-03").status() == 204
    expect organizer().get("/people/{lou}/rosters").body
      == history([spell(lobs, "2026-01-01", "2026-12-02"), spell(league.nets, "2026-12-03")])

    ids = ["09", "10"].map(day => play("2026-12-{day}", league.nets, [lou], league.digs, [dee]))
    expect ids.flat_map(id => home_verdicts(id)) == ["transfer_wait", "own"]
    expect is_conflict(transfer_to(lobs, dee, "2026-11-01"), "earlier_appearance")
    expect transfer_to(lobs, dee, "2026-12-11").status() == 204
  })
}

test "the database itself keeps a match's teams in its division that season" {
  with_server(() => {
    League { aces, kings, .. } = new_league()
    _ = (start_season("2027-04-01"), add_match("2027-04-01", aces, kings))
    with db.Pool = db.new_pool(), db.Db = test_db.of_scene() {
      for team in [aces, kings] {
        expect db.transaction(tx => {
          tx.execute("update entry set division_id = 2 where season_id = 2 and team_id = {team.id}")
        }) fails error.Error { status: 409, .. }
      }
    }
  })
}

// Whether the reply is a 400 whose message is about this name.
fn refuses_name(reply: Reply, name: Str) -> Bool {
  reply.status() == 400 and reply.text_at("error").starts_with("{name}: ")
}

test "a mistyped season doesn't change today's numbers" {
  with_server(() => {
    captain = new_december().league.aces.captain
    expect start_season("2027-02-01").int_at("id") == 2
    for (query, name) in [
      ("season=2", "season"),
      ("season_id=", "season_id"),
      ("season_id=2&x=1", "x"),
    ] {
      expect refuses_name(organizer().put("/rules?{query}", rules_body(14, 2, 3)), name)
      expect captain.put("/rules?{query}", rules_body(14, 2, 3)).status() == 403
    }

    for season in 1..=2 {
      expect captain.get("/rules{in_season(season)}").body == rules_body(7, 2, 3)
    }
  })
}

test "a mistyped season doesn't promote a team today, or add one" {
  with_server(() => {
    December { league, lobs, dee, ned, lou, .. } = new_december()
    League { premier, social, digs, nets, .. } = league
    expect start_season("2027-02-01").int_at("id") == 2
    won = line_up("2026-12-08", digs, [dee, lou], nets, [ned])
    expect set_score(digs.captain, won, 2, 0).status() == 200
    for (query, status) in [("season=2", 400), ("season_id=2", 200)] {
      promoted = organizer().put("/teams/{lobs.id}?{query}", team_body("Lobs", premier))
      expect promoted.status() == status and standings_of(social)[0] == "1 Digs 1 1 0 0 2"
    }

    expect refuses_name(organizer().get("/divisions/{social}/standings?season=2"), "season")
    expect refuses_name(organizer().post("/teams?season=2", team_body("Spikes", social)), "season")
    expect organizer().get("/teams").int_at("items.size") == 5
    expect organizer().get("/matches?season_id=1&from=2026-12-01&limit=1").int_at("items.0.id")
      == won
  })
}

// The routes that take `?season_id=`, each with a body that it accepts and its query's other names.
fn seasonal_routes() -> Map<Text, (Text, List<Text>)> {
  Map.of_pairs<Text, (Text, List<Text>)>([
    ("GET /divisions/:id/standings", ("", [])),
    ("GET /matches", ("", ["team_id", "from", "after", "limit"])),
    ("GET /rules", ("", [])),
    ("PUT /rules", (rules_body(14, 2, 3), [])),
    ("GET /teams", ("", ["after", "limit"])),
    ("POST /teams", (team_body("Spikes", 2), [])),
    ("PUT /teams/:id", (team_body("Jacks", 2), [])),
  ])
}

// Pairs that a query might have, with the name that each stands for.
const query_pairs: List<(Text, Text)> = [
  ("season=2", "season"),
  ("Season_id=2", "Season_id"),
  ("season_id[]=2", "season_id[]"),
  ("season+id=2", "season id"),
  ("x", "x"),
  ("on=2027-03-01", "on"),
  ("team_id=1", "team_id"),
  ("from=", "from"),
  ("after=", "after"),
  ("l%69mit=1", "limit"),
]

// All that the routes which take a season can change.
fn seasonal_rows() -> List<List<Text?>> {
  test_db.rows("select * from league_rules order by season_id")
    + test_db.rows("select * from entry order by season_id, team_id")
    + test_db.rows("select id, name from team order by id")
}

fn expect_strict_query(method: Str, path: Str, body: Str, names: [Text], captain: TestClient) {
  var refused: List<(Text, Text)> = [("season_id=", "season_id"), ("season_id", "season_id")]
  for (pair, name) in query_pairs {
    for query in [pair, "season_id=2&{pair}", "{pair}&season_id=2"] {
      if names.has(name) {
        expect organizer().call(method, "{path}?{query}", body).status() == 200
      } else {
        refused.push((query, name))
      }
    }
  }

  saved = seasonal_rows()
  for (query, name) in refused {
    target = "{path}?{query}"
    expect refuses_name(organizer().call(method, target, body), name)
    expect anonymous().call(method, target, body).status() == 401
    expect captain.call(method, target, body).status() == if method == "GET" { 400 } else { 403 }
  }

  expect seasonal_rows() == saved
  expect organizer().call(method, "{path}?season%5Fid=2&", body).status()
    == if method == "POST" { 201 } else { 200 }
}

// This finds the routes by itself, so one that comes to take a season has to be listed above.
test "each route that takes a season refuses a query that it doesn't understand, and no other does" {
  set_time_limit(120s)
  with_server(() => {
    captain = new_league().aces.captain
    expect start_season("2027-04-01").int_at("id") == 2
    var unseen = seasonal_routes()
    for (method, pattern) in scenarios.served_routes() {
      if unseen.swap_remove("{method} {pattern}") is some((body, names)) {
        expect_strict_query(method, pattern.replace(":id", "1"), body, names, captain)
        continue
      }

      // With an unknown id and no body, a route that writes saves nothing.
      for path in scenarios.fill_in_path(pattern, [if method == "GET" { "1" } else { "99" }]) {
        plain = organizer().call(method, path, "")
        for query in ["season=2", "season_id=", "season_id=x"] {
          asked = organizer().call(method, "{path}?{query}", "")
          expect asked.status() == plain.status() and asked.body == plain.body
        }
      }
    }

    expect unseen.is_empty()
  })
}

const before_seasons = 11  // the number of migrations

// Bo, of the Digs, has played up once, which is enough to tie him.
const old_league: Sql = """
  insert into division (name, tier) values ('Premier', 1), ('Social', 2);
  insert into team (name, division_id) values ('Aces', 1), ('Kings', 1), ('Digs', 2), ('Nets', 2);
  insert into person (name) values ('Bo');
  insert into employment values (1, '2020-01-01', null);
  insert into roster values (1, 3, '2020-01-01', null);
  update league_rules set transfer_wait_days = 9, max_borrowed = 4, play_ups_to_tie = 1;
  insert into league_match (day, division_id, home_id, away_id)
    values ('2027-02-01', 1, 1, 2), ('2027-02-02', 2, 3, 4);
  insert into lineup values (1, 1), (1, 2), (2, 3), (2, 4);
  insert into appearance values (1, 1, 1), (2, 3, 1);
  update league_match set home_sets = 2, away_sets = 0
  """

test "a database from before seasons opens with everything in the first" {
  with_server_on(database.Migrations.steps[..before_seasons], [old_league], () => {
    expect listed_seasons() == `[{"id":1}]`
    expect organizer().get("/rules").body == rules_body(9, 4, 1)
    expect organizer().get("/matches{in_season(first_season)}").int_at("items.size") == 2
    expect standings_of(1) == ["1 Aces 1 1 0 0 2", "2 Kings 1 0 0 1 0"]
    expect home_verdicts(2) == ["tied_to_stronger_division"]

    expect start_season("2027-03-01").status() == 201
    expect standings_of(2) == ["1 Digs 0 0 0 0 0", "1 Nets 0 0 0 0 0"]
  })
}

// ## Walkovers

test "an old database's made-up score is no walkover, but can be replaced by one" {
  with_server_on(database.Migrations.steps[..before_seasons], [old_league], () => {
    expect is_conflict(organizer().put("/matches/1/walkover/1", ""), "has_score")
    expect organizer().delete("/matches/1/score").status() == 204
    expect organizer().put("/matches/1/walkover/1", "").int_at("home.sets") == 3
    expect standings_of(1) == ["1 Aces 1 1 0 0 2", "2 Kings 1 0 0 1 0"]
  })
}

// ## Races

test "a transfer that races a lineup can't spoil an appearance that was reported legal" {
  set_time_limit(120s)
  with_server(() => {
    League { aces, digs, nets, .. } = new_league()
    (bo, id) = (add_player("Bo", digs), line_up("2027-03-01", digs, [], nets, []))
    (moved, named) = race(
      () => transfer_to(aces, bo, "2027-03-01"),
      () => set_lineup(digs.captain, id, digs, [bo]),
    )

    if moved.status() == 204 {
      expect verdicts(named, "home") == ["transfer_wait"]
    } else {
      expect is_conflict(moved, "earlier_appearance") and verdicts(named, "home") == ["own"]
    }

    expect organizer().get("/matches/{id}").body == named.body
  })
}

test "a transfer that races the team's first lineup is refused in either order" {
  set_time_limit(120s)
  with_server(() => {
    League { aces, digs, nets, .. } = new_league()
    (bo, id) = (add_player("Bo", digs), add_match("2027-03-01", digs, nets))
    (moved, named) = race(
      () => transfer_to(aces, bo, "2027-03-01"),
      () => set_lineup(digs.captain, id, digs, [bo]),
    )

    expect is_conflict(moved, "lineup_missing") or is_conflict(moved, "earlier_appearance")
    expect verdicts(named, "home") == ["own"] and home_verdicts(id) == ["own"]
  })
}

test "two transfers of one person at once are both kept" {
  set_time_limit(120s)
  with_server(() => {
    League { aces, kings, digs, .. } = new_league()
    bo = add_player("Bo", digs)
    (first, second) =
      race(() => transfer_to(aces, bo, "2027-04-01"), () => transfer_to(kings, bo, "2027-05-01"))

    expect first.status() == 204 and second.status() == 204
    expect digs.captain.get("/people/{bo}/rosters").body == history([
      spell(digs, "2020-01-01", "2027-03-31"),
      spell(aces, "2027-04-01", "2027-04-30"),
      spell(kings, "2027-05-01"),
    ])
  })
}

// The Aces' one match, on 1 March, is scored. It counts for both teams in the last season, which
// has that day, and in no other.
fn expect_to_count_once(league: League, id: Int) {
  for team in [league.aces, league.kings] { _ = set_lineup(organizer(), id, team, []) }
  expect set_score(organizer(), id, 2, 0).status() == 200
  listed = organizer().get("/seasons")
  count = listed.int_at("items.size")
  for at in 0..count {
    played = if at == count - 1 { 1 } else { 0 }
    expect standings_of(league.premier, listed.int_at("items.{at}.id"))
      == ["1 Aces {played} 0 0 {played} 0", "1 Kings {played} 0 0 {played} 0"]
  }
}

test "a match that's added as a season starts is in the season of its day" {
  set_time_limit(120s)
  with_server(() => {
    league = new_league()
    (added, started) = race(
      () => try_match("2027-03-01", league.aces, league.kings),
      () => start_season("2027-03-01"),
    )

    expect started.status() == 201 or is_conflict(started, "has_matches")
    expect_to_count_once(league, added.int_at("id"))
  })
}

test "a match that's added as its season is removed is in the season of its day" {
  set_time_limit(120s)
  with_server(() => {
    (league, season) = (new_league(), start_season("2027-03-01").int_at("id"))
    (added, removed) =
      race(() => try_match("2027-03-01", league.aces, league.kings), () => remove_season(season))

    expect removed.status() == 204 or is_conflict(removed, "has_matches")
    expect_to_count_once(league, added.int_at("id"))
  })
}

test "a match can't be moved into a season as it starts" {
  set_time_limit(120s)
  with_server(() => {
    League { aces, kings, .. } = new_league()
    id = add_match("2027-02-01", aces, kings)
    replies = race(() => move_match(id, "2027-03-01"), () => start_season("2027-03-01"))
    expect_one_wins(replies, (200, 201), ("other_season", "has_matches"))
  })
}

test "a team can't leave its division as it's given a match there" {
  set_time_limit(120s)
  sits_out = each(false, true)
  with_server(() => {
    League { social, aces, kings, .. } = new_league()
    replies = race(
      () => try_match("2027-03-01", aces, kings),
      () => if sits_out {
        sit_out(kings, first_season)
      } else {
        place_team(kings, "Kings", social)
      },
    )

    done = (201, if sits_out { 204 } else { 200 })
    expect_one_wins(replies, done, ("different_divisions", "has_matches"))
  })
}

test "a team that sits out as its player is borrowed can't spoil an appearance that was legal" {
  set_time_limit(120s)
  with_server(() => {
    League { aces, kings, digs, .. } = new_league()
    (bo, id) = (add_player("Bo", digs), add_match("2027-03-01", aces, kings))
    (left, named) =
      race(() => sit_out(digs, first_season), () => set_lineup(aces.captain, id, aces, [bo]))

    if left.status() == 204 {
      expect verdicts(named, "home") == ["not_rostered"]
    } else {
      expect is_conflict(left, "players_appeared") and verdicts(named, "home") == ["borrowed"]
    }
  })
}

test "seasons that are started or removed at once stay in order" {
  set_time_limit(120s)
  with_server(() => {
    starts = race(() => start_season("2027-04-01"), () => start_season("2027-04-01"))
    expect_one_wins(starts, (201, 201), ("out_of_order", "out_of_order"))

    spring = organizer().get("/seasons").int_at("items.1.id")
    (removed, started) = race(() => remove_season(spring), () => start_season("2027-03-15"))
    expect removed.status() == 204
    expect started.status() == 201 or is_conflict(started, "out_of_order")
    expect organizer().get("/seasons").int_at("items.size")
      == if started.status() == 201 { 2 } else { 1 }
  })
}

// ## Seasons against the model

// The organizer deletes the latest season's matches, and then the season.
fn Trial.remove_latest(edit self) {
  latest = @season_ids.size - 1
  for game in @model.games_in(latest) {
    expect is_conflict(remove_season(@season_ids[latest]), "has_matches")
    expect organizer().delete("/matches/{game.id}").status() == 204
    @model.games.retain(other => other.id != game.id)
  }

  expect remove_season(@season_ids.remove(latest)).status() == 204
  _ = @model.seasons.pop()
}

// All that's shown of a season: its standings, and the reports on its matches.
fn Trial.shown_in(self, season: Int) -> List<Text> {
  List.filled_by(3, i => @standings(i + 1, season).body)
    + @model.games_in(season).map(game => organizer().get("/matches/{game.id}").body)
}

// Changes one season's numbers, divisions or matches, and returns its position.
fn Trial.change_a_season(edit self) -> Int {
  (season, at) = (@rng.below(@season_ids.size), @rng.below(@model.games.size))
  game = copy @model.games[at]
  match @rng.below(6) {
    0 => @renumber(season, play_ups_to_tie: 1 + at % 2)
    1 | 2 => @place_team(season)
    3 => {
      expect organizer().delete("/matches/{@model.games.remove(at).id}").status() == 204
      return @model.season_at(game.day)
    }
    else => {
      @score(at)
      return @model.season_at(game.day)
    }
  }

  season
}

// This asks the model only which season each match is in.
test "whatever is done to one season, the others are shown as they were" {
  set_time_limit(5m)
  seed = each(1..=3)
  with_server(() => {
    var trial = new_trial(seed)
    trial.add_seasons([3, 7])
    for _ in 0..24 { trial.add_game(unscored_in_five: 3) }
    var shown = List.filled_by(3, season => trial.shown_in(season))
    for _ in 0..16 {
      changed = trial.change_a_season()
      now = List.filled_by(3, season => trial.shown_in(season))
      for season in 0..3 { expect season == changed or now[season] == shown[season] }
      shown = now
    }

    trial.remove_latest()
    expect List.filled_by(2, season => trial.shown_in(season)) == shown[..2]
    for day in 2..model.days { trial.start_season(day) }
    expect List.filled_by(2, season => trial.shown_in(season)) == shown[..2]
    _ = trial.compare_all()
  })
}

// ## Backdated transfers against the model

// One person's games, and a transfer to try.
data Backdating { model: Model, team: Int, day: Int }

// They have three spells, and play in any division. Half of their games have no score.
fn draw_backdating(edit rng: random.Rng) -> Backdating {
  teams = List.filled_by(3, _ => rng.below(model.team_count))
  starts = [0, 1 + rng.below(3), 5 + rng.below(4)]
  diary = List.filled_by(model.days, day => Entry {
    is_employed: true,
    team: teams[starts.count(start => start <= day) - 1],
    begins_spell: starts.has(day),
  })

  var games = List<Game>()
  for day in 0..model.days {
    if rng.below(3) == 0 { continue }
    home = 2 * rng.below(3)
    sides: List<Lineup> = [
      Lineup { team: home, players: [0] },
      Lineup { team: home + 1, players: [] },
    ]
    games.push(Game { id: 0, day, sides, sets: if rng.below(2) == 0 { [2, 0] } else { none } })
  }

  Backdating {
    model: Model { diaries: [diary], games },
    team: rng.below(model.team_count),
    day: rng.below(model.days),
  }
}

// The transfers that spoil nothing at once, but are nearest to doing so once late scores come.
table CloseCall                    | status: Int {
  adds_play_ups_but_spoils_nothing | 204
  tie_would_come_anyway            | 204
  spoils_if_all_are_scored         | 409
  spoils_if_some_are_scored        | 409
}

fn Backdating.close_call(self) -> CloseCall? {
  after = try @model.with_move(0, @team, @day)
  if after.is_worse_than(@model, @model) { return none }

  (unmoved, moved) = (@model.with_every_game_scored(), after.with_every_game_scored())
  if not moved.is_worse_than(@model, @model) {
    adds = moved.play_ups(0, 1, model.days) > unmoved.play_ups(0, 1, model.days)
    return if adds { :adds_play_ups_but_spoils_nothing } else { none }
  }

  if moved.is_worse_than(@model, unmoved) { return :spoils_if_all_are_scored }
  var tried = copy @model
  if tried.transfer(0, @team, @day) { :tie_would_come_anyway } else { :spoils_if_some_are_scored }
}

// Records the games, sends the transfer on the model's today, and removes the matches again.
fn Backdating.send(self, clubs: [Club]) -> Reply {
  person = add_player("Mover", clubs[0])
  diary = @model.diaries[0]
  starts = List.filled_by(model.days, day => day).filter(day => diary[day].begins_spell)
  spells = List.filled_by(starts.size, i => {
    team = diary[starts[i]].team else panic("they're always on a roster")
    spell(clubs[team], date_of(starts[i]), date_of((starts.get(i + 1) else model.days) - 1))
  })

  expect set_rosters(person, spells).status() == 204
  ids = @model.games.map(game => {
    id = line_up(
      date_of(game.day),
      clubs[game.sides[0].team],
      [person],
      clubs[game.sides[1].team],
      [],
      by: organizer(),
    )
    if game.sets is not none { expect set_score(organizer(), id, 2, 0).status() == 200 }
    id
  })

  back = time_since_today(@model)
  move_clock(-back)
  reply = transfer_to(clubs[@team], person, date_of(@day))
  move_clock(back)

  for id in ids { expect organizer().delete("/matches/{id}").status() == 204 }
  reply
}

test "a backdated transfer is refused exactly when some late scores would make it spoil a match" {
  set_time_limit(5m)
  wanted = each(CloseCall.all)
  with_server(() => {
    clubs = new_clubs()
    var rng = random.new(1), sent = 0
    while sent < 8 {
      drawn = draw_backdating(edit rng)
      if drawn.close_call() != wanted { continue }
      expect drawn.send(clubs).status() == wanted.status
      sent += 1
    }
  })
}

test "a transfer spares the matches that have come or have a score, whatever day the clock says" {
  set_time_limit(5m)
  with_server(() => {
    clubs = new_clubs()
    var rng = random.new(2), sent = 0, accepted = 0
    while sent < 24 {
      var drawn = draw_backdating(edit rng)

      // Only a transfer that spoils some match is worth sending.
      after = drawn.model.with_move(0, drawn.team, drawn.day) else continue
      if not after.is_worse_than(drawn.model, drawn.model) { continue }

      drawn.model.today = rng.below(model.days)
      status = drawn.send(clubs).status()
      expect status == if drawn.model.transfer(0, drawn.team, drawn.day) { 204 } else { 409 }
      sent += 1
      if status == 204 { accepted += 1 }
    }

    expect 0 < accepted < sent
  })
}

// ## Missing lineups against the model

// Who is on the roster, on match day, of each team that owes a lineup: one for an unscored match
// whose day has come. It's by the match's id and the team's.
fn Trial.rosters_owing_lineups(self) -> Map<(Int, Int), Set<Int>> {
  var rosters = Map<(Int, Int), Set<Int>>()
  for game in @model.games.filter(game => game.sets is none and game.day <= @model.today) {
    for side in game.sides.filter(side => not side.is_sent) {
      team_id = @clubs[side.team].id
      shown = organizer().get("/teams/{team_id}/roster?on={date_of(game.day)}")
      ids = List.filled_by(shown.int_at("players.size"), i => shown.int_at("players.{i}.id"))
      rosters[(game.id, team_id)] = Set.of(ids)
    }
  }

  rosters
}

// Some of the teams whose opponent sent no lineup have a walkover.
fn Trial.award_walkovers(edit self) {
  for edit game in @model.games {
    side = @rng.below(2)
    if game.sides[side].players.is_empty() or game.sides[1 - side].is_sent { continue }
    expect claim_walkover(organizer(), game.id, @clubs[game.sides[side].team]).status() == 200
    game.sets = if side == 0 { [3, 0] } else { [0, 3] }
    game.walkover_side = side
  }
}

// The organizer tries a transfer. Returns the code that it's refused with, if it is.
fn Trial.try_transfer(edit self) -> Text? {
  person = @rng.below(trial_people)
  (team, day) = (@rng.below(@clubs.size), @rng.below(model.days))
  owing = @rosters_owing_lineups()
  reply = transfer_to(@clubs[team], @people[person], date_of(day))

  // Whatever the model says, a team that owes a lineup still has everyone who could have played.
  for key, roster in @rosters_owing_lineups() { expect roster.has_all(owing[key]) }

  refusal = @model.transfer_refusal(person, team, day)
  expect code_of(reply) == refusal
  if refusal == "lineup_missing" {
    after = @model.with_move(person, team, day) else panic("that has another refusal")
    expect @model.awaited_games(person, after).any(id => reply.contains("match {id} "))
  }

  _ = @model.transfer(person, team, day)
  refusal
}

test "no transfer takes anyone off a roster for a match whose lineup is owed" {
  set_time_limit(5m)
  seed = each(1..=4)
  with_server(() => {
    var trial = new_trial(seed)
    if seed > 2 { trial.add_seasons([3, 7]) }
    for _ in 0..20 { trial.add_game(unscored_in_five: 3, may_be_late: true) }
    trial.award_walkovers()
    trial.model.today = model.days - 1 - trial.rng.below(4)
    move_clock(-time_since_today(trial.model))

    var answers = List<Text?>()
    for _ in 0..40 { answers.push(trial.try_transfer()) }

    // The trial was busy enough to reach each of these answers.
    expect answers.has(none) and answers.has("lineup_missing")
  })
}
