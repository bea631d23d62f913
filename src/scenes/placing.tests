// A team's division in each season, and sitting a season out.
import error
import server/db
import server/scenarios { move_clock }
import server/test_db
import ../main { with_server }
import ./api {
  Club, add_match, add_player, add_team, borrowable, expect_one_wins, first_season, home_verdicts,
  in_season, is_conflict, move_match, names_for, organizer, place_team, race, set_lineup,
  set_rosters, set_score, sit_out, spell, standings_of, start_season, team_body, try_match,
  verdicts,
}
import ./leagues {
  Autumn, December, League, expect_autumn_standings, line_up, line_up_alone, new_autumn,
  new_december, new_league, start_winter,
}

with scenarios

test "a team is promoted for one season alone" {
  with_server(() => {
    Autumn { december, played_up, .. } = new_autumn()
    December { league, lobs, kim, dee, .. } = december
    League { premier, social, aces, kings, digs, nets } = copy league
    _ = start_winter()
    expect place_team(digs, "Digs", premier).status() == 200
    expect place_team(kings, "Kings", social).body == `{"id":2,"name":"Kings","division_id":2}`
    expect home_verdicts(played_up[0]) == ["own", "borrowed"]
    expect_autumn_standings(league, first_season)

    expect is_conflict(try_match("2026-11-24", digs, aces), "different_divisions")
    expect try_match("2026-12-08", digs, aces).status() == 201
    expect is_conflict(place_team(digs, "Digs", social), "has_matches")
    expect home_verdicts(line_up("2026-12-09", nets, [kim, dee], lobs, []))
      == ["borrowed", "from_stronger_division"]
  })
}

test "a team may sit a season out, and a new one sits out the others" {
  with_server(() => {
    December { league, lobs, lou, .. } = new_autumn().december
    League { social, aces, kings, digs, nets, .. } = copy league
    winter = start_winter()
    for _ in 0..2 { expect sit_out(lobs, winter).status() == 204 }
    expect standings_of(social) == ["1 Digs 0 0 0 0 0", "1 Nets 0 0 0 0 0"]
    expect lobs.captain.get("/teams").json_at("items.4") == `{"id":5,"name":"Lobs"}`
    expect lobs.captain.get("/teams{in_season(first_season)}").int_at("items.4.division_id")
      == social
    expect is_conflict(try_match("2026-12-08", lobs, nets), "different_divisions")

    ids = ["2026-12-01", "2026-12-08"].map(day => line_up(day, aces, [lou], kings, []))
    expect ids.flat_map(id => home_verdicts(id)) == ["borrowed", "not_rostered"]
    expect names_for(borrowable(aces, "?week_of=2026-12-08"), 0) == ["Dee", "Ned"]

    _ = add_team("Spikes", social)
    expect standings_of(social)[2] == "1 Spikes 0 0 0 0 0"
    expect_autumn_standings(league, first_season)
    for team in [digs, nets] {
      expect is_conflict(sit_out(team, first_season), "has_matches")
    }

    expect place_team(lobs, "Lobs", social).status() == 200
      and home_verdicts(ids[1]) == ["borrowed"]
  })
}

test "a team can't sit out a season in which its players have appeared" {
  with_server(() => {
    december = new_december()
    December { league, lobs, lou, .. } = copy december
    id = december.play_up(lou, ["2026-12-08"])[0]
    expect is_conflict(sit_out(lobs, first_season), "players_appeared")
    expect is_conflict(sit_out(league.aces, first_season), "has_matches")
    expect standings_of(league.premier)[0] == "1 Aces 1 1 0 0 2"

    expect organizer().delete("/matches/{id}/score").status() == 204
    expect is_conflict(sit_out(lobs, first_season), "players_appeared")
    expect sit_out(lobs, start_season("2026-12-09").int_at("id")).status() == 204

    // Changing its division is still a correction.
    expect place_team(lobs, "Lobs", league.premier, first_season).status() == 200
  })
}

test "a lineup that's still to come doesn't stop a team from sitting out" {
  with_server(() => {
    December { league, lobs, al, lou, .. } = new_december()
    id = line_up_alone("2026-12-22", league.aces, league.kings, league.aces, [al, lou])
    expect sit_out(lobs, first_season).status() == 204
    expect home_verdicts(id) == ["own", "not_rostered"]
    expect move_match(id, "2026-12-08").status() == 200
    expect sit_out(lobs, first_season).status() == 204
  })
}

test "an appearance stops a team from sitting out once its day has come or it has a score" {
  with_server(() => {
    December { league, lobs, lou, .. } = new_december()
    id = line_up("2026-12-15", league.aces, [], league.kings, [lou])
    expect is_conflict(sit_out(lobs, first_season), "players_appeared")
    expect set_score(organizer(), id, 0, 2).status() == 200
    move_clock(-24h)
    expect is_conflict(sit_out(lobs, first_season), "players_appeared")
    expect organizer().delete("/matches/{id}/score").status() == 204
    expect sit_out(lobs, first_season).status() == 204
  })
}

test "any appearance while on a team's roster stops it from sitting out, even an illegal one" {
  (day, status) = each(("04", 204), ("05", 409), ("06", 409), ("07", 204))
  with_server(() => {
    December { league, lobs, lou, .. } = new_december()
    spells = [
      spell(league.digs, "2026-01-01", "2026-12-04"),
      spell(lobs, "2026-12-05", "2026-12-06"),
      spell(league.digs, "2026-12-07"),
    ]

    expect set_rosters(lou, spells).status() == 204
    _ = line_up("2026-12-{day}", league.aces, [lou], league.kings, [])
    expect sit_out(lobs, first_season).status() == status
  })
}

test "two teams that sit out can't meet, and a new season keeps them out" {
  with_server(() => {
    League { social, digs, nets, .. } = new_league()
    spring = start_season("2027-04-01").int_at("id")
    for team in [digs, nets] { expect sit_out(team, spring).status() == 204 }
    expect organizer().post("/teams{in_season(spring)}", team_body("Lobs", social)).status() == 201
    expect is_conflict(try_match("2027-04-01", digs, nets), "different_divisions")
    expect standings_of(social, start_season("2027-07-01").int_at("id")) == ["1 Lobs 0 0 0 0 0"]
    expect standings_of(social) == ["1 Digs 0 0 0 0 0", "1 Nets 0 0 0 0 0"]
  })
}

test "a team keeps one name in every season, and a refused change leaves it" {
  with_server(() => {
    League { premier, social, aces, kings, .. } = new_league()
    spring = start_season("2027-04-01").int_at("id")
    _ = add_match("2027-04-01", aces, kings)
    expect place_team(aces, "Jacks", premier, spring).status() == 200
    expect is_conflict(place_team(aces, "Queens", social, spring), "has_matches")
    expect organizer().get("/teams").text_at("items.0.name") == "Jacks"

    stranger = Club { ..copy aces, id: 99 }
    for reply in [
      organizer().get("/teams{in_season(99)}"),
      organizer().post("/teams{in_season(99)}", team_body("Lobs", social)),
      place_team(aces, "Aces", premier, 99),
      place_team(stranger, "Lobs", premier),
      sit_out(aces, 99),
      sit_out(stranger, spring),
    ] {
      expect reply.status() == 404
    }
  })
}

test "the database itself keeps a match's teams in its division that season" {
  with_server(() => {
    League { aces, kings, .. } = new_league()
    _ = (start_season("2027-04-01"), add_match("2027-04-01", aces, kings))
    with db.Pool = db.new_pool(), db.Db = test_db.of_scene() {
      for team in [aces, kings] {
        expect db.transaction(tx => {
          tx.execute("update entry set division_id = 2 where season_id = 2 and team_id = {team.id}")
        }) fails error.Error { status: 409, .. }
      }
    }
  })
}

// ## Races

test "a team can't leave its division as it's given a match there" {
  set_time_limit(120s)
  sits_out = each(false, true)
  with_server(() => {
    League { social, aces, kings, .. } = new_league()
    replies = race(
      () => try_match("2027-03-01", aces, kings),
      () => if sits_out {
        sit_out(kings, first_season)
      } else {
        place_team(kings, "Kings", social)
      },
    )

    done = (201, if sits_out { 204 } else { 200 })
    expect_one_wins(replies, done, ("different_divisions", "has_matches"))
  })
}

test "a team that sits out as its player is borrowed can't spoil an appearance that was legal" {
  set_time_limit(120s)
  with_server(() => {
    League { aces, kings, digs, .. } = new_league()
    (bo, id) = (add_player("Bo", digs), add_match("2027-03-01", aces, kings))
    (left, named) =
      race(() => sit_out(digs, first_season), () => set_lineup(aces.captain, id, aces, [bo]))

    if left.status() == 204 {
      expect verdicts(named, "home") == ["not_rostered"]
    } else {
      expect is_conflict(left, "players_appeared") and verdicts(named, "home") == ["borrowed"]
    }
  })
}
