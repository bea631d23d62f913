// A season's numbers: the transfer wait, the borrowing limit and the play-up limit.
import server/scenarios
import ../main { with_server }
import ./api {
  add_match, add_player, advised_matches, borrowable, endings, first_season, home_verdicts,
  in_season, is_conflict, names_for, organizer, race, rules_body, set_score, start_season,
}
import ./leagues { Autumn, League, line_up, new_autumn, new_league, start_winter }

with scenarios

test "the league starts with its usual numbers, and the organizer can change them" {
  with_server(() => {
    expect organizer().get("/rules").body == rules_body(7, 2, 3)
    expect organizer().put("/rules", rules_body(0, 0, 1)).status() == 200
    for bad in [
      rules_body(-1, 2, 3),
      rules_body(367, 2, 3),
      rules_body(7, -1, 3),
      rules_body(7, 2, 0),
    ] {
      expect organizer().put("/rules", bad).status() == 400
    }

    expect organizer().get("/rules").body == rules_body(0, 0, 1)
  })
}

test "any score fixes each of the league's numbers, until it's removed" {
  (home_sets, away_sets) = each((0, 3), (3, 0))
  with_server(() => {
    League { aces, kings, .. } = new_league()
    id = line_up("2027-02-01", aces, [], kings, [])
    expect set_score(aces.captain, id, home_sets, away_sets).status() == 200
    for changed in [rules_body(8, 2, 3), rules_body(7, 3, 3), rules_body(7, 2, 4)] {
      expect is_conflict(organizer().put("/rules", changed), "league_started")
    }

    expect organizer().put("/rules", rules_body(7, 2, 3)).status() == 200
    _ = organizer().delete("/matches/{id}/score")
    expect organizer().put("/rules", rules_body(8, 3, 4)).status() == 200
  })
}

test "each season has its own numbers, and a week that spans two goes by both" {
  with_server(() => {
    Autumn { december, forfeited, .. } = new_autumn()
    League { aces, kings, .. } = december.league
    (_, changed) = (start_winter(), rules_body(14, 1, 5))
    expect organizer().put("/rules", changed).status() == 200
    expect is_conflict(
      organizer().put("/rules{in_season(first_season)}", changed),
      "league_started",
    )
    expect aces.captain.get("/rules").body == changed
    expect aces.captain.get("/rules{in_season(first_season)}").body == rules_body(7, 2, 3)
    expect home_verdicts(forfeited) == ["tied_to_stronger_division"]

    ids = ["2026-12-01", "2026-12-03"].map(day => add_match(day, aces, kings))
    advice = borrowable(aces, "?week_of=2026-12-01")
    expect advised_matches(advice) == ids and advice.int_at("max_borrowed") == 1
    for at, (max_borrowed, play_ups) in [(2, 3), (1, 0)] {
      expect names_for(advice, at) == ["Dee", "Lou", "Ned"]
      expect advice.int_at("matches.{at}.max_borrowed") == max_borrowed
      expect advice.int_at("matches.{at}.people.0.play_ups") == play_ups
    }
  })
}

test "a new season copies the latest one's numbers, and not today's" {
  with_server(() => {
    spring = in_season(start_season("2027-04-01").int_at("id"))
    expect organizer().put("/rules{spring}", rules_body(1, 4, 5)).status() == 200
    summer = in_season(start_season("2027-07-01").int_at("id"))
    expect organizer().put("/rules{spring}", rules_body(9, 9, 9)).status() == 200
    expect organizer().get("/rules{summer}").body == rules_body(1, 4, 5)
    expect organizer().get("/rules").body == rules_body(7, 2, 3)
    expect organizer().get("/rules{in_season(99)}").status() == 404
    expect organizer().put("/rules{in_season(99)}", rules_body(7, 2, 3)).status() == 404
  })
}

// ## Races

test "a change of the numbers that races the first score can't rejudge that match" {
  set_time_limit(120s)
  with_server(() => {
    League { aces, kings, digs, .. } = new_league()
    id = line_up("2027-03-01", aces, [add_player("Bo", digs)], kings, [add_player("Cy", kings)])
    (changed, scored) = race(
      () => organizer().put("/rules", rules_body(7, 0, 3)),
      () => set_score(aces.captain, id, 2, 1),
    )

    if changed.status() == 200 {
      expect endings(id) == ("forfeited", "won")
    } else {
      expect is_conflict(changed, "league_started") and endings(id) == ("won", "lost")
    }

    expect organizer().get("/matches/{id}").body == scored.body
  })
}
