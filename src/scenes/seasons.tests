// Starting and removing seasons, and keeping each apart from the others.
import server/scenarios { move_clock }
import ../main { with_server }
import ../model
import ./api {
  add_match, expect_one_wins, first_season, in_season, is_conflict, listed_seasons, move_match,
  organizer, race, remove_season, set_lineup, set_score, standings_of, start_season, try_match,
}
import ./leagues {
  December, League, expect_autumn_standings, last_minutes, new_autumn, new_league, play,
  start_winter, to_end_of_day,
}
import ./trials { Trial, new_trial }

with scenarios

test "a new season ends the last one, and has standings of its own" {
  with_server(() => {
    league = new_autumn().december.league
    expect league.aces.captain.get("/seasons").json_at("items") == `[{"id":1}]`
    expect is_conflict(start_season("2026-10-27"), "has_matches")
    expect start_season("2026-12-02", by: league.aces.captain).status() == 403

    started = start_season("2026-12-02")
    expect started.status() == 201 and started.body == `{"id":2,"first_day":"2026-12-02"}`
    expect listed_seasons()
      == `[{"id":1,"last_day":"2026-12-01"},{"id":2,"first_day":"2026-12-02"}]`
    for day in ["2026-12-02", "2026-10-27"] {
      expect is_conflict(start_season(day), "out_of_order")
    }

    expect standings_of(league.premier) == ["1 Aces 0 0 0 0 0", "1 Kings 0 0 0 0 0"]
    expect standings_of(league.social)
      == ["1 Digs 0 0 0 0 0", "1 Lobs 0 0 0 0 0", "1 Nets 0 0 0 0 0"]
    expect_autumn_standings(league, first_season)
  })
}

test "removing the latest season undoes it, once it has no matches" {
  with_server(() => {
    December { league, lobs, .. } = new_autumn().december
    expect is_conflict(remove_season(first_season), "out_of_order")
    (winter, id) = (start_winter(), add_match("2026-12-08", league.digs, lobs))
    expect is_conflict(remove_season(winter), "has_matches")
    expect is_conflict(remove_season(first_season), "out_of_order")

    spring = start_season("2027-03-01").int_at("id")
    expect is_conflict(remove_season(winter), "out_of_order")
    expect remove_season(spring).status() == 204

    expect organizer().delete("/matches/{id}").status() == 204
    expect remove_season(winter).status() == 204 and listed_seasons() == `[{"id":1}]`
    expect_autumn_standings(league, none)
    expect remove_season(winter).status() == 404
    for path in ["/divisions/{league.social}/standings", "/matches"] {
      expect organizer().get("{path}{in_season(winter)}").status() == 404
    }
  })
}

test "a season that's still to come becomes today's at midnight in UTC" {
  with_server(() => {
    League { premier, aces, kings, .. } = new_league()
    _ = play("2027-03-01", aces, [], kings, [])
    expect start_season("2027-03-02").status() == 201
    move_clock(to_end_of_day)
    expect standings_of(premier)[0] == "1 Aces 1 0 0 1 0"
    move_clock(last_minutes)
    expect standings_of(premier)[0] == "1 Aces 0 0 0 0 0"
  })
}

test "a season may begin on any day, and last for just one" {
  with_server(() => {
    expect start_season("0000-12-31").status() == 400
    for day in ["0001-01-01", "0001-01-02", "9999-12-31"] {
      expect start_season(day).status() == 201
    }

    // A page's last season still ends where the next page's first begins.
    page = organizer().get("/seasons?limit=2")
    expect page.json_at("items.0") == `{"id":1,"last_day":"0000-12-31"}`
    expect page.json_at("items.1") == `{"id":2,"first_day":"0001-01-01","last_day":"0001-01-01"}`
    expect organizer().get("/seasons?after={page.text_at("next")}").text_at("items.0.last_day")
      == "9999-12-30"
  })
}

test "a match stays in its season, which is the last reason to refuse a move" {
  with_server(() => {
    League { aces, kings, .. } = new_league()
    second = start_season("2027-03-01").int_at("id")
    expect start_season("2027-04-01").status() == 201
    earlier = play("2027-02-01", aces, [], kings, [])
    later = add_match("2027-03-01", aces, kings)
    expect move_match(earlier, "2027-02-28").status() == 200
    expect is_conflict(move_match(earlier, "2027-03-02"), "too_early")

    met = try_match("2027-03-01", aces, kings)
    expect met.status() == 409 and move_match(earlier, "2027-03-01").body == met.body
    for day in ["2027-02-27", "2027-04-01"] {
      expect is_conflict(move_match(later, day), "other_season")
    }

    expect organizer().get("/matches{in_season(second)}").json_at("items")
      == `[{"id":2,"day":"2027-03-01","division_id":1,"home_id":1,"away_id":2}]`
  })
}

// ## Races

// The Aces' one match, on 1 March, is scored. It counts for both teams in the last season, which
// has that day, and in no other.
fn expect_to_count_once(league: League, id: Int) {
  for team in [league.aces, league.kings] { _ = set_lineup(organizer(), id, team, []) }
  expect set_score(organizer(), id, 2, 0).status() == 200
  listed = organizer().get("/seasons")
  count = listed.int_at("items.size")
  for at in 0..count {
    played = if at == count - 1 { 1 } else { 0 }
    expect standings_of(league.premier, listed.int_at("items.{at}.id"))
      == ["1 Aces {played} 0 0 {played} 0", "1 Kings {played} 0 0 {played} 0"]
  }
}

test "a match that's added as a season starts is in the season of its day" {
  set_time_limit(120s)
  with_server(() => {
    league = new_league()
    (added, started) = race(
      () => try_match("2027-03-01", league.aces, league.kings),
      () => start_season("2027-03-01"),
    )

    expect started.status() == 201 or is_conflict(started, "has_matches")
    expect_to_count_once(league, added.int_at("id"))
  })
}

test "a match that's added as its season is removed is in the season of its day" {
  set_time_limit(120s)
  with_server(() => {
    (league, season) = (new_league(), start_season("2027-03-01").int_at("id"))
    (added, removed) =
      race(() => try_match("2027-03-01", league.aces, league.kings), () => remove_season(season))

    expect removed.status() == 204 or is_conflict(removed, "has_matches")
    expect_to_count_once(league, added.int_at("id"))
  })
}

test "a match can't be moved into a season as it starts" {
  set_time_limit(120s)
  with_server(() => {
    League { aces, kings, .. } = new_league()
    id = add_match("2027-02-01", aces, kings)
    replies = race(() => move_match(id, "2027-03-01"), () => start_season("2027-03-01"))
    expect_one_wins(replies, (200, 201), ("other_season", "has_matches"))
  })
}

test "seasons that are started or removed at once stay in order" {
  set_time_limit(120s)
  with_server(() => {
    starts = race(() => start_season("2027-04-01"), () => start_season("2027-04-01"))
    expect_one_wins(starts, (201, 201), ("out_of_order", "out_of_order"))

    spring = organizer().get("/seasons").int_at("items.1.id")
    (removed, started) = race(() => remove_season(spring), () => start_season("2027-03-15"))
    expect removed.status() == 204
    expect started.status() == 201 or is_conflict(started, "out_of_order")
    expect organizer().get("/seasons").int_at("items.size")
      == if started.status() == 201 { 2 } else { 1 }
  })
}

// ## Against the model

// The organizer deletes the latest season's matches, and then the season.
fn Trial.remove_latest(edit self) {
  latest = @season_ids.size - 1
  for game in @model.games_in(latest) {
    expect is_conflict(remove_season(@season_ids[latest]), "has_matches")
    expect organizer().delete("/matches/{game.id}").status() == 204
    @model.games.retain(other => other.id != game.id)
  }

  expect remove_season(@season_ids.remove(latest)).status() == 204
  _ = @model.seasons.pop()
}

// All that's shown of a season: its standings, and the reports on its matches.
fn Trial.shown_in(self, season: Int) -> List<Text> {
  List.filled_by(3, i => @standings(i + 1, season).body)
    + @model.games_in(season).map(game => organizer().get("/matches/{game.id}").body)
}

// Changes one season's numbers, divisions or matches, and returns its position.
fn Trial.change_a_season(edit self) -> Int {
  (season, at) = (@rng.below(@season_ids.size), @rng.below(@model.games.size))
  game = copy @model.games[at]
  match @rng.below(6) {
    0 => @renumber(season, play_ups_to_tie: 1 + at % 2)
    1 | 2 => @place_team(season)
    3 => {
      expect organizer().delete("/matches/{@model.games.remove(at).id}").status() == 204
      return @model.season_at(game.day)
    }
    else => {
      @score(at)
      return @model.season_at(game.day)
    }
  }

  season
}

// This asks the model only which season each match is in.
test "whatever is done to one season, the others are shown as they were" {
  set_time_limit(5m)
  seed = each(1..=3)
  with_server(() => {
    var trial = new_trial(seed)
    trial.add_seasons([3, 7])
    for _ in 0..24 { trial.add_game(unscored_in_five: 3) }
    var shown = List.filled_by(3, season => trial.shown_in(season))
    for _ in 0..16 {
      changed = trial.change_a_season()
      now = List.filled_by(3, season => trial.shown_in(season))
      for season in 0..3 { expect season == changed or now[season] == shown[season] }
      shown = now
    }

    trial.remove_latest()
    expect List.filled_by(2, season => trial.shown_in(season)) == shown[..2]
    for day in 2..model.days { trial.start_season(day) }
    expect List.filled_by(2, season => trial.shown_in(season)) == shown[..2]
    _ = trial.compare_all()
  })
}
