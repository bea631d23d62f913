// Claiming a walkover, and undoing it. completion.tests has what that can do to other matches.
import error
import server/db
import server/scenarios { anonymous, move_clock }
import server/test_db
import ../main { with_server }
import ../model
import ./api {
  add_match, add_person, add_player, claim_walkover, code_of, endings, is_conflict, move_match,
  organizer, race, set_lineup, set_score, standings_of, verdicts,
}
import ./leagues {
  December, League, last_minutes, line_up, line_up_alone, new_december, new_league, to_end_of_day,
}
import ./trials { Trial, new_trial, outcomes, time_since_today, trial_people }

with scenarios

// The Nets were to host the Digs on 8 December. The Digs named Dee, and the Nets sent no lineup.
fn December.stand_digs_up(self) -> Int {
  line_up_alone("2026-12-08", @league.nets, @league.digs, @league.digs, [@dee])
}

const after_walkover: List<Text> = ["1 Digs 1 1 0 0 2", "2 Lobs 0 0 0 0 0", "3 Nets 1 0 0 1 0"]

test "a captain claims a walkover, and it counts once however often it's claimed" {
  with_server(() => {
    december = new_december()
    League { social, digs, .. } = december.league
    id = december.stand_digs_up()
    claimed = claim_walkover(digs.captain, id, digs)
    expect claimed.status() == 200 and claimed.int_at("away.sets") == 3
    expect claimed.json_at("away.outcome") == `{"result":"won","sets_won":3,"sets_lost":0}`
    expect claimed.json_at("home")
      == `{"team_id":4,"sets":0,"outcome":{"result":"forfeited","sets_won":0,"sets_lost":3}}`
    expect digs.captain.get("/matches").json_at("items.0")
      == `{"id":1,"day":"2026-12-08","division_id":2,"home_id":4,"away_id":3,"home_sets":0,"away_sets":3}`
    expect standings_of(social) == after_walkover

    for by in [digs.captain, organizer()] {
      again = claim_walkover(by, id, digs)
      expect again.status() == 200 and again.body == claimed.body
    }

    expect standings_of(social) == after_walkover
  })
}

test "the organizer claims a walkover against an empty lineup, which stays empty" {
  with_server(() => {
    december = new_december()
    League { social, digs, nets, .. } = december.league
    id = december.stand_digs_up()
    expect set_lineup(nets.captain, id, nets, []).status() == 200
    claimed = claim_walkover(organizer(), id, digs)
    expect claimed.status() == 200 and claimed.json_at("home.players") == "[]"
    expect standings_of(social) == after_walkover
  })
}

test "a walkover is only for a team that named a player, against one that didn't" {
  with_server(() => {
    december = new_december()
    December { league, lobs, ned, .. } = copy december
    League { digs, nets, .. } = league
    id = december.stand_digs_up()
    for other in [nets, lobs] {
      expect claim_walkover(other.captain, id, digs).status() == 403
    }

    expect claim_walkover(lobs.captain, id, lobs).status() == 404
    expect claim_walkover(anonymous(), id, digs).status() == 401
    expect claim_walkover(digs.captain, 99, digs).status() == 404
    expect claim_walkover(nets.captain, 99, digs).status() == 403

    expect is_conflict(claim_walkover(nets.captain, id, nets), "lineup_missing")
    expect set_lineup(nets.captain, id, nets, []).status() == 200
    expect is_conflict(claim_walkover(nets.captain, id, nets), "lineup_missing")
    expect set_lineup(nets.captain, id, nets, [ned]).status() == 200
    expect is_conflict(claim_walkover(digs.captain, id, digs), "opponent_named")

    expect set_score(digs.captain, id, 0, 3).status() == 200
    for by in [digs.captain, organizer()] {
      expect is_conflict(claim_walkover(by, id, digs), "has_score")
    }
  })
}

test "a walkover can't be claimed until match day is over in UTC" {
  with_server(() => {
    december = new_december()
    League { digs, nets, .. } = december.league
    id = december.stand_digs_up()
    expect move_match(id, "2026-12-15").status() == 200
    move_clock(to_end_of_day)
    for team in [digs, nets] {
      expect is_conflict(claim_walkover(team.captain, id, team), "too_early")
      expect is_conflict(claim_walkover(organizer(), id, team), "too_early")
    }

    move_clock(last_minutes)
    expect claim_walkover(digs.captain, id, digs).status() == 200
  })
}

test "the organizer undoes a walkover, or has it count as played" {
  with_server(() => {
    december = new_december()
    League { social, digs, nets, .. } = december.league
    id = december.stand_digs_up()
    unplayed = organizer().get("/matches/{id}")
    expect claim_walkover(digs.captain, id, digs).status() == 200
    expect is_conflict(claim_walkover(nets.captain, id, nets), "has_score")
    named = set_lineup(nets.captain, id, nets, [december.ned])
    expect named.status() == 403 and code_of(named) == "completed"
    expect is_conflict(set_score(organizer(), id, 2, 1), "lineup_missing")

    expect organizer().delete("/matches/{id}/score").status() == 204
    expect standings_of(social) == ["1 Digs 0 0 0 0 0", "1 Lobs 0 0 0 0 0", "1 Nets 0 0 0 0 0"]
    expect organizer().get("/matches/{id}").body == unplayed.body
    expect unplayed.json_at("home") == `{"team_id":4}` and verdicts(unplayed, "away") == ["own"]

    expect claim_walkover(digs.captain, id, digs).status() == 200
    expect set_lineup(organizer(), id, nets, [december.ned]).json_at("home.outcome")
      == `{"result":"lost","sets_won":0,"sets_lost":3}`
    expect standings_of(social) == ["1 Digs 1 1 0 0 2", "2 Nets 1 0 1 0 1", "3 Lobs 0 0 0 0 0"]
    expect is_conflict(claim_walkover(digs.captain, id, digs), "has_score")
  })
}

test "a walkover stays one until it's given a different score" {
  with_server(() => {
    december = new_december()
    League { digs, nets, .. } = december.league
    id = december.stand_digs_up()
    expect claim_walkover(digs.captain, id, digs).status() == 200
    expect set_score(nets.captain, id, 0, 3).status() == 200
    expect code_of(set_score(nets.captain, id, 3, 0)) == "completed"
    expect set_lineup(organizer(), id, digs, [december.lou]).status() == 200
    expect set_lineup(organizer(), id, nets, []).status() == 200
    expect move_match(id, "2026-12-15").status() == 200
    expect claim_walkover(digs.captain, id, digs).status() == 200

    for away_sets in [2, 3] {
      expect set_score(organizer(), id, 0, away_sets).status() == 200
      expect is_conflict(claim_walkover(digs.captain, id, digs), "has_score")
    }
  })
}

test "a team that claims a walkover with a ringer forfeits too" {
  with_server(() => {
    League { aces, kings, .. } = new_league()
    id = line_up_alone("2027-02-28", aces, kings, aces, [add_person("Ringer")])
    expect claim_walkover(aces.captain, id, aces).int_at("home.sets") == 3
    expect endings(id) == ("forfeited", "forfeited")
  })
}

test "a walkover is safe from a captain's later score or walkover" {
  with_server(() => {
    december = new_december()
    League { social, aces, digs, .. } = december.league
    expect claim_walkover(digs.captain, december.stand_digs_up(), digs).status() == 200
    third = december.play_dee_up()
    expect is_conflict(claim_walkover(aces.captain, third, aces), "opponent_named")
    expect set_lineup(organizer(), third, december.league.kings, []).status() == 200
    expect is_conflict(claim_walkover(aces.captain, third, aces), "needs_organizer")
    expect is_conflict(set_score(aces.captain, third, 3, 0), "needs_organizer")
    expect standings_of(social) == after_walkover
  })
}

test "the database itself keeps a walkover 3-0, with the lineup of the team that turned up" {
  with_server(() => {
    december = new_december()
    League { digs, .. } = december.league
    id = december.stand_digs_up()
    claimed = claim_walkover(digs.captain, id, digs)
    with db.Pool = db.new_pool(), db.Db = test_db.of_scene() {
      expect db.transaction(
        tx => tx.execute("update league_match set away_sets = 2")
      ) fails error.Error { status: 400, .. }
      expect db.transaction(
        tx => tx.execute("update league_match set walkover_for = null")
      ) fails error.Error { status: 500, .. }
      expect db.transaction(tx => tx.execute("delete from lineup")) fails error.Error {
        status: 500,
        ..,
      }
    }

    expect organizer().get("/matches/{id}").body == claimed.body
  })
}

// ## Races

test "a walkover that's claimed twice at once counts once" {
  set_time_limit(120s)
  with_server(() => {
    League { premier, aces, kings, .. } = new_league()
    id = add_match("2027-02-28", aces, kings)
    _ = set_lineup(aces.captain, id, aces, [add_player("Ann", aces)])
    (first, second) = race(
      () => claim_walkover(aces.captain, id, aces),
      () => claim_walkover(organizer(), id, aces),
    )

    expect first.status() == 200 and second.status() == 200 and first.body == second.body
    expect standings_of(premier) == ["1 Aces 1 1 0 0 2", "2 Kings 1 0 0 1 0"]
  })
}

test "a walkover that races the opponent's lineup is never saved against a player" {
  set_time_limit(120s)
  (by_organizer, was_empty) = (each(false, true), each(false, true))
  with_server(() => {
    League { aces, kings, .. } = new_league()
    (cy, id) = (add_player("Cy", kings), add_match("2027-02-28", aces, kings))
    _ = set_lineup(aces.captain, id, aces, [add_player("Ann", aces)])
    if was_empty { _ = set_lineup(kings.captain, id, kings, []) }
    (claimed, named) = race(
      () => claim_walkover(aces.captain, id, aces),
      () => set_lineup(if by_organizer { organizer() } else { kings.captain }, id, kings, [cy]),
    )

    now = organizer().get("/matches/{id}")
    if claimed.status() != 200 {
      expect is_conflict(claimed, "opponent_named")
      expect now.body == named.body and not now.contains("sets")
      return
    }

    expect claimed.text_at("away.outcome.result") == "forfeited"
    if by_organizer {
      // The lineup came second, and so corrected the walkover.
      expect now.body == named.body and endings(id) == ("won", "lost")
    } else {
      expect code_of(named) == "completed" and now.body == claimed.body
    }
  })
}

test "of a walkover and a score at once, only one is saved" {
  set_time_limit(120s)
  with_server(() => {
    League { aces, kings, .. } = new_league()
    id = line_up("2027-02-28", aces, [add_player("Ann", aces)], kings, [])
    (claimed, scored) =
      race(() => claim_walkover(aces.captain, id, aces), () => set_score(kings.captain, id, 0, 2))

    now = organizer().get("/matches/{id}")
    if claimed.status() == 200 {
      expect code_of(scored) == "completed" and now.body == claimed.body
    } else {
      expect is_conflict(claimed, "has_score") and now.body == scored.body
    }
  })
}

// ## Against the model

// Both captains of each game claim it twice, in any order. Returns the code of each refusal.
fn Trial.claim_walkovers(edit self) -> List<Text> {
  var claims = List.filled_by(4 * @model.games.size, n => (n / 4, n % 2))
  @rng.shuffle(edit claims)
  var ended = Map<Int, Text>(), refusals = List<Text>()
  for (at, side) in claims {
    @note_endings(edit ended)
    game = copy @model.games[at]
    club = copy @clubs[game.sides[side].team]
    refusal = @model.claim_walkover(at, side)
    expect code_of(claim_walkover(club.captain, game.id, club)) == refusal
    if refusal is some(code) { refusals.push(code) }
  }

  for id, was in ended { expect outcomes(organizer().get("/matches/{id}")) == was }
  refusals
}

test "captains' walkovers are refused as the model says, count once, and change no completed match" {
  set_time_limit(5m)
  seed = each(1..=2)
  with_server(() => {
    var trial = new_trial(seed), seen = Set<Text>()
    trial.renumber(0, play_ups_to_tie: 1)
    if seed == 2 { trial.add_seasons([1]) }
    trial.model.today = model.days - 2
    back = time_since_today(trial.model)

    // Few sets of rosters bring a walkover that would spoil a match, so this tries several.
    for _ in 0..3 {
      for _ in 0..70 { trial.add_game(unscored_in_five: 5) }
      trial.play_or_drop_out()
      move_clock(-back)
      seen.extend(trial.claim_walkovers())
      move_clock(back)
      trial.compare_standings()
      expect trial.model.games.any(game => game.walkover_side is not none)

      for game in replace(edit trial.model.games, []) {
        expect organizer().delete("/matches/{game.id}").status() == 204
      }

      for person in 0..trial_people { trial.rewrite_history(person) }
    }

    expect seen.keys().sorted()
      == ["has_score", "lineup_missing", "needs_organizer", "opponent_named", "too_early"]
  })
}
