// A captain's score or walkover can tie a player, but mustn't spoil another match by that.
import tasks
import server/scenarios { Reply, move_clock }
import ../main { with_server }
import ../model { Game }
import ./api {
  add_player, claim_walkover, code_of, employ, endings, expect_one_wins, first_season,
  home_verdicts, is_conflict, is_conflict_over, keeps_on_record, move_match, organizer, race,
  set_lineup, set_score, standings_of, verdicts,
}
import ./leagues {
  December, League, line_up, line_up_alone, new_autumn, new_december, new_league, play,
  start_winter,
}
import ./trials { Trial, new_trial, outcomes, time_since_today, trial_people }

with scenarios

// ## Scores

test "a captain's score can't turn another team's win into a forfeit" {
  with_server(() => {
    december = new_december()
    League { social, aces, kings, .. } = december.league
    won = december.win_for_digs("2026-10-27")
    third = december.play_dee_up()
    for captain in [aces.captain, kings.captain] {
      refused = set_score(captain, third, 2, 0)
      expect is_conflict_over(refused, "needs_organizer", won)
    }

    expect not organizer().get("/matches/{third}").contains("sets")
    expect standings_of(social) == ["1 Digs 1 1 0 0 2", "2 Nets 1 0 1 0 1", "3 Lobs 0 0 0 0 0"]
  })
}

test "the organizer may give a score that brings a forfeit, and a captain may then repeat it" {
  with_server(() => {
    december = new_december()
    League { social, aces, .. } = december.league
    won = december.win_for_digs("2026-10-27")
    third = december.play_dee_up()
    expect set_score(organizer(), third, 2, 0).status() == 200
    expect home_verdicts(won) == ["tied_to_stronger_division"]
    expect standings_of(social) == ["1 Nets 1 1 0 0 2", "2 Lobs 0 0 0 0 0", "3 Digs 1 0 0 1 0"]
    expect set_score(aces.captain, third, 2, 0).status() == 200
  })
}

test "a lineup for today holds up a captain's score, and one for tomorrow doesn't" {
  with_server(() => {
    december = new_december()
    (own, captain) = (december.line_up_digs("2026-12-15"), december.league.aces.captain)
    third = december.play_dee_up()
    refused = set_score(captain, third, 2, 0)
    expect is_conflict(refused, "needs_organizer")

    expect move_match(own, "2026-12-16").status() == 200
    expect set_score(captain, third, 2, 0).status() == 200
    expect home_verdicts(own, by: captain) == ["tied_to_stronger_division"]
  })
}

test "a match on the same day doesn't hold up a captain's score" {
  with_server(() => {
    december = new_december()
    _ = december.win_for_digs("2026-10-20")
    expect set_score(december.league.aces.captain, december.play_dee_up(), 2, 0).status() == 200
    expect standings_of(december.league.social)[0] == "1 Digs 1 1 0 0 2"
  })
}

test "an appearance that's illegal already doesn't hold up a captain's score" {
  with_server(() => {
    december = new_december()
    expect employ(december.dee, "2026-01-01", "2026-10-25").status() == 204
    expect endings(december.win_for_digs("2026-10-27")) == ("forfeited", "won")
    expect set_score(december.league.aces.captain, december.play_dee_up(), 2, 0).status() == 200
  })
}

test "a captain's score spares a team that borrowed the player, even with the clock set back" {
  with_server(() => {
    december = new_december()
    December { league, lobs, dee, ned, .. } = copy december
    won = play("2026-12-15", lobs, [dee], league.nets, [ned])
    third = december.play_dee_up()
    move_clock(-24h)
    refused = set_score(league.aces.captain, third, 2, 0)
    expect is_conflict_over(refused, "needs_organizer", won)
  })
}

test "a score's other refusals come before the one that asks for the organizer" {
  with_server(() => {
    december = new_december()
    League { aces, kings, digs, .. } = december.league
    _ = december.win_for_digs("2026-10-27")
    third = december.play_dee_up()
    expect set_score(digs.captain, third, 2, 0).status() == 403

    half_named = line_up_alone("2026-10-21", aces, kings, aces, [december.dee])
    expect is_conflict(set_score(aces.captain, half_named, 2, 0), "lineup_missing")

    move_clock(-(24h * 60))
    expect is_conflict(set_score(aces.captain, third, 2, 0), "too_early")
  })
}

test "a captain's score is checked against its own season's matches alone" {
  with_server(() => {
    december = new_autumn().december
    December { league, lobs, ned, lou, .. } = copy december
    League { premier, aces, nets, .. } = league
    winter = start_winter()
    won = line_up("2026-12-08", nets, [ned], lobs, [lou])
    expect set_score(nets.captain, won, 2, 0).status() == 200

    _ = december.play_up(ned, [
      "2026-11-17", "2026-11-24", "2026-12-01", "2026-12-02", "2026-12-03",
    ])
    expect home_verdicts(won) == ["own"]
    expect standings_of(premier, first_season)[0] == "1 Aces 6 6 0 0 12"
    expect standings_of(premier, winter)[0] == "1 Aces 2 2 0 0 4"

    tying = december.line_up_aces("2026-12-04", ned)
    expect is_conflict(set_score(aces.captain, tying, 2, 0), "needs_organizer")
  })
}

// ## Walkovers

// Dee has played up twice for the Aces, and is named for a third match, which the Kings miss.
fn December.play_dee_up_unopposed(self) -> Int {
  third = @play_dee_up()
  expect set_lineup(@league.kings.captain, third, @league.kings, []).status() == 200
  third
}

test "a captain's walkover can't turn another team's win into a forfeit, but the organizer's can" {
  with_server(() => {
    december = new_december()
    League { aces, .. } = december.league
    (won, third) = (december.win_for_digs("2026-10-27"), december.play_dee_up_unopposed())
    refused = claim_walkover(aces.captain, third, aces)
    expect is_conflict_over(refused, "needs_organizer", won)
    expect endings(won) == ("won", "lost")
    expect not organizer().get("/matches/{third}").contains("sets")

    expect claim_walkover(organizer(), third, aces).status() == 200
    expect endings(won) == ("forfeited", "won")
    expect claim_walkover(aces.captain, third, aces).status() == 200
  })
}

// Lou has played up twice for the Aces, and is named again for 1 December, when the Kings send no
// lineup. Returns that match.
fn December.play_lou_up_unopposed(self) -> Int {
  _ = @play_up(@lou, ["2026-11-17", "2026-11-24"])
  line_up_alone("2026-12-01", @league.aces, @league.kings, @league.aces, [@al, @lou])
}

test "a captain's walkover can't spoil a match that's been played but has no score" {
  with_server(() => {
    december = new_december()
    December { league, lobs, ned, lou, .. } = copy december
    League { social, aces, nets, .. } = league
    third = december.play_lou_up_unopposed()
    own = line_up("2026-12-08", lobs, [lou], nets, [ned])
    refused = claim_walkover(aces.captain, third, aces)
    expect is_conflict_over(refused, "needs_organizer", own)
    expect not organizer().get("/matches/{third}").contains("sets")

    expect set_score(lobs.captain, own, 2, 0).status() == 200
    expect standings_of(social)[0] == "1 Lobs 1 1 0 0 2"
    expect claim_walkover(organizer(), third, aces).status() == 200
    expect endings(own) == ("forfeited", "won")
    expect claim_walkover(aces.captain, third, aces).status() == 200
  })
}

test "a lineup for today holds up a captain's walkover, and one for tomorrow doesn't" {
  with_server(() => {
    december = new_december()
    December { league, lobs, ned, lou, .. } = copy december
    (aces, third) = (league.aces, december.play_lou_up_unopposed())
    own = line_up("2026-12-15", lobs, [lou], league.nets, [ned])
    expect is_conflict(claim_walkover(aces.captain, third, aces), "needs_organizer")

    expect move_match(own, "2026-12-16").status() == 200
    expect claim_walkover(aces.captain, third, aces).status() == 200
    expect home_verdicts(own) == ["tied_to_stronger_division"]
  })
}

test "a captain's walkover can't bar an eligible player of a team that has forfeited already" {
  with_server(() => {
    december = new_december()
    December { league, lobs, kim, ned, lou, .. } = copy december
    (aces, third) = (league.aces, december.play_lou_up_unopposed())
    own = play("2026-12-08", lobs, [lou, kim], league.nets, [ned])
    expect endings(own) == ("forfeited", "won")
    expect is_conflict(claim_walkover(aces.captain, third, aces), "needs_organizer")
    expect home_verdicts(own) == ["from_stronger_division", "own"]
  })
}

test "a captain's walkover is told of the earliest match that it would spoil" {
  with_server(() => {
    december = new_december()
    December { league, lobs, al, dee, ned, lou, .. } = copy december
    League { aces, kings, digs, nets, .. } = league
    _ = december.play_up(lou, ["2026-11-17", "2026-11-24"])
    third = line_up_alone("2026-12-01", kings, aces, aces, [al, lou])
    later = line_up("2026-12-10", lobs, [lou], nets, [ned])
    earlier = line_up("2026-12-08", digs, [dee, lou], nets, [ned])

    expect is_conflict_over(claim_walkover(aces.captain, third, aces), "needs_organizer", earlier)
    expect set_lineup(digs.captain, earlier, digs, [dee]).status() == 200
    expect is_conflict_over(claim_walkover(aces.captain, third, aces), "needs_organizer", later)
    expect organizer().delete("/matches/{later}").status() == 204

    claimed = claim_walkover(aces.captain, third, aces)
    expect claimed.status() == 200
    expect claimed.int_at("home.sets") == 0 and claimed.int_at("away.sets") == 3
  })
}

// ## Races

type Completion = score | walkover

// Bo has played up once, and later won for the Digs. The Aces and the Kings have each named him for
// another match in between, which their captains complete at once.
fn race_to_spoil_a_win(how: Completion) {
  League { aces, kings, digs, nets, .. } = new_league()
  bo = add_player("Bo", digs)
  won = play("2027-02-04", digs, [bo], nets, [])
  _ = play("2027-02-01", aces, [bo], kings, [])
  second = line_up("2027-02-02", aces, [bo], kings, [])
  third = line_up("2027-02-03", aces, [], kings, [bo])
  replies = match how {
    :score =>
      race(() => set_score(aces.captain, second, 2, 0), () => set_score(kings.captain, third, 0, 2))
    :walkover => race(
      () => claim_walkover(aces.captain, second, aces),
      () => claim_walkover(kings.captain, third, kings),
    )
  }

  expect_one_wins(replies, (200, 200), ("needs_organizer", "needs_organizer"))
  expect endings(won) == ("won", "forfeited")
}

test "of two captains' scores that would together spoil a win, only one is saved" {
  set_time_limit(120s)
  with_server(() => race_to_spoil_a_win(:score))
}

test "of two captains' walkovers that would together spoil a win, only one is saved" {
  set_time_limit(120s)
  with_server(() => race_to_spoil_a_win(:walkover))
}

test "a match that's played as a tying score comes in still ends as its captain was told" {
  set_time_limit(120s)
  with_server(() => {
    League { aces, kings, digs, nets, .. } = new_league()
    bo = add_player("Bo", digs)
    for day in ["2027-02-01", "2027-02-02"] { _ = play(day, aces, [bo], kings, []) }
    third = line_up("2027-02-03", aces, [bo], kings, [])
    own = line_up("2027-02-04", digs, [], nets, [])
    (tying, scored) = race(
      () => set_score(aces.captain, third, 2, 0),
      () => {
        expect set_lineup(digs.captain, own, digs, [bo]).status() == 200
        set_score(digs.captain, own, 2, 0)
      },
    )

    expect organizer().get("/matches/{own}").body == scored.body
    if tying.status() == 200 {
      expect endings(own) == ("forfeited", "forfeited")
    } else {
      expect is_conflict(tying, "needs_organizer") and endings(own) == ("won", "forfeited")
    }
  })
}

test "a match that's scored as a tying walkover comes in still ends as its captain was told" {
  set_time_limit(120s)
  was_named = each(false, true)
  with_server(() => {
    League { aces, kings, digs, nets, .. } = new_league()
    bo = add_player("Bo", digs)
    for day in ["2027-02-01", "2027-02-02"] { _ = play(day, aces, [bo], kings, []) }
    third = line_up("2027-02-03", aces, [bo], kings, [])
    own = line_up("2027-02-04", digs, if was_named { [bo] } else { [] }, nets, [])
    (claimed, scored) = race(
      () => claim_walkover(aces.captain, third, aces),
      () => {
        named = set_lineup(digs.captain, own, digs, [bo])
        ended = set_score(digs.captain, own, 2, 0)
        expect verdicts(ended, "home") == verdicts(named, "home")
        ended
      },
    )

    expect organizer().get("/matches/{own}").body == scored.body
    if claimed.status() == 200 {
      expect not was_named and endings(own) == ("forfeited", "forfeited")
    } else {
      expect is_conflict(claimed, "needs_organizer") and endings(own) == ("won", "forfeited")
    }
  })
}

// ## Against the model

// One of the game's captains sends a lineup. Returns the code that it's refused with, if it is.
fn Trial.line_up_as_captain(edit self, at: Int) -> Text? {
  (game, side) = (@model.games[at], @rng.below(2))
  var players = List.filled_by(trial_people, person => person)
  @rng.shuffle(edit players)
  players.truncate(@rng.below(4))

  club = @clubs[game.sides[side].team]
  reply = set_lineup(club.captain, game.id, club, players.map(person => @people[person]))
  opponents = @model.opponents_among(players, game, side)
  dropped = @model.ringers_dropped(players, game, side)
  refusal: Text? = if game.sets is not none {
    "completed"
  } else if not opponents.is_empty() {
    "opponents_player"
  } else if players.any(person => game.sides[1 - side].players.has(person)) {
    "in_both_lineups"
  } else if not dropped.is_empty() {
    "needs_organizer"
  } else {
    none
  }

  expect code_of(reply) == refusal
  if refusal == "opponents_player" {
    expect opponents.any(person => reply.contains("person {@people[person]} "))
  }

  if refusal == "needs_organizer" {
    expect dropped.any(person => keeps_on_record(reply, @people[person]))
  }

  if refusal is none { @model.games[at].sides[side].players = players }
  expect verdicts(club.captain.get("/matches/{game.id}"), ["home", "away"][side])
    == @model.verdicts(@model.games[at], side)
  refusal
}

// One of the game's captains sends a score. Returns the code that it's refused with, if it is.
fn Trial.score_as_captain(edit self, at: Int) -> Text? {
  game = @model.games[at]
  reply = set_score(@clubs[game.sides[@rng.below(2)].team].captain, game.id, 2, 0)
  spoiled = @model.spoiled_by_score(at)
  refusal: Text? = if game.sets is some(sets) {
    if sets == [2, 0] { none } else { "completed" }
  } else if game.day > @model.today {
    "too_early"
  } else if not spoiled.is_empty() {
    "needs_organizer"
  } else {
    none
  }

  expect code_of(reply) == refusal
  if refusal == "needs_organizer" { expect spoiled.any(id => reply.contains("match {id} ")) }
  if refusal is none { @model.games[at].sets = [2, 0] }
  refusal
}

test "captains' lineups and scores are refused as the model says, and change no completed match" {
  set_time_limit(5m)
  seed = each(1..=9)
  with_server(() => {
    var trial = new_trial(seed), ended = Map<Int, Text>()
    var lineups = List<Text?>(), scores = List<Text?>()
    if seed > 6 { trial.add_seasons([2]) }
    for _ in 0..45 { trial.add_game(unscored_in_five: 4) }
    trial.model.today = model.days - 1 - trial.rng.below(4)
    move_clock(-time_since_today(trial.model))

    var order = List.filled_by(trial.model.games.size, at => at)
    trial.rng.shuffle(edit order)
    for at in order {
      trial.note_endings(edit ended)
      lineups.push(trial.line_up_as_captain(at))
      scores.push(trial.score_as_captain(at))
    }

    for id, was in ended { expect outcomes(organizer().get("/matches/{id}")) == was }
    trial.compare_standings()

    // The trial was busy enough to reach each of these answers.
    for answers in [lineups, scores] { expect answers.has(none) and answers.has("needs_organizer") }
    expect lineups.has("opponents_player") and lineups.has("in_both_lineups")
  })
}

// Each eligible appearance in a match whose day has come, as the match's id and the person's.
fn Trial.eligible_appearances(self) -> Set<(Int, Int)> {
  var found = Set<(Int, Int)>()
  for game in @model.games.filter(game => game.day <= @model.today) {
    report = organizer().get("/matches/{game.id}")
    for side in ["home", "away"] {
      for i, verdict in verdicts(report, side) {
        if model.is_legal(verdict) {
          found.add((game.id, report.int_at("{side}.players.{i}.person_id")))
        }
      }
    }
  }

  found
}

// One side's captain completes the game: by a walkover if only their team named anyone.
fn Trial.complete_as_captain(self, game: Game) -> Reply {
  side = if game.sides[0].players.is_empty() { 1 } else { 0 }
  club = @clubs[game.sides[side].team]
  if game.sides[side].players.is_empty() or not game.sides[1 - side].players.is_empty() {
    return set_score(club.captain, game.id, 2, 0)
  }

  claim_walkover(club.captain, game.id, club)
}

// This doesn't ask the model what should be refused.
test "captains' scores and walkovers, three at a time, make no eligible past appearance illegal" {
  set_time_limit(5m)
  seed = each(1..=4)
  with_server(() => {
    var trial = new_trial(seed), answers = List<Text?>()
    trial.renumber(0, play_ups_to_tie: 1 + seed % 2)
    for _ in 0..70 { trial.add_game(unscored_in_five: 5) }
    trial.play_or_drop_out()

    eligible = trial.eligible_appearances()
    for games in trial.model.games.filter(game => game.sets is none).chunks(3) {
      answers.append(tasks.map_index(games.size, i => code_of(trial.complete_as_captain(games[i]))))
    }

    expect trial.eligible_appearances().has_all(eligible)
    expect Set.of(answers) == Set.of<Text?>([none, "needs_organizer"])
  })
}
