// Drawn leagues, which are built in both the server and the plain model in src/model.tests. The
// tests here compare all of the two, and other files try their own subjects on such leagues.
import random
import server/scenarios { Reply }
import ../eligibility { PositiveCount }
import ../main { with_server }
import ../model { Entry, Game, Lineup, Model }
import ./api {
  Club, add_division, add_match, add_person, add_team, advised_matches, borrowable, code_of, employ,
  first_season, in_season, is_conflict, names_for, organizer, place_team, rules_body, set_lineup,
  set_rosters, set_score, sit_out, spell, start_season, transfer_to, verdicts,
}

with scenarios

// ## Drawing a league

pub const trial_people = 8

// The model's days are in February, so all of them have passed. `clubs`, `people` and `season_ids`
// are in the model's order.
pub data Trial {
  model: Model,
  clubs: List<Club>,
  people: List<Int>,
  season_ids: List<Int> = [first_season],
  rng: random.Rng,
}

pub fn date_of(day: Int) -> Text { "2027-02-{(day + 1).zero_pad(2)}" }

// How far to set the clock back for it to be the model's today. A test begins on 1 March, which
// would be the model's day 28.
pub fn time_since_today(league: Model) -> Duration { 24h * (28 - league.today) }

fn rules_of(season: model.Season) -> Text {
  rules_body(season.wait_days, season.max_borrowed, season.play_ups_to_tie)
}

// Sets up the divisions, and the numbers and teams of the model's first season.
pub fn new_clubs() -> List<Club> {
  first = model.Season {}
  expect organizer().put("/rules", rules_of(first)).status() == 200
  for tier in 1..=3 {
    expect add_division("Division {tier}", tier).int_at("id") == tier
  }

  List.filled_by(model.team_count, i => add_team("Team {i}", first.tiers[i] else panic("all play")))
}

pub fn new_trial(seed: Int) -> Trial {
  blank = List.filled(model.days, Entry { is_employed: false, team: none, begins_spell: false })
  var trial = Trial {
    model: Model { diaries: List.filled(trial_people, blank), games: [] },
    clubs: new_clubs(),
    people: List.filled_by(trial_people, i => add_person("Person {i}")),
    rng: random.new(seed),
  }

  for person in 0..trial_people { trial.rewrite_history(person) }
  trial
}

// Gives the person new employment and two new spells, with a gap of up to a day between them.
pub fn Trial.rewrite_history(edit self, person: Int) {
  (hired, left) = (@rng.below(2), model.days - 1 - @rng.below(2))
  (cut, gap) = (@rng.below(model.days - 2), @rng.below(2))
  (first, second) = (@rng.below(@clubs.size), @rng.below(@clubs.size))
  @model.diaries[person] = List.filled_by(model.days, day => Entry {
    is_employed: hired <= day <= left,
    team: if day <= cut { first } else if day > cut + gap { second } else { none },
    begins_spell: day == 0 or day == cut + gap + 1,
  })

  spells = [
    spell(@clubs[first], date_of(0), date_of(cut)),
    spell(@clubs[second], date_of(cut + gap + 1)),
  ]
  expect employ(@people[person], date_of(hired), date_of(left)).status() == 204
  expect set_rosters(@people[person], spells).status() == 204
}

// Adds a match with its lineups, unless the team that's drawn has no rival, or meets it that day
// already. If `may_be_late`, half of the lineups aren't sent.
pub fn Trial.add_game(edit self, unscored_in_five: Int = 1, may_be_late: Bool = false) {
  (home, day) = (@rng.below(@clubs.size), @rng.below(model.days))
  var rivals = List.filled_by(@clubs.size, team => team)
  tiers = copy @model.season_on(day).tiers
  rivals.retain(team => team != home and tiers[team] is not none and tiers[team] == tiers[home])
  if rivals.is_empty() { return }
  away = rivals[@rng.below(rivals.size)]
  if @model.games.any(
    game => game.day == day and game.sides.all(side => [home, away].has(side.team))
  ) {
    return
  }

  var order = List.filled_by(trial_people, person => person)
  @rng.shuffle(edit order)
  (ours, theirs) = (copy order[..@rng.below(4)], copy order[4..5 + @rng.below(2)])
  var sides: List<Lineup> = [
    Lineup { team: home, players: ours },
    Lineup { team: away, players: theirs },
  ]

  id = add_match(date_of(day), @clubs[home], @clubs[away])
  for edit side in sides {
    if may_be_late and @rng.below(2) == 0 {
      side = Lineup { team: side.team, players: [], is_sent: false }
    } else {
      players = side.players.map(person => @people[person])
      expect set_lineup(organizer(), id, @clubs[side.team], players).status() == 200
    }
  }

  has_both = sides.all(side => side.is_sent)
  @model.games.push(Game { id, day, sides, sets: none })
  if has_both and @rng.below(5) >= unscored_in_five { @score(@model.games.size - 1) }
}

pub fn Trial.score(edit self, at: Int) {
  var sets: List<Int> = [2 + @rng.below(2), @rng.below(2)]
  @rng.shuffle(edit sets)
  expect set_score(organizer(), @model.games[at].id, sets[0], sets[1]).status() == 200
  @model.games[at].sets = sets
}

fn Trial.step(edit self) {
  (person, at) = (@rng.below(trial_people), @rng.below(@model.games.size))
  match @rng.below(8) {
    0 => @rewrite_history(person)
    1 => @score(at)
    2 => expect organizer().delete("/matches/{@model.games.remove(at).id}").status() == 204
    3 | 4 => {
      (team, day) = (@rng.below(@clubs.size), @rng.below(model.days))
      status = transfer_to(@clubs[team], @people[person], date_of(day)).status()
      expect status == if @model.transfer(person, team, day) { 204 } else { 409 }

      // Whatever became of it, sending it again changes nothing.
      again = transfer_to(@clubs[team], @people[person], date_of(day))
      expect code_of(again) == @model.transfer_refusal(person, team, day)
    }
    else => @add_game()
  }
}

// The weakest division's later games are scored, so that a tie has something to spoil. In most of
// the others, the organizer records that one side didn't come.
pub fn Trial.play_or_drop_out(edit self) {
  for at in 0..@model.games.size {
    (game, side) = (copy @model.games[at], @rng.below(2))
    if @model.tier_of(game) == 3 and game.day >= 4 {
      @score(at)
    } else if @rng.below(5) > 0 {
      expect set_lineup(organizer(), game.id, @clubs[game.sides[side].team], []).status() == 200
      @model.games[at].sides[side].players = []
    }
  }
}

// ## Drawing its seasons

// The organizer tries to start a season.
pub fn Trial.start_season(edit self, day: Int) {
  latest = copy @model.seasons[@season_ids.size - 1]
  refusal: Text? = if day <= latest.first_day {
    "out_of_order"
  } else if @model.games.any(game => game.day >= day) {
    "has_matches"
  } else {
    none
  }

  reply = start_season(date_of(day))
  expect code_of(reply) == refusal
  if refusal is not none { return }
  @season_ids.push(reply.int_at("id"))
  @model.seasons.push(model.Season { ..latest, first_day: day })
}

// The organizer tries to change a season's numbers.
pub fn Trial.renumber(edit self, season: Int, play_ups_to_tie: Int) {
  drawn = model.Season {
    ..@model.seasons[season],
    wait_days: @rng.below(5),
    max_borrowed: 1 + @rng.below(2),
    play_ups_to_tie,
  }

  is_fixed = @model.games_in(season).any(game => game.sets is not none)
  reply = organizer().put("/rules{in_season(@season_ids[season])}", rules_of(drawn))
  if is_fixed and drawn != @model.seasons[season] {
    expect is_conflict(reply, "league_started")
  } else {
    expect reply.status() == 200
    @model.seasons[season] = drawn
  }
}

// The organizer tries to give a team a division for the season, or to have it sit out.
pub fn Trial.place_team(edit self, season: Int) {
  (team, tier) = (@rng.below(model.team_count), PositiveCount.of(@rng.below(4)))
  reply = if tier is some(division) {
    place_team(@clubs[team], "Team {team}", division, @season_ids[season])
  } else {
    sit_out(@clubs[team], @season_ids[season])
  }

  has_game = @model.games_in(season).any(game => game.sides.any(side => side.team == team))
  is_change = tier != @model.seasons[season].tiers[team]
  if is_change and has_game {
    expect is_conflict(reply, "has_matches")
  } else if is_change and tier is none and @model.have_players_appeared(team, season) {
    expect is_conflict(reply, "players_appeared")
  } else {
    expect code_of(reply) is none
    @model.seasons[season].tiers[team] = tier
  }
}

// Adds a season within two days after each of these, with numbers and divisions of its own.
pub fn Trial.add_seasons(edit self, days: [Int]) {
  for day in days {
    @start_season(day + @rng.below(3))

    // Or so short a season would have few ties.
    @renumber(@season_ids.size - 1, play_ups_to_tie: 1)
    for _ in 0..4 { @place_team(@season_ids.size - 1) }
  }
}

// ## Reading it back

// What the match counts as, for both sides.
pub fn outcomes(report: Reply) -> Text {
  "{report.json_at("home.outcome")} {report.json_at("away.outcome")}"
}

// Adds the outcomes of each completed game that isn't in `ended` yet, by its id.
pub fn Trial.note_endings(self, edit ended: Map<Int, Text>) {
  for game in @model.games {
    if game.sets is none or ended.has(game.id) { continue }
    ended[game.id] = outcomes(organizer().get("/matches/{game.id}"))
  }
}

pub fn Trial.compare_standings(self) {
  for season in 0..@season_ids.size { @compare_standings_in(season) }
}

pub fn Trial.standings(self, tier: Int, season: Int) -> Reply {
  organizer().get("/divisions/{tier}/standings{in_season(@season_ids[season])}")
}

fn Trial.compare_standings_in(self, season: Int) {
  fields = ["played", "won", "lost", "forfeited", "sets_won", "sets_lost", "points"]
  for tier in 1..=3 {
    reply = @standings(tier, season)
    expect reply.int_at("teams.size") == @model.seasons[season].tiers.count(each => each == tier)
    for i in 0..reply.int_at("teams.size") {
      id = reply.int_at("teams.{i}.team_id")
      team =
        @clubs.find_where(club => club.id == id) else panic("the standings have a strange team")
      expect fields.map(field => reply.int_at("teams.{i}.record.{field}"))
        == @model.record(team, season)
    }
  }
}

fn Trial.compare_advice(self, game: Game, side: Int) {
  team = game.sides[side].team
  advice = borrowable(@clubs[team], "?week_of={date_of(game.day)}")
  ids = advised_matches(advice)
  expect ids == @model.unscored_in_week(team, game.day)
  expect advice.int_at("max_borrowed") == @model.weeks_limit(game.day)

  at = ids.find(game.id) else panic("the advice leaves out a match")
  expect advice.text_at("matches.{at}.day") == date_of(game.day)
  expect advice.int_at("matches.{at}.max_borrowed") == @model.season_on(game.day).max_borrowed
  expect advice.int_at("matches.{at}.opponent_id") == @clubs[game.sides[1 - side].team].id

  allowed = List.filled_by(trial_people, person => person).filter(person => {
    @model.verdict(person, game, side) == "borrowed"
      and not game.sides[1 - side].players.has(person)
  })

  expect names_for(advice, at) == allowed.map(person => "Person {person}")
  all_scored = @model.with_every_game_scored()
  for i, person in allowed {
    path = "matches.{at}.people.{i}"
    own = @model.diaries[person][game.day].team else panic("they were allowed")
    expect advice.int_at("{path}.person_id") == @people[person]
    expect advice.int_at("{path}.team_id") == @clubs[own].id
    expect advice.int_at("{path}.play_ups")
      == @model.play_ups(person, @model.tier_of(game), game.day)
    expect advice.json_at("{path}.may_be_tied_first")
      == "{all_scored.verdict(person, game, side) != "borrowed"}"
  }
}

// Returns the verdicts that were seen.
pub fn Trial.compare_all(self) -> List<Text> {
  @compare_standings()
  var seen = List<Text>()
  for game in @model.games {
    report = organizer().get("/matches/{game.id}")
    for side, name in ["home", "away"] {
      expect verdicts(report, name) == @model.verdicts(game, side)
      seen.append(verdicts(report, name))
      if game.sets is none { @compare_advice(game, side) }
    }
  }

  seen
}

// ## The server against the model

test "verdicts, transfers, advice and standings agree with a plain model" {
  set_time_limit(5m)
  seed = each(1..=4)
  with_server(() => {
    var trial = new_trial(seed), seen = Set<Text>()
    for _ in 0..25 { trial.add_game() }
    for _ in 0..4 {
      for _ in 0..10 { trial.step() }
      seen.extend(trial.compare_all())
    }

    // The trial was busy enough to reach every kind of verdict.
    expect seen.size == eligibility.Verdict.all.size
  })
}

test "over several seasons, verdicts, transfers, advice and standings agree with the model" {
  set_time_limit(5m)
  seed = each(1..=4)
  with_server(() => {
    var trial = new_trial(seed), seen = Set<Text>()
    trial.add_seasons([3, 7])
    for _ in 0..35 { trial.add_game() }
    for _ in 0..3 {
      for _ in 0..12 { trial.step() }
      seen.extend(trial.compare_all())
    }

    expect seen.has("tied_to_stronger_division") and seen.has("transfer_wait")
  })
}
