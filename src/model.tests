// A slow, plain league, written from SPEC.md and NOTES.md. It lives through a few days, one at a
// time, and calls none of the server's code. People and teams are numbered from 0.

pub const days = 12
pub const team_count = 7

// A team's tier is none if it sits the season out.
pub data Season {
  first_day: Int = 0,
  wait_days: Int = 2,
  max_borrowed: Int = 1,
  play_ups_to_tie: Int = 2,
  tiers: List<Int?> = [1, 1, 2, 2, 3, 3, 3],
}

// What the organizer has recorded about one person on one day.
pub data Entry { is_employed: Bool, team: Int?, begins_spell: Bool }

// One that hasn't been sent has no players.
pub data Lineup { team: Int, players: List<Int>, is_sent: Bool = true }

pub data Game {
  id: Int,
  day: Int,
  sides: List<Lineup>,
  sets: List<Int>?,
  walkover_side: Int? = none,
}

pub data Model {
  diaries: List<List<Entry>>,
  games: List<Game>,
  today: Int = days,
  seasons: List<Season> = [Season {}],
}

// The position in `seasons` of the one that has `day`.
pub fn Model.season_at(self, day: Int) -> Int {
  @seasons.count(season => season.first_day <= day) - 1
}

pub fn Model.season_on(self, day: Int) -> read Season { @seasons[@season_at(day)] }

pub fn Model.games_in(self, season: Int) -> List<Game> {
  @games.filter(game => @season_at(game.day) == season)
}

pub fn Model.tier_of(self, game: Game) -> Int {
  @season_on(game.day).tiers[game.sides[0].team] else panic("a team that sits out has no games")
}

// The tier of the person's own team on that day, if they have one that isn't sitting out.
fn Model.own_tier(self, person: Int, day: Int) -> Int? {
  @season_on(day).tiers[try @diaries[person][day].team]
}

// The strongest tier that the person is tied to on the morning of `day`.
fn Model.tied_to(self, person: Int, day: Int) -> Int? {
  var counts = Map<Int, Int>(), tied = List<Int>()
  season = @season_on(day)
  for past in season.first_day..day {
    own_tier = @own_tier(person, past) else continue
    for game in @games.filter(game => game.day == past and game.sets is not none) {
      tier = @tier_of(game)
      if tier < own_tier and game.sides.any(side => side.players.has(person)) {
        counts.increment(tier)
        if counts.get(tier) == season.play_ups_to_tie { tied.push(tier) }
      }
    }
  }

  tied.min()
}

pub fn Model.verdict(self, person: Int, game: Game, side: Int) -> Text {
  (diary, team) = (@diaries[person], game.sides[side].team)
  if not diary[game.day].is_employed { return "not_employed" }
  own = diary[game.day].team else return "not_rostered"
  own_tier = @own_tier(person, game.day) else return "not_rostered"
  for past in max(game.day - @season_on(game.day).wait_days, 0)..game.day {
    if diary[past].team is some(other) and other != own { return "transfer_wait" }
  }

  if @tied_to(person, game.day) is some(tier) and tier < @tier_of(game) {
    return "tied_to_stronger_division"
  }

  if own == team { return "own" }
  if own_tier < @tier_of(game) { return "from_stronger_division" }
  if own == game.sides[1 - side].team { "from_opponent" } else { "borrowed" }
}

pub fn Model.verdicts(self, game: Game, side: Int) -> List<Text> {
  var found = game.sides[side].players.sorted().map(person => @verdict(person, game, side))
  if found.count(verdict => verdict == "borrowed") > @season_on(game.day).max_borrowed {
    for edit verdict in found {
      if verdict == "borrowed" { verdict = "too_many_borrowed" }
    }
  }

  found
}

pub fn is_legal(verdict: Str) -> Bool { verdict == "own" or verdict == "borrowed" }

fn Model.forfeits(self, game: Game, side: Int) -> Bool {
  game.sides[side].players.is_empty() or not @verdicts(game, side).all(each => is_legal(each))
}

// The matches played, won, lost and forfeited, the sets won and lost, and the points.
pub fn Model.record(self, team: Int, season: Int) -> List<Int> {
  var totals = List.filled(7, 0)
  for game in @games_in(season) {
    sets = game.sets else continue
    side = game.sides.find_where(each => each.team == team) else continue
    (own, other) = (sets[side], sets[1 - side])
    counted = if @forfeits(game, side) {
      [1, 0, 0, 1, 0, 3, 0]
    } else if @forfeits(game, 1 - side) {
      [1, 1, 0, 0, 3, 0, 2]
    } else if own > other {
      [1, 1, 0, 0, own, other, 2]
    } else {
      [1, 0, 1, 0, own, other, 1]
    }

    for i, n in counted { totals[i] += n }
  }

  totals
}

// The ids of the team's games that have no score, in the week of `day`. Day 0 is a Monday.
pub fn Model.unscored_in_week(self, team: Int, day: Int) -> List<Int> {
  @games
    .filter(game => game.sets is none and game.day / 7 == day / 7)
    .filter(game => game.sides.any(side => side.team == team))
    .sorted_by(game => (game.day, game.id))
    .map(game => game.id)
}

// The lowest borrowing limit on any day of the week of `day`.
pub fn Model.weeks_limit(self, day: Int) -> Int? {
  List.filled_by(7, i => @season_on(day / 7 * 7 + i).max_borrowed).min()
}

// How often the person has played up in this tier, in the season of `day` and by that morning.
pub fn Model.play_ups(self, person: Int, tier: Int, day: Int) -> Int {
  @games_in(@season_at(day)).count(game => {
    own_tier = @own_tier(person, game.day) else return false
    game.sets is not none
      and game.day < day
      and @tier_of(game) == tier
      and own_tier > tier
      and game.sides.any(side => side.players.has(person))
  })
}

pub fn Model.with_every_game_scored(self) -> Model {
  var scored = copy self
  for edit game in scored.games { game.sets = [2, 0] }
  scored
}

// The league once the person has moved, or none if they have no other team to leave that day.
pub fn Model.with_move(self, person: Int, team: Int, day: Int) -> Model? {
  entry = @diaries[person][day]
  if entry.team is none or entry.team == team or entry.begins_spell { return none }

  var after = copy self
  for later in day..days {
    edit next = after.diaries[person][later]
    if next.team is none or next.begins_spell { break }
    next.team = team
    next.begins_spell = later == day
  }

  after
}

// A game is past once its day has come or it has a score.
fn Model.past_games(self) -> List<Game> {
  @games.filter(game => game.day <= @today or game.sets is not none)
}

// Whether anyone has made a past appearance in the season while on the team's roster.
pub fn Model.have_players_appeared(self, team: Int, season: Int) -> Bool {
  @past_games().any(game => {
    @season_at(game.day) == season
      and game.sides.any(
        side => side.players.any(person => @diaries[person][game.day].team == team)
      )
  })
}

// Whether a past appearance is illegal here that's legal in the `present` league, and in `unmoved`.
// They have the same lineups.
pub fn Model.is_worse_than(self, present: Model, unmoved: Model) -> Bool {
  for game in present.past_games() {
    for side in 0..2 {
      for i, verdict in @verdicts(game, side) {
        if not is_legal(verdict)
            and is_legal(present.verdicts(game, side)[i])
            and is_legal(unmoved.verdicts(game, side)[i]) {
          return true
        }
      }
    }
  }

  false
}

// Whether a move that gives the league `after` would spoil an appearance. It mustn't, whichever of
// the person's unscored games go on to get a score, so this tries every choice.
fn Model.could_be_spoiled(self, person: Int, after: Model) -> Bool {
  var futures: List<List<Game>> = [copy @games]
  for at, game in @games {
    if game.sets is not none or not game.sides.any(side => side.players.has(person)) { continue }
    var scored = copy futures
    for edit games in scored { games[at].sets = [2, 0] }
    futures.append(scored)
  }

  futures.any(games => Model { ..after, games }.is_worse_than(self, Model { ..self, games }))
}

// The ids of the unscored games, today or earlier, for which the person's team has sent no lineup,
// and on whose day they'd be off its roster in the league `after`.
pub fn Model.awaited_games(self, person: Int, after: Model) -> List<Int> {
  @games
    .filter(game => {
      own = @diaries[person][game.day].team
      game.sets is none
        and game.day <= @today
        and game.sides.any(side => side.team == own and not side.is_sent)
        and after.diaries[person][game.day].team != own
    })
    .map(game => game.id)
}

// The code that a transfer is refused with, if it is.
pub fn Model.transfer_refusal(self, person: Int, team: Int, day: Int) -> Text? {
  if @diaries[person][day].team == team { return "already_on_team" }
  after = @with_move(person, team, day) else return "not_rostered"
  if @could_be_spoiled(person, after) { return "earlier_appearance" }
  if @awaited_games(person, after).is_empty() { none } else { "lineup_missing" }
}

// Returns false, and changes nothing, if the transfer is refused.
pub fn Model.transfer(edit self, person: Int, team: Int, day: Int) -> Bool {
  if @transfer_refusal(person, team, day) is not none { return false }
  self = @with_move(person, team, day) else panic("it wasn't refused")
  true
}

// The ids of the past games in which someone who's eligible now wouldn't be, if the game at `at`
// had a score.
pub fn Model.spoiled_by_score(self, at: Int) -> List<Int> {
  var scored = copy self, spoiled = List<Int>()
  scored.games[at].sets = [2, 0]
  for game in @past_games() {
    for side in 0..2 {
      now = @verdicts(game, side)
      for i, verdict in scored.verdicts(game, side) {
        if is_legal(now[i]) and not is_legal(verdict) { spoiled.push_unique(game.id) }
      }
    }
  }

  spoiled
}

// A captain claims a walkover for one side of the game at `at`. Returns the code that it's refused
// with, if it is, and then changes nothing.
pub fn Model.claim_walkover(edit self, at: Int, side: Int) -> Text? {
  game = copy @games[at]
  if game.walkover_side == side { return none }
  if game.sets is not none { return "has_score" }
  if @today <= game.day { return "too_early" }
  if game.sides[side].players.is_empty() { return "lineup_missing" }
  if not game.sides[1 - side].players.is_empty() { return "opponent_named" }
  if not @spoiled_by_score(at).is_empty() { return "needs_organizer" }

  @games[at].sets = if side == 0 { [3, 0] } else { [0, 3] }
  @games[at].walkover_side = side
  none
}

// Those of the players who are on the other side's roster on the game's day.
pub fn Model.opponents_among(self, players: [Int], game: Game, side: Int) -> List<Int> {
  players.filter(person => @diaries[person][game.day].team == game.sides[1 - side].team)
}

// Those who are ineligible in the side's lineup and aren't among `players`, once the game's day is
// over.
pub fn Model.ringers_dropped(self, players: [Int], game: Game, side: Int) -> List<Int> {
  var dropped = List<Int>()
  verdicts = @verdicts(game, side)
  for i, person in game.sides[side].players.sorted() {
    if game.day < @today and not is_legal(verdicts[i]) and not players.has(person) {
      dropped.push(person)
    }
  }

  dropped
}
