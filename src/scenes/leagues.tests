// The leagues that the tests begin with, and matches to put in them.
import server/scenarios { TestClient, move_clock }
import ./api {
  Club, add_division, add_match, add_player, add_team, set_lineup, set_score, standings_of,
  start_season,
}

// ## The clock

// Each test begins on Monday 1 March 2027, just after 09:00 UTC. Moving the clock by this takes it
// just past midnight.
pub const to_next_day = 15h

// Setting a league up takes some seconds, so a test that stops short of midnight leaves this long.
pub const last_minutes = 2m

pub const to_end_of_day = to_next_day - last_minutes

// ## March

// The Aces and the Kings are in the premier division, and the others in the social one below it.
pub data League { premier: Int, social: Int, aces: Club, kings: Club, digs: Club, nets: Club }

pub fn new_league() -> League {
  premier = add_division("Premier", 1).int_at("id")
  social = add_division("Social", 2).int_at("id")
  League {
    premier,
    social,
    aces: add_team("Aces", premier),
    kings: add_team("Kings", premier),
    digs: add_team("Digs", social),
    nets: add_team("Nets", social),
  }
}

// Schedules a match, and has both captains submit their lineups, unless `by` submits them.
pub fn line_up(
  day: Str,
  home: Club,
  home_players: [Int],
  away: Club,
  away_players: [Int],
  by: TestClient? = none,
) -> Int {
  id = add_match(day, home, away)
  expect set_lineup(by else home.captain, id, home, home_players).status() == 200
  expect set_lineup(by else away.captain, id, away, away_players).status() == 200
  id
}

// Schedules a match for which only `team`, which is one of the two, submits a lineup.
pub fn line_up_alone(day: Str, home: Club, away: Club, team: Club, players: [Int]) -> Int {
  id = add_match(day, home, away)
  expect set_lineup(team.captain, id, team, players).status() == 200
  id
}

// The home team wins 2-1 on the court.
pub fn play(day: Str, home: Club, home_players: [Int], away: Club, away_players: [Int]) -> Int {
  id = line_up(day, home, home_players, away, away_players)
  expect set_score(home.captain, id, 2, 1).status() == 200
  id
}

// ## December

// A league on 15 December 2026, where each team has one player. The Lobs are in the social
// division.
pub data December { league: League, lobs: Club, al: Int, kim: Int, dee: Int, ned: Int, lou: Int }

pub fn new_december() -> December {
  move_clock(-(24h * 76))  // from 1 March
  league = new_league()
  (lobs, since) = (add_team("Lobs", league.social), "2026-01-01")
  December {
    al: add_player("Al", league.aces, since),
    kim: add_player("Kim", league.kings, since),
    dee: add_player("Dee", league.digs, since),
    ned: add_player("Ned", league.nets, since),
    lou: add_player("Lou", lobs, since),
    league,
    lobs,
  }
}

pub fn December.line_up_digs(self, day: Str) -> Int {
  line_up(day, @league.digs, [@dee], @league.nets, [@ned])
}

pub fn December.win_for_digs(self, day: Str) -> Int {
  id = @line_up_digs(day)
  expect set_score(@league.digs.captain, id, 2, 0).status() == 200
  id
}

// The Aces name Al and the guest, at home to the Kings, who name Kim.
pub fn December.line_up_aces(self, day: Str, guest: Int) -> Int {
  line_up(day, @league.aces, [@al, guest], @league.kings, [@kim])
}

// The guest plays up in a 2-0 win for the Aces on each of the days.
pub fn December.play_up(self, guest: Int, days: [Str]) -> List<Int> {
  days.map(day => {
    id = @line_up_aces(day, guest)
    expect set_score(@league.aces.captain, id, 2, 0).status() == 200
    id
  })
}

// Dee has played up twice, and is named for a third match, which has no score. Returns that match.
pub fn December.play_dee_up(self) -> Int {
  _ = @play_up(@dee, ["2026-10-06", "2026-10-13"])
  @line_up_aces("2026-10-20", @dee)
}

// ## Two seasons

// In October, Dee played up three times for the Aces, and so the Digs forfeited.
pub data Autumn { december: December, played_up: List<Int>, forfeited: Int }

pub fn new_autumn() -> Autumn {
  december = new_december()
  played_up = december.play_up(december.dee, ["2026-10-06", "2026-10-13", "2026-10-20"])
  forfeited = december.win_for_digs("2026-10-27")
  Autumn { december, played_up, forfeited }
}

// Starts the second season on Wednesday 2 December, and returns its id.
pub fn start_winter() -> Int { start_season("2026-12-02").int_at("id") }

pub fn expect_autumn_standings(league: League, season: Int?) {
  expect standings_of(league.premier, season) == ["1 Aces 3 3 0 0 6", "2 Kings 3 0 3 0 3"]
  expect standings_of(league.social, season)
    == ["1 Nets 1 1 0 0 2", "2 Lobs 0 0 0 0 0", "3 Digs 1 0 0 1 0"]
}
