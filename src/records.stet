// Reads what the rules need from the database: people's careers, and matches with their lineups.
import sql { Row }
import time { Date }
import server/db { Tx }
import ./access { EmploymentRow, Match, MatchRow, RosterRow }
import ./career { Appearance, Career, RosterTeam, Spell }
import ./dates

// A match, and the ids of who plays for each side. A lineup is none until it's been submitted.
pub data Sheet is Row {
  scheduled: Match,
  season_id: Int,
  walkover_for: Int?,
  tier: Int,
  home_players: List<Int>?,
  away_players: List<Int>?,
}

pub fn Sheet.players(self) -> List<Int> { (@home_players else []) + (@away_players else []) }

// The players of `team_id`, which is one of the match's two teams.
pub fn Sheet.named_by(self, team_id: Int) -> [Int] {
  claim if team_id == @scheduled.home_id { result == (@home_players else []) }
  claim if team_id == @scheduled.away_id and team_id != @scheduled.home_id {
    result == (@away_players else [])
  }

  @players_at(home: team_id == @scheduled.home_id)
}

// The players of that team's opponent.
pub fn Sheet.named_against(self, team_id: Int) -> [Int] {
  claim if team_id == @scheduled.home_id { result == (@away_players else []) }
  claim if team_id == @scheduled.away_id and team_id != @scheduled.home_id {
    result == (@home_players else [])
  }

  @players_at(home: team_id != @scheduled.home_id)
}

fn Sheet.players_at(self, home: Bool) -> [Int] {
  if home { @home_players else [] } else { @away_players else [] }
}

pub fn sheets(edit tx: Tx, matches: sql.Rows<MatchRow>) -> List<Sheet> {
  tx.all<Sheet>("""
    select m.*, division.tier,
      (select array(
          select person_id from {access.appearances()}
          where match_id = m.id and team_id = m.home_id order by person_id)
        from {access.lineups()} where match_id = m.id and team_id = m.home_id) as home_players,
      (select array(
          select person_id from {access.appearances()}
          where match_id = m.id and team_id = m.away_id order by person_id)
        from {access.lineups()} where match_id = m.id and team_id = m.away_id) as away_players
    from (select * from {matches}) m join {access.divisions()} on division.id = m.division_id
    order by m.day, m.id
    """)
}

pub fn has_any(edit tx: Tx, matches: sql.Rows<MatchRow>) -> Bool {
  tx.one<Int>("select id from {matches} limit 1") is not none
}

pub fn sheet(edit tx: Tx, match_id: Int) -> Sheet? {
  sheets(edit tx, access.matches().where("id = {match_id}")).first()
}

// Those of the matches whose lineups are past appearances, scored or not. A match that has a score
// was played, even if this server's clock hasn't reached its day.
pub fn past(matches: sql.Rows<MatchRow>) -> sql.Rows<MatchRow> {
  matches.where("day <= {dates.today()} or home_sets is not null")
}

// Those of the matches in which any of the people has a past appearance.
pub fn past_sheets(edit tx: Tx, matches: sql.Rows<MatchRow>, person_ids: [Int]) -> List<Sheet> {
  sheets(edit tx, past(matches).where("""
    id in (
      select appearance.match_id from {access.appearances()}
      where appearance.person_id = any({person_ids}))
    """))
}

data RosterRowWithTier is Row { roster: RosterRow, tier: Int? }
data Played is Row { person_id: Int, day: Date, tier: Int }

// Every roster spell that any of the people has had, in any order, with its team's tier in the
// season. Each follows its person's id.
pub fn spells(edit tx: Tx, season_id: Int, person_ids: [Int]) -> List<(Int, Spell)> {
  rows = tx.all<RosterRowWithTier>("""
    select roster.*, division.tier from {access.rosters()}
    left join {access.entries_in(season_id)} on entry.team_id = roster.team_id
    left join {access.divisions()} on division.id = entry.division_id
    where roster.person_id = any({person_ids})
    """)

  rows.map(row => {
    RosterRow { person_id, team_id, first_day, last_day } = row.roster
    team = RosterTeam { id: team_id, tier: row.tier }
    (person_id, Spell { team, period: dates.period(first_day, last_day) })
  })
}

// Which lineups count as appearances. Verdicts only ever go by completed matches.
pub type Counting = completed_matches | every_lineup

// By each person's id.
pub type Careers = Map<Int, Frozen<Career>>

// Returns a career in the season for each of the ids, which may repeat.
pub fn careers(
  edit tx: Tx,
  season_id: Int,
  person_ids: [Int],
  counting: Counting = :completed_matches,
) -> Careers {
  var found = Map.of(person_ids, id => (id, Career {}))
  ids = found.keys()

  for row in tx.all<EmploymentRow>(
    "select * from {access.employment_for_judging()} where person_id = any({ids})"
  ) {
    edit person = found.get(row.person_id) else panic("only these people were asked for")
    person.employment.push(dates.period(row.first_day, row.last_day))
  }

  for (person_id, spell) in spells(edit tx, season_id, ids) {
    edit person = found.get(person_id) else panic("only these people were asked for")
    person.spells.push(spell)
  }

  for row in tx.all<Played>("""
    select appearance.person_id, league_match.day, division.tier from {access.appearances()}
    join {access.matches_in(season_id)} on league_match.id = appearance.match_id
    join {access.divisions()} on division.id = league_match.division_id
    where appearance.person_id = any({ids})
      and (league_match.home_sets is not null or {counting is :every_lineup})
    """) {
    edit person = found.get(row.person_id) else panic("only these people were asked for")
    person.appearances.push(Appearance { day: row.day.day_number(), tier: row.tier })
  }

  var frozen = Map<Int, Frozen<Career>>()
  for id, person in take found { frozen[id] = Frozen.of(person) }
  frozen
}
