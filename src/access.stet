// Who is calling, and which rows they may reach. A statement takes each table from one of these
// functions, so a handler can't write to one without the right caller.

import error
import json { Json }
import keys
import sql { Row }
import time { Date }
import server/auth
import server/http { MaybeStaff, Staff }
import server/row_ids { Id }
import server/tables
import ./eligibility { Rules }
import ./results { Sets }

// ## Callers

// In order of rank, since the library knows a role by its number.
pub type Role = captain | organizer

pub type Organizer = Staff<Text>

// The organizer or a captain.
pub type Member = MaybeStaff<Text>

data TokenOwner is Row { id: Int }

// The organizer's token is a setting. A captain's is stored as its hash, and signs them in under
// their team's id.
pub fn sign_in(request: http.SignInRequest, organizer_token: keys.Key) -> auth.SignIn<Text> {
  proof = auth.verify_key("ORGANIZER_TOKEN", request.bearer(), organizer_token) catch e {
    return auth.key_unavailable(e)
  }

  if proof is not none {
    return auth.by_proof_lookup(proof, _ => :found("organizer", Int(Role.organizer)))
  }

  auth.by_hash(request.bearer(), hash => {
    team = Teams.whole().find_by_token<TokenOwner>("token_hash", hash) else return :unknown
    :found("{team.id}", Int(Role.captain))
  })
}

fn speaks_for(member: Member, team_id: Int) -> Bool {
  member.staff is not none or member.caller.id == "{team_id}"
}

pub spec fn is_captain(member: Member, team_id: Int) -> Bool {
  member.caller.id == signed_decimal(team_id)
}

// Otherwise a captain could drop a ringer from the record, or overwrite a loss.
pub fn check_may_change(member: Member, scheduled: Match) {
  claim succeeds == (member.staff is not none or scheduled.home_sets is none)

  if scheduled.is_completed() and member.staff is none {
    fail error.forbidden("only the organizer may correct a completed match", code: "completed")
  }
}

// The right to act for one team, which only `act_for` gives.
pub type ActingFor { pub readonly team_id: Int }

// Fails with 403 unless the caller is the team's captain or the organizer.
pub fn act_for(member: Member, team_id: Int) -> ActingFor {
  claim succeeds == (member.staff is not none or is_captain(member, team_id))
  claim if succeeds { result.team_id == team_id }

  if not speaks_for(member, team_id) {
    fail error.forbidden("only that team's captain or the organizer may do this")
  }

  ActingFor { team_id }
}

// ## Tables

pub type Name = Text
  where 1 <= it.char_count() <= 100 and not it.is_blank(),
    "must have 1 to 100 characters, and not be blank"

pub type Divisions {}
pub data Division is Json, Row { id: Id<Divisions>, name: Text, tier: Int }

Divisions is tables.Unowned {
  name = "division"
  Public = Division
}

pub Divisions is row_ids.Table {
  Key = Int
  fn column() -> row_ids.Column { Divisions.whole().ids_in("id") }
}

pub fn divisions() -> sql.Rows<Division> { Divisions.readable() }

pub fn divisions_for(organizer: Organizer) -> sql.Writable<Divisions, sql.Everyone> {
  Divisions.whole().for_staff(organizer)
}

pub type Seasons {}
pub data SeasonRow is Row { id: Int, first_day: Date? }

Seasons is tables.Unowned {
  name = "season"
  Public = SeasonRow
}

pub fn seasons() -> sql.Rows<SeasonRow> { Seasons.readable() }

pub fn seasons_for(organizer: Organizer) -> sql.Writable<Seasons, sql.Everyone> {
  Seasons.whole().for_staff(organizer)
}

pub type Teams {}
pub data TeamRow is Row { id: Id<Teams>, name: Text }

Teams is tables.Unowned {
  name = "team"
  Public = TeamRow
}

pub Teams is row_ids.Table {
  Key = Int
  fn column() -> row_ids.Column { Teams.whole().ids_in("id") }
}

pub fn teams() -> sql.Rows<TeamRow> { Teams.readable() }

pub fn teams_for(organizer: Organizer) -> sql.Writable<Teams, sql.Everyone> {
  Teams.whole().for_staff(organizer)
}

// Each team's division in each season. A team has no entry for a season that it sits out.
pub type Entries {}
pub data EntryRow is Row { season_id: Int, team_id: Int, division_id: Int }

Entries is tables.Unowned {
  name = "entry"
  Public = EntryRow
}

pub fn entries_in(season_id: Int) -> sql.Rows<EntryRow> {
  Entries.readable().where("season_id = {season_id}")
}

pub fn entries_for(organizer: Organizer) -> sql.Writable<Entries, sql.Everyone> {
  Entries.whole().for_staff(organizer)
}

pub type People {}
pub data Person is Json, Row { id: Id<People>, name: Text }

People is tables.Unowned {
  name = "person"
  Public = Person
}

pub People is row_ids.Table {
  Key = Int
  fn column() -> row_ids.Column { People.whole().ids_in("id") }
}

pub fn people() -> sql.Rows<Person> { People.readable() }

pub fn people_for(organizer: Organizer) -> sql.Writable<People, sql.Everyone> {
  People.whole().for_staff(organizer)
}

pub type Employment {}
pub data EmploymentRow is Row { person_id: Int, first_day: Date, last_day: Date? }

Employment is tables.Shared { name = "employment" }

pub fn employment_for(_: Organizer) -> sql.Writable<Employment, sql.Everyone> { Employment.rows() }

// A captain's request needs these for its verdicts. package.stet lets only records.stet call this.
pub fn employment_for_judging() -> sql.Rows<Employment> { Employment.rows().read_only() }

pub type Rosters {}
pub data RosterRow is Row { person_id: Int, team_id: Int, first_day: Date, last_day: Date? }

Rosters is tables.Unowned {
  name = "roster"
  Public = RosterRow
}

pub fn rosters() -> sql.Rows<RosterRow> { Rosters.readable() }

pub fn rosters_for(organizer: Organizer) -> sql.Writable<Rosters, sql.Everyone> {
  Rosters.whole().for_staff(organizer)
}

pub type Matches {}

pub data Match is Json, Row {
  id: Int,
  day: Date,
  division_id: Int,
  home_id: Int,
  away_id: Int,
  home_sets: Sets?,
  away_sets: Sets?,
}

// `walkover_for` is the team that turned up, for as long as the score is a walkover.
pub data MatchRow is Row { scheduled: Match, season_id: Int, walkover_for: Int? }

Matches is tables.Unowned {
  name = "league_match"
  Public = MatchRow
}

pub fn Match.is_completed(self) -> Bool { @home_sets is not none }

pub fn matches() -> sql.Rows<MatchRow> { Matches.readable() }

pub fn matches_in(season_id: Int) -> sql.Rows<MatchRow> {
  matches().where("season_id = {season_id}")
}

pub fn matches_for(organizer: Organizer) -> sql.Writable<Matches, sql.Everyone> {
  Matches.whole().for_staff(organizer)
}

pub type LeagueRules {}
pub data RulesRow is Row { season_id: Int, rules: Rules }

LeagueRules is tables.Unowned {
  name = "league_rules"
  Public = RulesRow
}

pub fn rules() -> sql.Rows<RulesRow> { LeagueRules.readable() }

pub fn rules_for(organizer: Organizer) -> sql.Writable<LeagueRules, sql.Everyone> {
  LeagueRules.whole().for_staff(organizer)
}

// Fails with 403 unless the caller is one of the match's captains or the organizer.
pub fn match_to_score(member: Member, scheduled: Match) -> sql.Writable<Matches, sql.Everyone> {
  claim succeeds
    == (member.staff is not none
      or is_captain(member, scheduled.home_id)
      or is_captain(member, scheduled.away_id))

  if not speaks_for(member, scheduled.home_id) and not speaks_for(member, scheduled.away_id) {
    fail error.forbidden("only this match's captains or the organizer may score it")
  }

  Matches.whole().shared().where("id = {scheduled.id}")
}

pub type Lineups {}
Lineups is tables.Shared { name = "lineup" }

pub fn lineups() -> sql.Rows<Lineups> { Lineups.rows().read_only() }

pub fn ActingFor.lineups(self) -> sql.Writable<Lineups, sql.Everyone> {
  Lineups.rows().restrict_to("team_id = {@team_id}")
}

pub type Appearances {}
Appearances is tables.Shared { name = "appearance" }

pub fn appearances() -> sql.Rows<Appearances> { Appearances.rows().read_only() }

pub fn ActingFor.appearances(self) -> sql.Writable<Appearances, sql.Everyone> {
  Appearances.rows().restrict_to("team_id = {@team_id}")
}
