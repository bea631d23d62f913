// The tables, and whether the database can be reached.
import tasks
import server/db
import server/db_rules
import server/idempotency_sql

// A database that's cut off may be silent, and the health check has to say so within five seconds.
pub fn is_answering() -> Bool {
  _ = tasks.limit_waits(2s, () => db.one<Int>("select 1")) catch _ { return false }
  true
}

pub type Migrations {}

// At startup the server runs any of these that it hasn't run before. To change a table, add a step
// at the end, and never edit one that has run.
pub Migrations is db.Schema {
  steps = [
    db.app_id("370200a6040440b3"),
    idempotency_sql.create_table,
    db.step(
      "create_division",
      """
        create table division (
          id bigserial primary key,
          name text not null unique,
          tier bigint not null unique check (tier >= 1))
        """,
    ),
    db.step(
      "create_team",
      """
        create table team (
          id bigserial primary key,
          name text not null unique,
          division_id bigint not null references division,
          token_hash bytea unique,
          unique (division_id, id))
        """,
    ),
    db.step(
      "create_person",
      """
        create table person (id bigserial primary key, name text not null);
        create table employment (
          person_id bigint not null references person,
          first_day date not null,
          last_day date check (last_day >= first_day));
        create index employment_by_person on employment (person_id)
        """,
    ),
    // The person's id is made a range so that the constraint needs no extension.
    db.step(
      "create_roster",
      """
        create table roster (
          person_id bigint not null references person,
          team_id bigint not null references team,
          first_day date not null,
          last_day date check (last_day >= first_day),
          primary key (person_id, first_day),
          constraint one_roster_a_day exclude using gist (
            int8range(person_id, person_id, '[]') with &&,
            daterange(first_day, last_day, '[]') with &&));
        create index roster_by_team on roster (team_id)
        """,
    ),
    db.step(
      "create_match",
      """
        create table league_match (
          id bigserial primary key,
          day date not null,
          division_id bigint not null,
          home_id bigint not null,
          away_id bigint not null check (away_id <> home_id),
          foreign key (division_id, home_id) references team (division_id, id),
          foreign key (division_id, away_id) references team (division_id, id));
        create unique index teams_meet_once_a_day
          on league_match (day, least(home_id, away_id), greatest(home_id, away_id));
        create index match_by_day on league_match (day, id);
        create index match_by_division on league_match (division_id)
        """,
    ),
    db.step(
      "create_rules",
      """
        create table league_rules (
          is_only_row boolean primary key default true check (is_only_row),
          transfer_wait_days bigint not null check (transfer_wait_days between 0 and 366),
          max_borrowed bigint not null check (max_borrowed >= 0),
          play_ups_to_tie bigint not null check (play_ups_to_tie >= 1));
        insert into league_rules (transfer_wait_days, max_borrowed, play_ups_to_tie) values (7, 2, 3)
        """,
    ),
    db.step(
      "create_lineup",
      """
        create table lineup (
          match_id bigint not null references league_match on delete cascade,
          team_id bigint not null references team,
          primary key (match_id, team_id));
        create table appearance (
          match_id bigint not null,
          team_id bigint not null,
          person_id bigint not null references person,
          primary key (match_id, person_id),
          foreign key (match_id, team_id) references lineup on delete cascade);
        create index appearance_by_person on appearance (person_id)
        """,
    ),
    db.step(
      "add_score",
      """
        alter table league_match
          add home_sets bigint check (home_sets between 0 and 3),
          add away_sets bigint check (away_sets between 0 and 3),
          add constraint score_is_whole check ((home_sets is null) = (away_sets is null)),
          add constraint no_draws check (home_sets <> away_sets)
        """,
    ),
    db_rules.always(
      "score_needs_both_lineups",
      "league_match",
      """
        home_sets is null or 2 = (
          select count(*) from lineup
          where match_id = league_match.id and team_id in (league_match.home_id, league_match.away_id))
        """,
    ),
    // A season's last day follows from the next one's first, so there can be no gap or overlap. An
    // older build would mix the seasons up, so it mustn't start.
    db.step(
      "create_season",
      """
        create table season (
          id bigserial primary key,
          first_day date unique,
          constraint only_the_first_is_open check ((id = 1) = (first_day is null)));
        insert into season default values;
        alter table league_match add season_id bigint not null default 1 references season;
        alter table league_match alter season_id drop default;
        create index match_by_season on league_match (season_id, division_id)
        """,
    ).block_rollback(),
    db.step(
      "rules_by_season",
      """
        alter table league_rules
          drop is_only_row,
          add season_id bigint not null default 1 references season on delete cascade;
        alter table league_rules alter season_id drop default, add primary key (season_id)
        """,
    ),
    // A team sits out a season in which it has no entry. The matches' keys to the team's old column
    // go with it, and the new ones take their place.
    db.step(
      "create_entry",
      """
        create table entry (
          season_id bigint not null references season on delete cascade,
          team_id bigint not null references team,
          division_id bigint not null references division,
          primary key (season_id, team_id),
          unique (season_id, division_id, team_id));
        insert into entry select season.id, team.id, team.division_id from season, team;
        alter table team drop division_id cascade;
        alter table league_match
          add foreign key (season_id, division_id, home_id)
            references entry (season_id, division_id, team_id),
          add foreign key (season_id, division_id, away_id)
            references entry (season_id, division_id, team_id)
        """,
    ),
    // Postgres would otherwise guess that few of the old matches are in the first season, and take
    // four times as long to read a career.
    db.step(
      "analyze_seasons",
      "do $$ begin if exists (select from league_match) then analyze league_match; end if; end $$",
    ),
    // An older build can't judge a match that has a score and just one lineup, so it mustn't start.
    db.step(
      "add_walkover",
      """
        alter table league_match
          add walkover_for bigint,
          add constraint walkover_is_three_nil check (
            walkover_for is null or (home_sets is not null
              and (walkover_for, home_sets, away_sets) in ((home_id, 3, 0), (away_id, 0, 3))))
        """,
    ).block_rollback(),
    // A score still needs both lineups, except that a walkover needs just that of its own team.
    db_rules.drop("score_needs_both_lineups"),
    db_rules.always(
      "score_needs_lineups",
      "league_match",
      """
        home_sets is null or (case when walkover_for is null then 2 else 1 end) = (
          select count(*) from lineup
          where match_id = league_match.id and team_id in (
            coalesce(league_match.walkover_for, league_match.home_id),
            coalesce(league_match.walkover_for, league_match.away_id)))
        """,
    ),
  ]
}
