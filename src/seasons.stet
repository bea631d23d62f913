// The organizer starts each season, and it runs until the day before the next begins. A season is
// only ever added after the latest, so their ids are in the order of their days.
import error
import json { Json }
import sql { Row }
import time { Date }
import server/db { Page, Tx }
import server/http { Created, SignedIn }
import server/owned
import server/row
import server/verbs { Verbs }
import ./access { EntryRow, Organizer, RulesRow, SeasonRow }
import ./dates { CalendarDay }
import ./league_rules
import ./records

pub fn add_routes(edit router: http.Router<Text>) {
  router.read("GET /seasons", list_seasons)
  router.change("POST /seasons", start_season)
  router.change("DELETE /seasons/:id", remove_season)
}

// The id of the season that `day` is in.
pub fn id_on(edit tx: Tx, day: Date) -> Int {
  row.required(tx.one<Int>("""
    select id from {access.seasons()} where first_day is null or first_day <= {day}
    order by id desc limit 1
    """))
}

// The ids of the seasons that have any of the seven days from `monday`, oldest first.
pub fn ids_in_week(edit tx: Tx, monday: Date) -> List<Int> {
  beginning = tx.all<Int>("""
    select id from {access.seasons()} where first_day > {monday} and first_day <= {monday}::date + 6
    order by id
    """)

  [id_on(edit tx, monday)] + beginning
}

// Fails with 404 if there's no such season.
pub fn check_exists(edit tx: Tx, id: Int) {
  _ = error.found(tx.find<SeasonRow>(access.seasons(), id))
}

data Season is Json { id: Int, first_day: Date?, last_day: Date? }
data Span is Row { id: Int, first_day: Date?, next_begins: CalendarDay? }

// The last day is worked out here, since it may be in the year 0, which Postgres doesn't have.
fn Span.season(self) -> Season {
  last_day = @next_begins.map(day => Date.from_day_number(day.day_number() - 1))
  Season { id: @id, first_day: @first_day, last_day }
}

fn list_seasons(_: SignedIn<Text>, paging: owned.Wanted<100>) -> Page<Season> {
  spans: sql.Rows<Span> = "select id, first_day, lead(first_day) over (order by id) as next_begins from {access.seasons()}"
  page = db.page<Span>(spans, "id", paging.page())
  Page { items: page.items.map(span => span.season()), next: page.next }
}

fn latest(edit tx: Tx) -> SeasonRow {
  row.required(tx.one<SeasonRow>("select * from {access.seasons()} order by id desc limit 1"))
}

data NewSeason is Json { first_day: CalendarDay }

// It starts with a copy of the latest season's numbers and teams' divisions.
fn start_season(organizer: Organizer, edit tx: Tx, new: NewSeason) -> Created<Season> {
  previous = latest(edit tx)
  if previous.first_day is some(began) and new.first_day <= began {
    fail error.conflict("a season must begin after the latest one began", code: "out_of_order")
  }

  // Otherwise a match would change seasons.
  if records.has_any(edit tx, access.matches().where("day >= {new.first_day}")) {
    fail error.conflict("there's a match on or after that day", code: "has_matches")
  }

  id = row.required(
    tx.execute_one<Int>(
      "insert into {access.seasons_for(organizer)} (first_day) values ({new.first_day}) returning id"
    )
  )

  rules = league_rules.load(edit tx, previous.id)
  tx.insert(access.rules_for(organizer), RulesRow { season_id: id, rules })
  entries = tx.all<EntryRow>("select * from {access.entries_in(previous.id)}")
  _ = tx.insert_all(
    access.entries_for(organizer),
    entries.map(entry => EntryRow { ..entry, season_id: id }),
  )

  Created(Season { id, first_day: new.first_day, last_day: none })
}

fn remove_season(organizer: Organizer, edit tx: Tx, id: Int) {
  season = error.found(tx.find<SeasonRow>(access.seasons(), id))
  if season.first_day is none or latest(edit tx).id != id {
    fail error.conflict(
      "only the latest season can be removed, and never the first",
      code: "out_of_order",
    )
  }

  if records.has_any(edit tx, access.matches_in(id)) {
    fail error.conflict("that season has matches", code: "has_matches")
  }

  tx.must_change("delete from {access.seasons_for(organizer)} where id = {id}")
}
