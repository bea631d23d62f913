// The organizer records the company's people, and when each was employed.
import error
import json { Json }
import sql { Row }
import server/db { Page, Tx }
import server/http { Created, SignedIn }
import server/owned
import server/row
import server/verbs { Verbs }
import ./access { EmploymentRow, Name, Organizer, Person }
import ./dates { CalendarDay }

pub fn add_routes(edit router: http.Router<Text>) {
  router.read("GET /people", list_people)
  router.change("POST /people", add_person)
  router.change("PUT /people/:id", rename_person)
  router.query("GET /people/:id/employment", show_employment)
  router.change("PUT /people/:id/employment", set_employment)
}

fn list_people(_: SignedIn<Text>, paging: owned.Wanted<100>) -> Page<Person> {
  db.page<Person>(access.people(), "id", paging.page())
}

data PersonFields is Json { name: Name }

fn add_person(organizer: Organizer, edit tx: Tx, new: PersonFields) -> Created<Person> {
  Created(
    row.required(
      tx.execute_one<Person>(
        "insert into {access.people_for(organizer)} (name) values ({new.name}) returning *"
      )
    )
  )
}

fn rename_person(organizer: Organizer, edit tx: Tx, id: Int, new: PersonFields) -> Person {
  error.found(
    tx.execute_one<Person>(
      "update {access.people_for(organizer)} set name = {new.name} where id = {id} returning *"
    )
  )
}

// Fails with 404 if there's no such person.
pub fn check_exists(edit tx: Tx, id: Int) { _ = error.found(tx.find<Person>(access.people(), id)) }

data PeriodFields is Json, Row { first_day: CalendarDay, last_day: CalendarDay? }
  where dates.in_order(first_day, last_day), "can't end before it begins"

data EmploymentHistory is Json { periods: List<PeriodFields> }

fn show_employment(organizer: Organizer, edit tx: Tx, id: Int) -> EmploymentHistory {
  check_exists(edit tx, id)
  EmploymentHistory {
    periods: tx.all<PeriodFields>("""
      select first_day, last_day from {access.employment_for(organizer)}
      where person_id = {id} order by first_day, last_day
      """),
  }
}

// This replaces the person's whole history, so a hire, a departure and a correction are all alike.
fn set_employment(organizer: Organizer, edit tx: Tx, id: Int, new: EmploymentHistory) {
  check_exists(edit tx, id)
  employment = access.employment_for(organizer)
  tx.execute("delete from {employment} where person_id = {id}")
  rows = new.periods.map(period => EmploymentRow {
    person_id: id,
    first_day: period.first_day,
    last_day: period.last_day,
  })

  _ = tx.insert_all(employment, rows)
}
