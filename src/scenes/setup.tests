// The organizer's records: divisions, teams, people, rosters and the schedule.
import server/scenarios { anonymous }
import ../main { with_server }
import ./api {
  Club, add_division, add_match, add_person, add_team, employ, history, is_conflict, move_match,
  organizer, place_team, roster_size, set_rosters, spell, team_body, try_match,
}
import ./leagues { League, new_december, new_league }

with scenarios

// ## Divisions

test "divisions are listed from the strongest, and no two share a tier" {
  with_server(() => {
    social = add_division("Socail", 2).int_at("id")
    expect add_division("Premier", 1).status() == 201
    expect add_division("Elite", 1).status() == 409
    expect add_division("Elite", 0).status() == 400 and add_division(" ", 3).status() == 400
    expect organizer().put("/divisions/{social}", `{"name":"Social","tier":2}`).status() == 200

    listed = organizer().get("/divisions")
    expect listed.text_at("items.0.name") == "Premier"
    expect listed.text_at("items.1.name") == "Social"
    expect anonymous().get("/divisions").status() == 401
  })
}

// ## Teams

test "only the organizer hands out a captain's token, and a new one ends the last" {
  with_server(() => {
    aces = add_team("Aces", add_division("Premier", 1).int_at("id"))
    expect aces.captain.get("/teams").json_at("items.0") == `{"id":1,"name":"Aces","division_id":1}`
    expect aces.captain.post("/teams/{aces.id}/token", "").status() == 403
    expect organizer().post("/teams/{aces.id}/token", "").status() == 201
    expect aces.captain.get("/teams").status() == 401
  })
}

test "a team needs a division and a name of its own" {
  with_server(() => {
    premier = add_division("Premier", 1).int_at("id")
    aces = add_team("Aces", premier)
    expect organizer().post("/teams", team_body("Aces", premier)).status() == 409
    expect organizer().post("/teams", team_body("Digs", 99)).text_at("field") == "division_id"
    expect place_team(aces, "Kings", premier).text_at("name") == "Kings"
  })
}

// ## People

test "employment is replaced as a whole, and only the organizer sees it" {
  with_server(() => {
    aces = add_team("Aces", add_division("Premier", 1).int_at("id"))
    ann = add_person("Anne")
    expect organizer().put("/people/{ann}", `{"name":"Ann"}`).status() == 200
    expect aces.captain.get("/people").text_at("items.0.name") == "Ann"

    path = "/people/{ann}/employment"
    rehired =
      `{"periods":[{"first_day":"2020-01-01","last_day":"2021-01-01"},{"first_day":"2026-05-01"}]}`
    expect employ(ann, "2020-01-01").status() == 204
    expect organizer().put(path, rehired).status() == 204
    expect organizer().get(path).body == rehired
    expect aces.captain.get(path).status() == 403
  })
}

test "a period needs real dates, in order, and a person" {
  with_server(() => {
    ann = add_person("Ann")
    expect employ(ann, "2027-01-02", "2027-01-01").status() == 400
    expect employ(ann, "2027-02-30").status() == 400 and employ(ann, "0000-01-01").status() == 400
    expect employ(ann, "0001-01-01", "9999-12-31").status() == 204
    expect organizer().get("/people/{ann}/employment").text_at("periods.0.first_day")
      == "0001-01-01"
    expect employ(99, "2027-01-01").status() == 404
  })
}

test "a person who's sent again under the same idempotency key is added once" {
  with_server(() => {
    _ = new_december()
    replies = ["first", "first", "second"].map(
      key => organizer().with_header("Idempotency-Key", key).post("/people", `{"name":"Zed"}`)
    )

    expect replies.all(reply => reply.status() == 201)
    ids = replies.map(reply => reply.int_at("id"))
    expect ids[1] == ids[0] and ids[2] != ids[0]
    expect organizer().get("/people").int_at("items.size") == 7
  })
}

// ## Rosters

test "a roster is shown as of a day, and a person is on only one at a time" {
  with_server(() => {
    premier = add_division("Premier", 1).int_at("id")
    (aces, kings, ann) = (add_team("Aces", premier), add_team("Kings", premier), add_person("Ann"))
    spells = [spell(aces, "2027-01-01", "2027-01-31"), spell(kings, "2027-02-01")]
    expect set_rosters(ann, spells).status() == 204
    expect roster_size(aces, "?on=2027-01-31") == 1 and roster_size(kings, "?on=2027-01-31") == 0
    expect roster_size(aces, "?on=2027-02-01") == 0 and roster_size(kings, "?on=2027-02-01") == 1
    expect roster_size(aces, "") == 0 and roster_size(kings, "") == 1

    overlapping = [spell(aces, "2027-01-01", "2027-02-01"), spell(kings, "2027-02-01")]
    expect is_conflict(set_rosters(ann, overlapping), "spells_overlap")
    expect set_rosters(ann, [spell(Club { ..copy aces, id: 99 }, "2027-01-01")]).status() == 400
    expect aces.captain.get("/people/{ann}/rosters").body == history(spells)

    expect set_rosters(ann, []).status() == 204 and roster_size(kings, "") == 0
  })
}

// ## The schedule

test "a match is between two teams of one division, and is entered once" {
  with_server(() => {
    League { aces, kings, digs, social, .. } = new_league()
    _ = add_match("2027-03-02", aces, kings)
    expect try_match("2027-03-02", kings, aces).status() == 409
    expect try_match("2027-03-03", aces, digs).status() == 409
    expect try_match("2027-03-03", aces, aces).status() == 400
    expect place_team(aces, "Aces", social).status() == 409
  })
}

test "matches are listed by day, and can be moved or removed" {
  with_server(() => {
    League { aces, kings, digs, nets, .. } = new_league()
    (first, second) = (add_match("2027-03-02", aces, kings), add_match("2027-03-03", digs, nets))
    expect move_match(first, "2027-03-04").status() == 200
    expect aces.captain.get("/matches").int_at("items.0.id") == second
    expect aces.captain.get("/matches?team_id={kings.id}").int_at("items.0.id") == first
    expect aces.captain.get("/matches?from=2027-03-04").int_at("items.size") == 1
    expect organizer().delete("/matches/{first}").status() == 204
    expect organizer().delete("/matches/{first}").status() == 404
  })
}

test "a page of matches can end within a day, and none is lost or repeated" {
  with_server(() => {
    League { premier, aces, kings, .. } = new_league()
    rivals = [kings, add_team("Queens", premier), add_team("Jacks", premier)]
    var ids = List<Int>()
    for n in 0..102 {
      ids.push(add_match("{2030 + n / 3}-01-01", aces, rivals[n % 3]))
    }

    first = aces.captain.get("/matches")
    second = aces.captain.get("/matches?after={first.text_at("next")}")
    listed = [first, second].flat_map(page => {
      List.filled_by(page.int_at("items.size"), i => page.int_at("items.{i}.id"))
    })

    expect listed == ids
  })
}
