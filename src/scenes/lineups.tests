// Who may send a lineup, and what a captain may not put in one or leave out.
import tasks
import server/scenarios { move_clock }
import ../main { with_server }
import ./api {
  add_match, add_person, add_player, code_of, employ, endings, home_verdicts, is_conflict,
  keeps_on_record, organizer, race, set_lineup, set_score, transfer_to, verdicts,
}
import ./leagues {
  December, League, line_up, line_up_alone, new_december, new_league, to_end_of_day, to_next_day,
}

with scenarios

test "a captain names only their own team's lineup" {
  with_server(() => {
    League { aces, kings, digs, .. } = new_league()
    (ann, id) = (add_player("Ann", aces), add_match("2027-03-02", aces, kings))
    expect set_lineup(kings.captain, id, aces, [ann]).status() == 403
    expect set_lineup(digs.captain, id, digs, [ann]).status() == 404
    expect set_lineup(organizer(), id, aces, [ann]).status() == 200
    expect set_lineup(aces.captain, id, aces, [ann, ann]).status() == 400
    expect code_of(set_lineup(aces.captain, id, aces, [99])) == "unknown_person"
    expect home_verdicts(id, by: aces.captain) == ["own"]
    expect verdicts(set_lineup(aces.captain, id, aces, []), "home") == []
  })
}

// ## The opponent's players

test "a captain can't keep the opponent from naming its own player" {
  with_server(() => {
    December { league, lobs, lou, ned, .. } = new_december()
    id = line_up_alone("2026-11-03", lobs, league.nets, lobs, [lou])
    saved = lobs.captain.get("/matches/{id}").body

    refused = set_lineup(lobs.captain, id, lobs, [lou, ned])
    expect is_conflict(refused, "opponents_player")
    expect refused.contains("person {ned} ")
    expect lobs.captain.get("/matches/{id}").body == saved

    expect set_lineup(league.nets.captain, id, league.nets, [ned]).status() == 200
    expect is_conflict(set_lineup(lobs.captain, id, lobs, [lou, ned]), "opponents_player")
  })
}

test "the opponent's player is refused even when they'd be shown another fault" {
  with_server(() => {
    December { league, lobs, dee, ned, .. } = new_december()
    expect employ(ned, "2026-01-01", "2026-11-02").status() == 204
    expect transfer_to(league.nets, dee, "2026-11-03").status() == 204
    id = add_match("2026-11-03", league.nets, lobs)
    for person in [ned, dee] {
      expect is_conflict(set_lineup(lobs.captain, id, lobs, [person]), "opponents_player")
    }

    expect verdicts(set_lineup(organizer(), id, lobs, [dee, ned]), "away")
      == ["transfer_wait", "not_employed"]
  })
}

test "the organizer may record a lineup with the opponent's player" {
  with_server(() => {
    December { league, lobs, lou, ned, .. } = new_december()
    named = set_lineup(organizer(), add_match("2026-11-03", lobs, league.nets), lobs, [lou, ned])
    expect named.status() == 200 and verdicts(named, "home") == ["from_opponent", "own"]
  })
}

test "a captain may borrow someone who left the opponent before match day" {
  with_server(() => {
    December { league, lobs, lou, ned, .. } = new_december()
    expect transfer_to(league.digs, ned, "2026-10-21").status() == 204
    named = set_lineup(lobs.captain, add_match("2026-11-03", lobs, league.nets), lobs, [lou, ned])
    expect named.status() == 200 and verdicts(named, "home") == ["borrowed", "own"]
  })
}

test "a saved lineup stays when one of its players joins the opponent" {
  with_server(() => {
    December { league, lobs, dee, .. } = new_december()
    id = line_up("2026-12-29", lobs, [dee], league.nets, [])
    expect transfer_to(league.nets, dee, "2026-12-15").status() == 204
    expect home_verdicts(id, by: lobs.captain) == ["from_opponent"]
    expect is_conflict(set_lineup(league.nets.captain, id, league.nets, [dee]), "in_both_lineups")
    expect is_conflict(set_lineup(lobs.captain, id, lobs, [dee]), "opponents_player")
  })
}

// ## Ringers on the record

test "once match day is over, only the organizer takes a ringer out of a lineup" {
  with_server(() => {
    December { league, al, dee, ned, lou, .. } = new_december()
    League { digs, nets, .. } = league
    id = line_up("2026-12-08", digs, [dee, al], nets, [ned])
    saved = digs.captain.get("/matches/{id}").body
    expect keeps_on_record(set_lineup(digs.captain, id, digs, [dee]), al)
    expect keeps_on_record(set_lineup(digs.captain, id, digs, []), al)
    expect is_conflict(set_lineup(digs.captain, id, digs, [dee, ned]), "opponents_player")
    expect digs.captain.get("/matches/{id}").body == saved

    expect set_lineup(digs.captain, id, digs, [al, lou]).status() == 200
    expect set_score(digs.captain, id, 2, 0).status() == 200 and endings(id) == ("forfeited", "won")
    expect set_lineup(organizer(), id, digs, [lou]).status() == 200
    expect endings(id) == ("won", "lost")
  })
}

test "a captain may drop a ringer until midnight in UTC" {
  is_late = each(false, true)
  with_server(() => {
    December { league, al, dee, ned, .. } = new_december()
    id = line_up("2026-12-15", league.digs, [dee, al], league.nets, [ned])
    move_clock(if is_late { to_next_day } else { to_end_of_day })
    named = set_lineup(league.digs.captain, id, league.digs, [dee])
    expect if is_late { keeps_on_record(named, al) } else { verdicts(named, "home") == ["own"] }
  })
}

test "after match day, a captain can't trim a lineup that borrowed too many" {
  with_server(() => {
    December { league, al, kim, dee, ned, lou, .. } = new_december()
    id = line_up("2026-12-08", league.aces, [al, dee, lou, ned], league.kings, [kim])
    expect home_verdicts(id).count(verdict => verdict == "too_many_borrowed") == 3
    expect keeps_on_record(set_lineup(league.aces.captain, id, league.aces, [al, dee, lou]), ned)
  })
}

test "who must stay in a lineup goes by the records so far, and by the lineup that's saved" {
  with_server(() => {
    December { league, al, dee, ned, lou, .. } = new_december()
    League { digs, nets, .. } = league
    id = line_up("2026-12-08", nets, [ned], digs, [dee, lou])
    expect employ(lou, "2026-01-01", "2026-12-07").status() == 204
    expect keeps_on_record(set_lineup(digs.captain, id, digs, [dee]), lou)
    expect employ(lou, "2026-01-01", "2026-12-08").status() == 204
    expect set_lineup(digs.captain, id, digs, [dee]).status() == 200

    expect set_lineup(digs.captain, id, digs, [dee, al]).status() == 200
    expect keeps_on_record(set_lineup(digs.captain, id, digs, [dee]), al)
  })
}

test "a ringer who's left out is the last reason to refuse a lineup, and binds just their own team" {
  with_server(() => {
    December { league, al, ned, lou, .. } = new_december()
    League { digs, nets, .. } = league
    id = line_up("2026-12-08", nets, [lou], digs, [al])
    expect code_of(set_lineup(digs.captain, id, digs, [99])) == "unknown_person"
    expect is_conflict(set_lineup(digs.captain, id, digs, [lou]), "in_both_lineups")
    expect set_lineup(nets.captain, id, nets, [ned]).status() == 200
    expect keeps_on_record(set_lineup(digs.captain, id, digs, [lou]), al)
    expect set_lineup(organizer(), id, digs, [lou]).status() == 200
  })
}

// ## Races

test "when both captains borrow one person at once, only one gets them" {
  with_server(() => {
    League { aces, kings, digs, .. } = new_league()
    (bo, id) = (add_player("Bo", digs), add_match("2027-03-02", aces, kings))
    teams = [aces, kings]
    statuses = tasks.map_index(2, i => set_lineup(teams[i].captain, id, teams[i], [bo]).status())
    expect statuses.sorted() == [200, 409]
  })
}

test "a captain who races a transfer to the opponent can't name that player" {
  set_time_limit(120s)
  with_server(() => {
    League { aces, kings, digs, .. } = new_league()
    (bo, id) = (add_player("Bo", digs), add_match("2027-03-01", aces, kings))
    (moved, named) = race(
      () => transfer_to(kings, bo, "2027-02-01"),
      () => set_lineup(aces.captain, id, aces, [bo]),
    )

    if moved.status() == 204 {
      expect is_conflict(named, "opponents_player")
    } else {
      expect is_conflict(moved, "earlier_appearance")
      expect verdicts(named, "home") == ["borrowed"]
    }
  })
}

test "a captain who races the score can't drop a ringer from a completed match" {
  set_time_limit(120s)
  with_server(() => {
    League { aces, kings, .. } = new_league()
    (ann, cy, ringer) = (add_player("Ann", aces), add_player("Cy", kings), add_person("Ringer"))
    id = line_up("2027-03-01", aces, [ann, ringer], kings, [cy])
    (named, scored) = race(
      () => set_lineup(aces.captain, id, aces, [ann]),
      () => set_score(kings.captain, id, 2, 1),
    )

    if named.status() == 200 {
      expect not named.contains("outcome") and endings(id) == ("won", "lost")
    } else {
      expect code_of(named) == "completed" and endings(id) == ("forfeited", "won")
    }

    expect organizer().get("/matches/{id}").body == scored.body
  })
}

test "of two late lineups at once, the one that names a ringer stands" {
  set_time_limit(120s)
  with_server(() => {
    League { aces, kings, .. } = new_league()
    (ann, ringer) = (add_player("Ann", aces), add_person("Ringer"))
    id = line_up("2027-02-28", aces, [ann], kings, [])
    (added, dropped) = race(
      () => set_lineup(aces.captain, id, aces, [ann, ringer]),
      () => set_lineup(aces.captain, id, aces, [ann]),
    )

    expect dropped.status() == 200 or keeps_on_record(dropped, ringer)
    expect added.status() == 200 and home_verdicts(id) == ["own", "not_employed"]
  })
}
