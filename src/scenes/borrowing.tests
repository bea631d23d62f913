// The list of whom a captain may borrow.
import server/scenarios { move_clock }
import ../main { with_server }
import ./api {
  add_match, add_player, add_team, advised_matches, borrowable, employ, home_verdicts, in_season,
  names_for, organizer, rules_body, set_lineup, set_rosters, set_score, spell, start_season,
  transfer_to,
}
import ./leagues { December, League, line_up, new_december, new_league, play }

with scenarios

test "a captain is told whom they may borrow on each of next week's match days" {
  with_server(() => {
    League { aces, kings, digs, nets, .. } = new_league()
    (_, _) = (add_player("Ann", aces), add_player("Cy", kings))
    (bo, di, ed) = (add_player("Bo", digs), add_player("Di", nets), add_player("Ed", nets))
    _ = employ(bo, "2020-01-01", "2027-03-08")
    _ = transfer_to(digs, di, "2027-03-02")
    for day in ["2027-03-07", "2027-03-08", "2027-03-15"] { _ = add_match(day, aces, kings) }
    _ = set_lineup(kings.captain, add_match("2027-03-14", kings, aces), kings, [ed])

    advice = borrowable(aces)
    expect advice.text_at("week_of") == "2027-03-08" and advice.int_at("matches.size") == 2
    expect names_for(advice, 0) == ["Bo", "Ed"] and names_for(advice, 1) == ["Di"]
    expect names_for(borrowable(aces, "?week_of=2027-03-21"), 0) == ["Di", "Ed"]
    for day in ["0001-01-01", "9999-12-31"] {
      expect borrowable(aces, "?week_of={day}").int_at("matches.size") == 0
    }

    expect kings.captain.get("/teams/{aces.id}/borrowable").status() == 403
  })
}

test "someone who's on a roster for just one day of the week can be borrowed on that day" {
  with_server(() => {
    League { aces, kings, digs, .. } = new_league()
    for name, day in Map.of_pairs([("Mo", "08"), ("Wendy", "10"), ("Sunny", "14")]) {
      date = "2027-03-{day}"
      expect set_rosters(add_player(name, digs), [spell(digs, date, date)]).status() == 204
      _ = add_match(date, aces, kings)
    }

    advice = borrowable(aces)
    expect List.filled_by(3, at => names_for(advice, at)) == [["Mo"], ["Wendy"], ["Sunny"]]
  })
}

test "advice is for the team's own matches, while they have no score" {
  with_server(() => {
    League { aces, kings, digs, nets, .. } = new_league()
    scored = play("2027-03-01", aces, [], kings, [])
    (unscored, _) = (add_match("2027-03-02", kings, aces), add_match("2027-03-02", digs, nets))
    expect advised_matches(borrowable(aces, "?week_of=2027-03-01")) == [unscored]
    _ = organizer().delete("/matches/{scored}/score")
    expect advised_matches(borrowable(aces, "?week_of=2027-03-01")) == [scored, unscored]
  })
}

test "next week begins on the coming Monday, whichever day it is now" {
  with_server(() => {
    League { aces, .. } = new_league()
    for _ in 0..7 {
      expect borrowable(aces).text_at("week_of") == "2027-03-08"
      move_clock(24h)
    }

    expect borrowable(aces).text_at("week_of") == "2027-03-15"
  })
}

test "a captain is warned of a tie that an unscored match would bring" {
  with_server(() => {
    League { aces, kings, digs, nets, social, .. } = new_league()
    (bo, spikes) = (add_player("Bo", digs), add_team("Spikes", social))
    for day in ["2027-02-01", "2027-02-02"] { _ = play(day, aces, [bo], kings, []) }
    (_, _) = (add_match("2027-03-09", nets, spikes), add_match("2027-03-09", aces, kings))
    expect borrowable(aces).int_at("matches.0.people.0.play_ups") == 2
    expect borrowable(nets).json_at("matches.0.people.0.may_be_tied_first") == "false"

    third = line_up("2027-03-01", aces, [bo], kings, [])
    expect borrowable(nets).json_at("matches.0.people.0.may_be_tied_first") == "true"
    _ = set_score(aces.captain, third, 2, 0)
    expect names_for(borrowable(nets), 0) == [] and names_for(borrowable(aces), 0) == ["Bo"]
  })
}

test "a list leaves out the opponent's lineup, and has nobody once the limit is 0" {
  with_server(() => {
    December { league, al, kim, dee, ned, .. } = new_december()
    League { aces, kings, .. } = league
    id = line_up("2026-12-22", aces, [al, dee], kings, [kim, ned])
    week = "?week_of=2026-12-22"
    expect names_for(borrowable(aces, week), 0) == ["Dee", "Lou"]
    expect names_for(borrowable(kings, week), 0) == ["Lou", "Ned"]

    expect organizer().put("/rules", rules_body(7, 0, 3)).status() == 200
    for team in [aces, kings] {
      advice = borrowable(team, week)
      expect advised_matches(advice) == [id] and names_for(advice, 0) == []
    }

    expect home_verdicts(id) == ["own", "too_many_borrowed"]
  })
}

test "a week's borrowing limit is the lowest on any of its days, even one with no match" {
  with_server(() => {
    League { aces, .. } = new_league()
    for (day, limit) in [("03-08", 5), ("03-14", 4), ("03-15", 9), ("03-24", 3), ("03-25", 8)] {
      season = start_season("2027-{day}").int_at("id")
      expect organizer().put("/rules{in_season(season)}", rules_body(7, limit, 3)).status() == 200
    }

    weeks = ["01", "08", "15", "22", "29"].map(day => borrowable(aces, "?week_of=2027-03-{day}"))
    expect weeks.map(advice => advice.int_at("max_borrowed")) == [2, 4, 9, 3, 8]
  })
}
