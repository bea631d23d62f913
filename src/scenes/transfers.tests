// Moving a person to another team. src/transfer.tests has how their spells are split.
import random
import server/scenarios { Reply, move_clock }
import ../main { with_server }
import ../model { Entry, Game, Lineup, Model }
import ./api {
  Club, add_match, add_player, claim_walkover, code_of, endings, history, home_verdicts,
  is_conflict, is_conflict_over, move_match, organizer, race, roster_size, rules_body, set_lineup,
  set_rosters, set_score, sit_out, spell, start_season, transfer_to, verdicts,
}
import ./leagues {
  December, League, line_up, line_up_alone, new_autumn, new_december, new_league, play,
  start_winter, to_next_day,
}
import ./trials { Trial, date_of, new_clubs, new_trial, time_since_today, trial_people }

with scenarios

test "a transfer leaves earlier matches alone, and starts a wait" {
  with_server(() => {
    League { aces, kings, digs, nets, .. } = new_league()
    (bo, cy, di) = (add_player("Bo", digs), add_player("Cy", kings), add_player("Di", nets))
    earlier = play("2027-02-01", digs, [bo], nets, [di])
    expect transfer_to(aces, bo, "2027-02-02").status() == 204
    expect aces.captain.get("/people/{bo}/rosters").body
      == history([spell(digs, "2020-01-01", "2027-02-01"), spell(aces, "2027-02-02")])

    expect endings(earlier) == ("won", "lost")
    expect endings(play("2027-02-08", aces, [bo], kings, [cy])) == ("forfeited", "won")
    expect endings(play("2027-02-09", aces, [bo], kings, [cy])) == ("won", "lost")
    expect is_conflict(transfer_to(aces, bo, "2027-03-01"), "already_on_team")
    expect is_conflict(transfer_to(aces, bo, "2019-03-01"), "not_rostered")
  })
}

test "a transfer that's sent twice says that the person is on that team already" {
  with_server(() => {
    December { league, lobs, lou, .. } = new_december()
    expect transfer_to(league.nets, lou, "2026-12-01").status() == 204
    again = transfer_to(league.nets, lou, "2026-12-01")
    expect is_conflict(again, "already_on_team")

    elsewhere = transfer_to(league.digs, lou, "2026-12-01")
    expect is_conflict(elsewhere, "not_rostered")
    expect elsewhere.contains("spell begins that day") and elsewhere.contains("correct")
    expect organizer().get("/people/{lou}/rosters").body
      == history([spell(lobs, "2026-01-01", "2026-11-30"), spell(league.nets, "2026-12-01")])
  })
}

test "a transfer needs a person and then a team, and a corrected roster needs a team too" {
  with_server(() => {
    December { league, dee, .. } = new_december()
    stranger = Club { ..copy league.digs, id: 99 }
    expect transfer_to(stranger, 99, "2026-12-01").status() == 404
    moved = transfer_to(stranger, dee, "2026-12-01")
    expect moved.status() == 400 and moved.text_at("field") == "team_id"
    corrected = set_rosters(dee, [spell(stranger, "2026-01-01")])
    expect corrected.status() == 400 and code_of(corrected) == "unknown_team"
    expect organizer().get("/people/{dee}/rosters").body
      == history([spell(league.digs, "2026-01-01")])
  })
}

test "a transfer that was recorded late can lift a forfeit" {
  with_server(() => {
    League { aces, digs, nets, .. } = new_league()
    ann = add_player("Ann", aces)
    id = play("2027-02-01", digs, [ann], nets, [add_player("Di", nets)])
    expect endings(id) == ("forfeited", "won")
    expect transfer_to(digs, ann, "2027-01-01").status() == 204 and endings(id) == ("won", "lost")
  })
}

// ## Past appearances

test "a backdated transfer can't make a past appearance illegal, scored or not" {
  with_server(() => {
    League { aces, digs, nets, .. } = new_league()
    (bo, di) = (add_player("Bo", digs), add_player("Di", nets))
    scored = play("2027-02-01", digs, [bo], nets, [di])
    _ = line_up("2027-02-15", digs, [bo], nets, [di])
    upcoming = line_up("2027-03-08", digs, [bo], nets, [di])
    for day in ["2027-01-01", "2027-02-01", "2027-02-15"] {
      expect is_conflict(transfer_to(aces, bo, day), "earlier_appearance")
    }

    expect endings(scored) == ("won", "lost") and roster_size(digs, "") == 1
    expect transfer_to(aces, bo, "2027-02-16").status() == 204
    expect home_verdicts(upcoming, by: digs.captain) == ["from_stronger_division"]
  })
}

test "a transfer can't spoil today's match, scored or not, at home or away" {
  (is_scored, at) = (each(false, true), each(0, 1))
  with_server(() => {
    League { aces, digs, nets, .. } = new_league()
    players = [add_player("Bo", digs), add_player("Di", nets)]
    id = line_up("2027-03-01", digs, [players[0]], nets, [players[1]])
    if is_scored { expect set_score(digs.captain, id, 2, 1).status() == 200 }

    judged = organizer().get("/matches/{id}")
    for day in ["2027-02-28", "2027-03-01"] {
      expect is_conflict(transfer_to(aces, players[at], day), "earlier_appearance")
    }

    expect transfer_to(aces, players[at], "2027-03-02").status() == 204
    expect organizer().get("/matches/{id}").body == judged.body
  })
}

// The same happens if one copy of the server takes the score, and a slower one the transfer.
test "a transfer can't spoil a completed match once the clock has been set back past midnight" {
  with_server(() => {
    League { aces, digs, nets, .. } = new_league()
    bo = add_player("Bo", digs)
    move_clock(to_next_day)
    id = play("2027-03-02", digs, [bo], nets, [add_player("Di", nets)])
    move_clock(-1m)

    moved = transfer_to(aces, bo, "2027-03-01")
    expect endings(id) == ("won", "lost")
    expect is_conflict(moved, "earlier_appearance")
  })
}

test "a lineup for tomorrow doesn't hold up a transfer" {
  with_server(() => {
    League { aces, digs, nets, .. } = new_league()
    bo = add_player("Bo", digs)
    id = line_up("2027-03-02", digs, [bo], nets, [])
    expect transfer_to(aces, bo, "2027-03-01").status() == 204
    expect home_verdicts(id, by: digs.captain) == ["transfer_wait"]
  })
}

test "a backdated transfer can't turn old matches into a tie that spoils a later one" {
  with_server(() => {
    League { aces, kings, digs, nets, .. } = new_league()
    ann = add_player("Ann", aces)
    _ = set_rosters(ann, [spell(aces, "2020-01-01", "2027-01-31"), spell(digs, "2027-02-01")])
    for day in ["2027-01-11", "2027-01-12", "2027-01-13"] { _ = play(day, aces, [ann], kings, []) }
    later = play("2027-02-22", digs, [ann], nets, [add_player("Di", nets)])
    expect transfer_to(digs, ann, "2027-01-01").contains("match {later} illegal")
    expect endings(later) == ("won", "lost")
  })
}

test "a backdated transfer can't lay a tie that a late score would bring about" {
  with_server(() => {
    League { aces, kings, digs, nets, .. } = new_league()
    ann = add_player("Ann", aces)
    _ = set_rosters(ann, [spell(aces, "2020-01-01", "2027-01-31"), spell(digs, "2027-02-01")])
    for day in ["2027-01-11", "2027-01-12"] { _ = play(day, aces, [ann], kings, []) }
    late = line_up("2027-01-13", aces, [ann], kings, [])
    later = play("2027-02-22", digs, [ann], nets, [add_player("Di", nets)])

    moved = transfer_to(digs, ann, "2027-01-01")
    expect set_score(aces.captain, late, 2, 0).status() == 200
    expect endings(later) == ("won", "lost")
    expect is_conflict(moved, "earlier_appearance") and moved.contains("match {later} illegal")
  })
}

// Ann's three lineups in December would tie her anyway, but one of those matches is never played.
test "a backdated transfer can't lay a tie that only some of the late scores would bring about" {
  with_server(() => {
    League { aces, kings, digs, nets, .. } = new_league()
    ann = add_player("Ann", digs)
    _ = set_rosters(ann, [
      spell(digs, "2020-01-01", "2026-12-20"),
      spell(aces, "2026-12-21", "2027-01-31"),
      spell(digs, "2027-02-01"),
    ])

    late =
      ["2026-12-01", "2026-12-02", "2026-12-03"].map(day => line_up(day, aces, [ann], kings, []))
    _ = play("2027-01-11", aces, [ann], kings, [])
    later = play("2027-02-22", digs, [ann], nets, [add_player("Di", nets)])

    moved = transfer_to(digs, ann, "2027-01-01")
    for id in late[..2] { expect set_score(aces.captain, id, 2, 0).status() == 200 }
    expect endings(later) == ("won", "lost")
    expect is_conflict(moved, "earlier_appearance")
  })
}

test "a backdated transfer can't push teammates over the borrowing limit" {
  with_server(() => {
    League { aces, kings, digs, .. } = new_league()
    cy = add_player("Cy", kings)
    players = [cy, add_player("Bo", digs), add_player("Di", digs)]
    id = line_up("2027-02-01", aces, players, kings, [], by: organizer())
    expect set_score(aces.captain, id, 2, 1).status() == 200
    expect home_verdicts(id, by: aces.captain) == ["from_opponent", "borrowed", "borrowed"]
    expect is_conflict(transfer_to(digs, cy, "2027-01-01"), "earlier_appearance")
  })
}

// ## Missing lineups

// The Digs host the Nets, who name Ned. The Digs send no lineup.
fn December.await_digs(self, day: Str) -> Int {
  line_up_alone(day, @league.digs, @league.nets, @league.nets, [@ned])
}

test "a transfer waits for the lineup of the team that the person leaves" {
  with_server(() => {
    december = new_december()
    December { league, lobs, dee, .. } = copy december
    (digs, id) = (league.digs, december.await_digs("2026-12-08"))
    for day in ["2026-12-06", "2026-12-08"] {
      refused = transfer_to(lobs, dee, day)
      expect is_conflict_over(refused, "lineup_missing", id)
    }

    expect organizer().get("/people/{dee}/rosters").body == history([spell(digs, "2026-01-01")])
    expect is_conflict(transfer_to(digs, dee, "2026-12-06"), "already_on_team")

    expect verdicts(set_lineup(digs.captain, id, digs, [dee]), "home") == ["own"]
    expect is_conflict(transfer_to(lobs, dee, "2026-12-06"), "earlier_appearance")
    expect transfer_to(lobs, dee, "2026-12-09").status() == 204
  })
}

test "a missing lineup for today holds up a transfer, and one for tomorrow doesn't" {
  with_server(() => {
    december = new_december()
    December { lobs, dee, .. } = copy december
    id = december.await_digs("2026-12-15")
    expect is_conflict(transfer_to(lobs, dee, "2026-12-06"), "lineup_missing")
    expect move_match(id, "2026-12-16").status() == 200
    expect transfer_to(lobs, dee, "2026-12-06").status() == 204
  })
}

type Excuse = empty_lineup | walkover | spell_ended

test "an empty lineup, a walkover or a match after the spell's end doesn't hold up a transfer" {
  excuse = each(Excuse.all)
  with_server(() => {
    december = new_december()
    December { league, lobs, dee, .. } = copy december
    League { digs, nets, .. } = league
    id = december.await_digs("2026-12-08")
    excused = match excuse {
      :empty_lineup => set_lineup(digs.captain, id, digs, [])
      :walkover => claim_walkover(nets.captain, id, nets)
      :spell_ended => set_rosters(dee, [spell(digs, "2026-01-01", "2026-12-07")])
    }

    expect code_of(excused) is none
    expect transfer_to(lobs, dee, "2026-12-06").status() == 204
  })
}

test "a missing lineup doesn't hold up a later transfer, or one from another team" {
  with_server(() => {
    december = new_december()
    December { league, lobs, dee, ned, lou, .. } = copy december
    _ = december.await_digs("2026-12-08")
    for person in [dee, ned] {
      expect transfer_to(lobs, person, "2026-12-09").status() == 204
    }

    expect transfer_to(league.digs, lou, "2026-12-06").status() == 204
  })
}

test "a missing lineup is the last reason to refuse a transfer" {
  with_server(() => {
    december = new_december()
    December { lobs, dee, .. } = copy december
    _ = (december.await_digs("2026-12-08"), december.line_up_digs("2026-12-09"))
    expect is_conflict(transfer_to(lobs, dee, "2026-01-01"), "not_rostered")
    expect is_conflict(transfer_to(lobs, dee, "2026-12-06"), "earlier_appearance")
  })
}

test "a transfer is told of the earliest missing lineup, in whichever season" {
  with_server(() => {
    december = new_december()
    December { league, lobs, dee, ned, .. } = copy december
    League { digs, nets, .. } = league
    expect start_season("2026-12-01").status() == 201
    later = december.await_digs("2026-12-08")
    earlier = line_up_alone("2026-11-24", nets, digs, nets, [ned])
    for id in [earlier, later] {
      expect is_conflict_over(transfer_to(lobs, dee, "2026-11-01"), "lineup_missing", id)
      expect set_lineup(digs.captain, id, digs, []).status() == 200
    }

    expect transfer_to(lobs, dee, "2026-11-01").status() == 204
  })
}

// ## Across seasons

// If she'd been with the Digs in January, Ann's three matches for the Aces were played up.
test "a backdated transfer may lay a tie that ends before the match that it would spoil" {
  (first_day, status) = each(("2027-01-11", 409), ("2027-01-13", 204), ("2027-02-22", 204))
  with_server(() => {
    League { aces, kings, digs, nets, .. } = new_league()
    expect start_season(first_day).status() == 201
    ann = add_player("Ann", aces)
    _ = set_rosters(ann, [spell(aces, "2020-01-01", "2027-01-31"), spell(digs, "2027-02-01")])
    for day in ["2027-01-05", "2027-01-11", "2027-01-12"] { _ = play(day, aces, [ann], kings, []) }
    _ = line_up("2027-01-13", aces, [ann], kings, [])
    later = play("2027-02-22", digs, [ann], nets, [add_player("Di", nets)])
    expect transfer_to(digs, ann, "2026-12-01").status() == status
    expect endings(later) == ("won", "lost")
  })
}

test "a transfer wait carries over, by the number in force on match day" {
  with_server(() => {
    December { league, lou, .. } = new_autumn().december
    _ = start_winter()
    expect organizer().put("/rules", rules_body(14, 2, 3)).status() == 200
    expect transfer_to(league.nets, lou, "2026-11-24").status() == 204
    ids = ["01", "02", "07", "08"].map(
      day => line_up("2026-12-{day}", league.nets, [lou], league.digs, [])
    )

    expect ids.flat_map(id => home_verdicts(id)) == ["own", "transfer_wait", "transfer_wait", "own"]
  })
}

test "a backdated transfer is checked against each match by its own season's wait" {
  with_server(() => {
    December { league, lobs, lou, .. } = new_december()
    _ = start_winter()
    expect organizer().put("/rules", rules_body(14, 2, 3)).status() == 200
    ids = ["01", "07"].map(day => play("2026-12-{day}", league.aces, [lou], league.kings, []))
    expect transfer_to(league.nets, lou, "2026-11-24").contains("match {ids[1]} illegal")
    expect roster_size(lobs, "") == 1
    expect transfer_to(league.nets, lou, "2026-11-23").status() == 204
  })
}

test "people transfer to and from a team that sits out, and wait" {
  with_server(() => {
    December { league, lobs, dee, lou, .. } = new_december()
    expect sit_out(lobs, start_winter()).status() == 204
    expect is_conflict(transfer_to(lobs, lou, "2026-12-03"), "already_on_team")
    expect transfer_to(league.nets, lou, "2026-12-03").status() == 204
    expect organizer().get("/people/{lou}/rosters").body
      == history([spell(lobs, "2026-01-01", "2026-12-02"), spell(league.nets, "2026-12-03")])

    ids = ["09", "10"].map(day => play("2026-12-{day}", league.nets, [lou], league.digs, [dee]))
    expect ids.flat_map(id => home_verdicts(id)) == ["transfer_wait", "own"]
    expect is_conflict(transfer_to(lobs, dee, "2026-11-01"), "earlier_appearance")
    expect transfer_to(lobs, dee, "2026-12-11").status() == 204
  })
}

// ## Races

test "a transfer that races a lineup can't spoil an appearance that was reported legal" {
  set_time_limit(120s)
  with_server(() => {
    League { aces, digs, nets, .. } = new_league()
    (bo, id) = (add_player("Bo", digs), line_up("2027-03-01", digs, [], nets, []))
    (moved, named) = race(
      () => transfer_to(aces, bo, "2027-03-01"),
      () => set_lineup(digs.captain, id, digs, [bo]),
    )

    if moved.status() == 204 {
      expect verdicts(named, "home") == ["transfer_wait"]
    } else {
      expect is_conflict(moved, "earlier_appearance") and verdicts(named, "home") == ["own"]
    }

    expect organizer().get("/matches/{id}").body == named.body
  })
}

test "a transfer that races the team's first lineup is refused in either order" {
  set_time_limit(120s)
  with_server(() => {
    League { aces, digs, nets, .. } = new_league()
    (bo, id) = (add_player("Bo", digs), add_match("2027-03-01", digs, nets))
    (moved, named) = race(
      () => transfer_to(aces, bo, "2027-03-01"),
      () => set_lineup(digs.captain, id, digs, [bo]),
    )

    expect is_conflict(moved, "lineup_missing") or is_conflict(moved, "earlier_appearance")
    expect verdicts(named, "home") == ["own"] and home_verdicts(id) == ["own"]
  })
}

test "two transfers of one person at once are both kept" {
  set_time_limit(120s)
  with_server(() => {
    League { aces, kings, digs, .. } = new_league()
    bo = add_player("Bo", digs)
    (first, second) =
      race(() => transfer_to(aces, bo, "2027-04-01"), () => transfer_to(kings, bo, "2027-05-01"))

    expect first.status() == 204 and second.status() == 204
    expect digs.captain.get("/people/{bo}/rosters").body == history([
      spell(digs, "2020-01-01", "2027-03-31"),
      spell(aces, "2027-04-01", "2027-04-30"),
      spell(kings, "2027-05-01"),
    ])
  })
}

// ## Past appearances against the model

// One person's games, and a transfer to try.
data Backdating { model: Model, team: Int, day: Int }

// They have three spells, and play in any division. Half of their games have no score.
fn draw_backdating(edit rng: random.Rng) -> Backdating {
  teams = List.filled_by(3, _ => rng.below(model.team_count))
  starts = [0, 1 + rng.below(3), 5 + rng.below(4)]
  diary = List.filled_by(model.days, day => Entry {
    is_employed: true,
    team: teams[starts.count(start => start <= day) - 1],
    begins_spell: starts.has(day),
  })

  var games = List<Game>()
  for day in 0..model.days {
    if rng.below(3) == 0 { continue }
    home = 2 * rng.below(3)
    sides: List<Lineup> = [
      Lineup { team: home, players: [0] },
      Lineup { team: home + 1, players: [] },
    ]
    games.push(Game { id: 0, day, sides, sets: if rng.below(2) == 0 { [2, 0] } else { none } })
  }

  Backdating {
    model: Model { diaries: [diary], games },
    team: rng.below(model.team_count),
    day: rng.below(model.days),
  }
}

// The transfers that spoil nothing at once, but are nearest to doing so once late scores come.
table CloseCall                    | status: Int {
  adds_play_ups_but_spoils_nothing | 204
  tie_would_come_anyway            | 204
  spoils_if_all_are_scored         | 409
  spoils_if_some_are_scored        | 409
}

fn Backdating.close_call(self) -> CloseCall? {
  after = try @model.with_move(0, @team, @day)
  if after.is_worse_than(@model, @model) { return none }

  (unmoved, moved) = (@model.with_every_game_scored(), after.with_every_game_scored())
  if not moved.is_worse_than(@model, @model) {
    adds = moved.play_ups(0, 1, model.days) > unmoved.play_ups(0, 1, model.days)
    return if adds { :adds_play_ups_but_spoils_nothing } else { none }
  }

  if moved.is_worse_than(@model, unmoved) { return :spoils_if_all_are_scored }
  var tried = copy @model
  if tried.transfer(0, @team, @day) { :tie_would_come_anyway } else { :spoils_if_some_are_scored }
}

// Records the games, sends the transfer on the model's today, and removes the matches again.
fn Backdating.send(self, clubs: [Club]) -> Reply {
  person = add_player("Mover", clubs[0])
  diary = @model.diaries[0]
  starts = List.filled_by(model.days, day => day).filter(day => diary[day].begins_spell)
  spells = List.filled_by(starts.size, i => {
    team = diary[starts[i]].team else panic("they're always on a roster")
    spell(clubs[team], date_of(starts[i]), date_of((starts.get(i + 1) else model.days) - 1))
  })

  expect set_rosters(person, spells).status() == 204
  ids = @model.games.map(game => {
    id = line_up(
      date_of(game.day),
      clubs[game.sides[0].team],
      [person],
      clubs[game.sides[1].team],
      [],
      by: organizer(),
    )
    if game.sets is not none { expect set_score(organizer(), id, 2, 0).status() == 200 }
    id
  })

  back = time_since_today(@model)
  move_clock(-back)
  reply = transfer_to(clubs[@team], person, date_of(@day))
  move_clock(back)

  for id in ids { expect organizer().delete("/matches/{id}").status() == 204 }
  reply
}

test "a backdated transfer is refused exactly when some late scores would make it spoil a match" {
  set_time_limit(5m)
  wanted = each(CloseCall.all)
  with_server(() => {
    clubs = new_clubs()
    var rng = random.new(1), sent = 0
    while sent < 8 {
      drawn = draw_backdating(edit rng)
      if drawn.close_call() != wanted { continue }
      expect drawn.send(clubs).status() == wanted.status
      sent += 1
    }
  })
}

test "a transfer spares the matches that have come or have a score, whatever day the clock says" {
  set_time_limit(5m)
  with_server(() => {
    clubs = new_clubs()
    var rng = random.new(2), sent = 0, accepted = 0
    while sent < 24 {
      var drawn = draw_backdating(edit rng)

      // Only a transfer that spoils some match is worth sending.
      after = drawn.model.with_move(0, drawn.team, drawn.day) else continue
      if not after.is_worse_than(drawn.model, drawn.model) { continue }

      drawn.model.today = rng.below(model.days)
      status = drawn.send(clubs).status()
      expect status == if drawn.model.transfer(0, drawn.team, drawn.day) { 204 } else { 409 }
      sent += 1
      if status == 204 { accepted += 1 }
    }

    expect 0 < accepted < sent
  })
}

// ## Missing lineups against the model

// Who is on the roster, on match day, of each team that owes a lineup: one for an unscored match
// whose day has come. It's by the match's id and the team's.
fn Trial.rosters_owing_lineups(self) -> Map<(Int, Int), Set<Int>> {
  var rosters = Map<(Int, Int), Set<Int>>()
  for game in @model.games.filter(game => game.sets is none and game.day <= @model.today) {
    for side in game.sides.filter(side => not side.is_sent) {
      team_id = @clubs[side.team].id
      shown = organizer().get("/teams/{team_id}/roster?on={date_of(game.day)}")
      ids = List.filled_by(shown.int_at("players.size"), i => shown.int_at("players.{i}.id"))
      rosters[(game.id, team_id)] = Set.of(ids)
    }
  }

  rosters
}

// Some of the teams whose opponent sent no lineup have a walkover.
fn Trial.award_walkovers(edit self) {
  for edit game in @model.games {
    side = @rng.below(2)
    if game.sides[side].players.is_empty() or game.sides[1 - side].is_sent { continue }
    expect claim_walkover(organizer(), game.id, @clubs[game.sides[side].team]).status() == 200
    game.sets = if side == 0 { [3, 0] } else { [0, 3] }
    game.walkover_side = side
  }
}

// The organizer tries a transfer. Returns the code that it's refused with, if it is.
fn Trial.try_transfer(edit self) -> Text? {
  person = @rng.below(trial_people)
  (team, day) = (@rng.below(@clubs.size), @rng.below(model.days))
  owing = @rosters_owing_lineups()
  reply = transfer_to(@clubs[team], @people[person], date_of(day))

  // Whatever the model says, a team that owes a lineup still has everyone who could have played.
  for key, roster in @rosters_owing_lineups() { expect roster.has_all(owing[key]) }

  refusal = @model.transfer_refusal(person, team, day)
  expect code_of(reply) == refusal
  if refusal == "lineup_missing" {
    after = @model.with_move(person, team, day) else panic("that has another refusal")
    expect @model.awaited_games(person, after).any(id => reply.contains("match {id} "))
  }

  _ = @model.transfer(person, team, day)
  refusal
}

test "no transfer takes anyone off a roster for a match whose lineup is owed" {
  set_time_limit(5m)
  seed = each(1..=4)
  with_server(() => {
    var trial = new_trial(seed)
    if seed > 2 { trial.add_seasons([3, 7]) }
    for _ in 0..20 { trial.add_game(unscored_in_five: 3, may_be_late: true) }
    trial.award_walkovers()
    trial.model.today = model.days - 1 - trial.rng.below(4)
    move_clock(-time_since_today(trial.model))

    var answers = List<Text?>()
    for _ in 0..40 { answers.push(trial.try_transfer()) }

    // The trial was busy enough to reach each of these answers.
    expect answers.has(none) and answers.has("lineup_missing")
  })
}
