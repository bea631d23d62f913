# Reviews

## 2027-01-07, at 2bbe45e: no bug found

### What was tried
All of it ran against the real server on Postgres.
- **Random leagues.** 58 leagues of one or two seasons were compared with a new model, written from NOTES.md:
  verdicts, standings and borrowing lists. Captains sent lineups, scores and walkovers up to eight at a time,
  among transfers, corrections and sitting out. No captain changed how a completed match ended, and no
  transfer or sitting out spoiled a past appearance.
- **Two copies on one database.** Two claims of a walkover raced the opponent's lineup 300 times. The walkover
  won 189 and the lineup 111, never both, and each walkover counted once. A restart kept the standings.
- **Callers.** Strangers, other teams' captains, a replaced token, and an idempotency key that was repeated
  or sent by another captain.
- **Edges.** The years 1 and 9999, the largest numbers, odd names, misspelt and repeated fields, paging, and
  corrections to a walkover's day and lineups.
- **Size.** Up to 3,000 people, or 12,000 matches in a season. The standings, a borrowing list and a backdated
  transfer each took under half a second alone, and 48 captains at once saved all their lineups and scores.

Not tried: midnight itself, a database outage, and opening an older build's database.

### For the owner to decide
Each of these follows the rules as they're written, but could hurt someone. The teams are those of the
walkover ticket: the Aces (Al) and the Kings (Kim) in tier 1, and the Digs (Dee), the Nets (Ned) and the
Lobs (Lou) in tier 2, with the usual numbers.

1. **A captain's walkover can cost another team a match that it has already played.** Lou plays up for the
   Aces on 8 and 15 December. The Aces name Lou again for 22 December, and the Kings name nobody. On 6 January
   Lou plays for the Lobs, and is shown as `own`. Before that match has its score, the Aces' captain claims the
   walkover, and gets 200. The Lobs' 2-0 win is then a forfeit. A captain's score in the walkover's place is
   refused. This is the open question in NOTES.md. Should the walkover be refused too?
2. **A team that never turned up can take the win.** The Digs name Dee, and the Nets name nobody. Five days
   after the match, before any claim, the Nets' captain names Ned and scores it 3-0 to the Nets. Both get 200.
   The Digs' walkover gets 409 `opponent_named` once Ned is named, and their own score gets 403 `completed`.
   Only the organizer can undo it. Should a captain's first lineup be allowed once match day is over?
3. **One captain alone can tie another team's player.** The Aces have three past matches for which the
   opponent named nobody. Their captain now names Lou in each, though Lou wasn't there, and claims all three.
   Lou is `tied_to_stronger_division` in the Lobs' lineup for tomorrow, and for the rest of the season. Should a
   match that was never played count as played up, or should someone confirm a borrowed player?
4. **The borrowing list can fail in a very long season.** With 480 people, 12,000 matches in one season and
   lineups of 10, each captain asked for `GET /teams/:id/borrowable`. Four at a time, all 48 got 200. Eight at a
   time, 4 got 500, "this needs more CPU time than a request's limit of 250 ms", and all at once, 6 to 10 did.
   With lineups of 6, none failed. That's ten years in one season, so it isn't counted as a bug.

Changing the division of a team with no matches also turned a win into a forfeit, for a team that had borrowed
its player. The ticket has already decided that this is a correction.

## 2027-01-07, at 1fb2573, a second review: no bug found

### What was tried
This looked where the first review didn't. All but midnight ran against the built server on Postgres.
- **Older databases.** Leagues from three older builds (6b56a45, f52ab96 and 994e0de) read the same after the
  upgrade, and took a walkover and a new season. That held when three copies started at once, and when the server
  was killed between migrations. An older build then refuses to start. One that's left running gives 500s for
  standings that have a walkover, so stop it first, as README.md says.
- **Outages.** With the database's connections cut at random, 1,300 writes were retried under idempotency keys,
  and each counted once. With the database down or silent, requests got 503, and the server recovered by itself.
- **Midnight,** on the simulated clock, on a Sunday that ends a season: walkovers, "next week", today's standings
  and sitting out. The walkover stood when the clock was set back.
- **Other races,** 100 each across two copies: a walkover against the match's removal, its move, a change of the
  numbers, and its own lineup being emptied. Of two walkovers and a score that would together spoil a completed
  match, exactly one was refused each time.
- **Five years of a league,** with 6,240 matches and frequent borrowing, in ten seasons and in one with ties
  turned off. Each timed request took under half a second. After a dump and restore the standings were the same,
  and the slowest request took 1.6 s.
- **Callers and input.** A replaced token on a second copy and partway through a body, a page's cursor on a second
  copy after its row was deleted, odd queries and organizer's tokens, and a server in another time zone.

### For the owner to decide
These follow the written rules too, but could hurt someone. The teams and numbers are as above.

5. **A backdated transfer can forfeit a match whose lineup isn't in yet.** Dee plays for the Digs on 6 January.
   On the 7th, the organizer transfers Dee to the Lobs as of the 4th, and gets 204. The Digs' captain then sends
   the lineup and the 2-0 win, which is a forfeit for `transfer_wait`. Had the lineup come first, the transfer
   would have got 409 `earlier_appearance`. Should a transfer wait for the old team's missing lineups?
6. **A captain can take a ringer off the record after the match.** The Digs name Dee and Al, who is shown as
   `from_stronger_division`. Three days after the match, with no score yet, their captain removes Al and scores it
   2-0. It counts as a win, and the report shows no trace of Al. Should a lineup be fixed once match day is over?
7. **A captain can learn that a colleague is about to leave.** Lou's employment is to end on 27 January. On the
   7th, the Digs' captain names Lou for 26 January and 2 February, and sees `borrowed` and `not_employed`. Should
   a captain be shown that reason for a match that's still to come?
8. **One team's late lineup can forfeit another that followed the borrowing list.** Lou plays up for the Aces a
   third time on 4 January, but they send no lineup. The Digs' list for the 6th has Lou, with no warning, and
   they win with Lou. The Aces then send their lineup, and their score gets `needs_organizer`. The organizer gives
   it and gets 200, and the Digs' win becomes a forfeit. Should it, when the Digs couldn't have known?
9. **A captain can keep the opponent from borrowing.** The Digs name Lou for today's match. Lou drops off the Nets'
   list, and their lineup with Lou gets 409 `in_both_lineups`. The Digs then remove Lou, at no cost. A lineup can
   hold 30 people in this way. Should a captain be able to name more guests than the limit ahead of a match?
10. **A mistyped season changes today's.** `PUT /rules?season=2`, or `?season_id=` with no value, gets 200 and
    changes the numbers of today's season, if it has no score yet. The reply doesn't name the season. Should
    those get 400?

`GET /healthz` also says `ok` throughout a database outage, so a monitor that watches only that won't see one.
