# Reviews

## 2027-01-07, at 2bbe45e: no bug found

### What was tried
All of it ran against the real server on Postgres.
- **Random leagues.** 58 leagues of one or two seasons were compared with a new model, written from NOTES.md:
  verdicts, standings and borrowing lists. Captains sent lineups, scores and walkovers up to eight at a time,
  among transfers, corrections and sitting out. No captain changed how a completed match ended, and no
  transfer or sitting out spoiled a past appearance.
- **Two copies on one database.** Two claims of a walkover raced the opponent's lineup 300 times. The walkover
  won 189 and the lineup 111, never both, and each walkover counted once. A restart kept the standings.
- **Callers.** Strangers, other teams' captains, a replaced token, and an idempotency key that was repeated
  or sent by another captain.
- **Edges.** The years 1 and 9999, the largest numbers, odd names, misspelt and repeated fields, paging, and
  corrections to a walkover's day and lineups.
- **Size.** Up to 3,000 people, or 12,000 matches in a season. The standings, a borrowing list and a backdated
  transfer each took under half a second alone, and 48 captains at once saved all their lineups and scores.

Not tried: midnight itself, a database outage, and opening an older build's database.

### For the owner to decide
Each of these follows the rules as they're written, but could hurt someone. The teams are those of the
walkover ticket: the Aces (Al) and the Kings (Kim) in tier 1, and the Digs (Dee), the Nets (Ned) and the
Lobs (Lou) in tier 2, with the usual numbers.

1. **A captain's walkover can cost another team a match that it has already played.** Lou plays up for the
   Aces on 8 and 15 December. The Aces name Lou again for 22 December, and the Kings name nobody. On 6 January
   Lou plays for the Lobs, and is shown as `own`. Before that match has its score, the Aces' captain claims the
   walkover, and gets 200. The Lobs' 2-0 win is then a forfeit. A captain's score in the walkover's place is
   refused. This is the open question in NOTES.md. Should the walkover be refused too?
2. **A team that never turned up can take the win.** The Digs name Dee, and the Nets name nobody. Five days
   after the match, before any claim, the Nets' captain names Ned and scores it 3-0 to the Nets. Both get 200.
   The Digs' walkover gets 409 `opponent_named` once Ned is named, and their own score gets 403 `completed`.
   Only the organizer can undo it. Should a captain's first lineup be allowed once match day is over?
3. **One captain alone can tie another team's player.** The Aces have three past matches for which the
   opponent named nobody. Their captain now names Lou in each, though Lou wasn't there, and claims all three.
   Lou is `tied_to_stronger_division` in the Lobs' lineup for tomorrow, and for the rest of the season. Should a
   match that was never played count as played up, or should someone confirm a borrowed player?
4. **The borrowing list can fail in a very long season.** With 480 people, 12,000 matches in one season and
   lineups of 10, each captain asked for `GET /teams/:id/borrowable`. Four at a time, all 48 got 200. Eight at a
   time, 4 got 500, "this needs more CPU time than a request's limit of 250 ms", and all at once, 6 to 10 did.
   With lineups of 6, none failed. That's ten years in one season, so it isn't counted as a bug.

Changing the division of a team with no matches also turned a win into a forfeit, for a team that had borrowed
its player. The ticket has already decided that this is a correction.
