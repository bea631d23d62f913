# Ringers in the Lunch League

An HTTP service for a company volleyball league, which keeps its data in Postgres. The organizer
records employment, rosters and transfers, and captains submit lineups and scores, or claim walkovers.
The service judges each appearance as of match day, turns ineligible players into forfeits, and tells
captains whom they may borrow. Verdicts and standings are worked out on each request, so a correction
reaches them at once. The league runs season after season, with the same people and rosters. NOTES.md
has its rules.

## Running it
`stet build` writes the program to tmp/main. It needs Postgres 14 or later, and creates its own tables.

    export ORGANIZER_TOKEN=$(openssl rand -hex 16)
    kit/bin/with-database tmp/main &

That serves http://127.0.0.1:8080, on a development database. For a real one, set `DATABASE_URL` and
run the program by itself. `HOST` and `PORT` say where it listens, and `HOSTS` lists its public names.

A database from before there were seasons opens with everything in the first one. Stop a build from
before walkovers before you start this one, since it can't use the database afterward.

Here the Aces win on the court, but their only player had left the company, so the Kings lead:

    api() { curl -s -X "$1" "127.0.0.1:8080$2" -H "Authorization: Bearer $ORGANIZER_TOKEN" ${3:+--json "$3"}; echo; }
    api POST /divisions '{"name": "Premier", "tier": 1}'
    api POST /teams '{"name": "Aces", "division_id": 1}'
    api POST /teams '{"name": "Kings", "division_id": 1}'
    api POST /people '{"name": "Ann"}'
    api POST /people '{"name": "Bo"}'
    api PUT /people/1/employment '{"periods": [{"first_day": "2025-01-01", "last_day": "2026-10-31"}]}'
    api PUT /people/2/employment '{"periods": [{"first_day": "2025-01-01"}]}'
    api PUT /people/1/rosters '{"spells": [{"team_id": 1, "first_day": "2026-09-01"}]}'
    api PUT /people/2/rosters '{"spells": [{"team_id": 2, "first_day": "2026-09-01"}]}'
    api POST /matches '{"day": "2026-11-03", "home_id": 1, "away_id": 2}'
    api PUT /matches/1/lineups/1 '{"players": [1]}'
    api PUT /matches/1/lineups/2 '{"players": [2]}'
    api PUT /matches/1/score '{"home_sets": 2, "away_sets": 0}'
    api GET /divisions/1/standings

## Routes
Every route but `GET /healthz` needs a bearer token: the organizer's, or a captain's. The organizer may
do whatever a captain may. A list gives `items`, and a `next` to pass as `?after=` if there are more.

`GET /healthz` gives 200 while the database answers. It gives 503 within five seconds if it doesn't.

| Route | Who | Body or query |
|-|-|-|
| `GET /divisions`, `/teams`, `/people`, `/rules` | Any captain | |
| `GET /seasons` | Any captain | Returns each `id`, `first_day` and `last_day`, oldest first |
| `POST /seasons` | Organizer | `first_day` |
| `DELETE /seasons/:id` | Organizer | Removes the latest, if it has no matches |
| `DELETE /seasons/:id/teams/:team_id` | Organizer | Has the team sit that season out, unless it has a match there or its players have appeared |
| `POST /divisions`, `PUT /divisions/:id` | Organizer | `name`, `tier` (1 is the strongest) |
| `POST /teams`, `PUT /teams/:id` | Organizer | `name`, `division_id` |
| `POST /teams/:id/token` | Organizer | Returns the captain's token, and ends the last one |
| `POST /people`, `PUT /people/:id` | Organizer | `name` |
| `GET`, `PUT /people/:id/employment` | Organizer | All their `periods`: `first_day`, optional `last_day` |
| `PUT /people/:id/rosters` | Organizer | All their `spells`: `team_id`, `first_day`, optional `last_day` |
| `GET /people/:id/rosters`, `/teams/:id/roster` | Any captain | The second takes `?on=DAY` |
| `POST /people/:id/transfers` | Organizer | `team_id`, and `day`, their first on its roster |
| `PUT /rules` | Organizer | `transfer_wait_days` (up to 366), `max_borrowed`, `play_ups_to_tie` |
| `POST /matches` | Organizer | `day`, `home_id`, `away_id`, which share a division that season |
| `PUT /matches/:id/day` | Organizer | `day`, in the same season |
| `DELETE /matches/:id`, `/matches/:id/score` | Organizer | |
| `GET /matches` | Any captain | `?season_id=`, `?team_id=`, `?from=DAY` |
| `GET /matches/:id` | Any captain | Returns each player's verdict, and each side's outcome |
| `PUT /matches/:id/lineups/:team_id` | That team's captain | `players`, up to 30 people's ids |
| `PUT /matches/:id/score` | Either team's captain | `home_sets`, `away_sets`, from 0 to 3 |
| `PUT /matches/:id/walkover/:team_id` | That team's captain | No body. Completes the match 3-0 to that team |
| `GET /divisions/:id/standings` | Any captain | |
| `GET /teams/:id/borrowable` | That team's captain | Next week, or `?week_of=DAY` |

- **Seasons.** The standings, `GET` and `PUT /rules`, `GET` and `POST /teams`, and `PUT /teams/:id` take
  `?season_id=`, and otherwise mean today's season. An unknown one is 404. Those routes, and `GET /matches`,
  give 400 if it has no value, or if the query has a name that they don't take. The message gives the name,
  and a 401 or 403 comes first. A new season copies the latest's numbers and teams' divisions.
  `PUT /teams/:id` then promotes a team, or brings back one that sits out, which is listed with no
  `division_id`.
- **Numbers.** At first a transfer waits 7 days, a lineup may borrow 2 players, and the 3rd match played up
  ties a person.
- **Verdicts.** `own` and `borrowed` are eligible. The others are `not_employed`, `not_rostered`,
  `transfer_wait`, `tied_to_stronger_division`, `from_stronger_division`, `from_opponent` and
  `too_many_borrowed`.
- **Standings.** A win is 2 points, a loss 1 and a forfeit 0. A forfeit counts as 0-3 in sets, and as a
  3-0 win for an opponent that didn't forfeit too. Teams are ranked by points and then by set
  difference, and share a place if they're level.
- **Walkovers.** Once match day is over, a team that named a player may claim the match if its opponent
  named nobody. The opponent forfeits. The refusals are 409 `has_score`, `too_early`, `lineup_missing` and
  `opponent_named`, in that order, and claiming the same walkover again changes nothing. The organizer
  undoes one by removing its score, or has it count as played by naming players for the absent team.
- **Transfers.** A backdated one gets 409 `earlier_appearance` if it would make a past appearance illegal.
  Otherwise it gets 409 `lineup_missing` if it takes the person off a roster for an unscored match, today or
  earlier, for which that team has sent no lineup. An empty one counts as sent.
- **Borrowing.** The reply lists people for each of the team's unscored matches from Monday to Sunday,
  and a lineup may have up to that match's `max_borrowed` of them. The week's is the lowest on any of its
  days. `play_ups` is how often each played up in this division that season, before that match's day.
  `may_be_tied_first` warns that their earlier unscored matches would make them ineligible.
- **What only the organizer may record.** A captain's lineup gets 409 `opponents_player` if it names
  anyone on the opponent's roster on match day. Once match day is over, it gets 409 `needs_organizer` if it
  leaves out anyone who's ineligible in the saved lineup. A captain's score or walkover gets the same if it
  would tie someone, and so make them ineligible in another match that has a score or whose day has come.

## Limits
Nobody confirms a match, and a score may come at any time on match day or later.
- A first lineup may come late, even from a team that never turned up. Until match day is over, a captain
  may drop anyone.
- False lineups can tie someone for matches to come, or keep the opponent from borrowing them.
- A late score from the organizer can forfeit a team that followed the borrowing list.
- Verdicts and lists for matches to come can show that someone is leaving.
- A transfer waits only for the lineups of the team that the person leaves. So a backdated one can still
  forfeit another team that borrowed them, if its lineup isn't in yet.
- With 12,000 matches in one season and lineups of ten, some borrowing lists ran out of CPU time and got 500
  when eight or more captains asked at once.

## What's proved
Each heading gives the numbers of its rules in NOTES.md, and the text says how much of them is proved.

The proofs are about one request at a time. They start from the records that it read, whatever those are,
and end at its answer or its decision to save. They say nothing of a request that crashes. So for every
rule below, these are only tested:
- that the right records are read, including that only this season's scored matches count toward a tie
- that the right thing is saved, and that the reply has the right JSON or error code
- that the rule still holds when several requests come at once
- that a lineup, score or walkover is accepted when it should be.

Within those limits, this is proved:
- **Verdicts (1).** A player is eligible exactly when, on match day, they're employed, on the roster of
  a team that isn't sitting out, past any transfer wait, not tied to a stronger division, and either the
  team's own or lawfully borrowed within the limit. Otherwise they're shown the first fault that applies.
  A match's report judges each side's own lineup, against the other team, on the match's day.
- **Transfers (2).** A transfer changes no verdict or outcome in a match before its day, or in one that
  the person isn't in. Their past matches from its day on are checked at run time instead, as below. It
  puts them on the new team for the rest of the spell that they left, changes no other day, and makes no
  overlap. It's refused as already made exactly when they're on the new team's roster that day.
- **Ties (3).** Someone who has played up too often is ineligible in every weaker division on every
  later day of that season. Nobody plays up from a team that's sitting out.
- **Forfeits (4).** In a completed match, a side forfeits exactly when it fields an ineligible player or
  nobody, whatever its opponent did. That counts as 0-3, and as 3-0 for an opponent that didn't forfeit
  too. Any other completed match counts as it was played.
- **Standings (5).** A team's record counts each of its completed matches once, as the win, loss or
  forfeit that the match's report shows, and its sets and points follow from those. Each team has one
  line. Its place is one more than the number of teams ahead of it, and it's listed below them.
- **Borrowing (6).** A match's list has exactly the people whom the team may borrow, each with the right
  team, `play_ups` and warning. A lineup of the team's own eligible players, and people from the list up
  to the limit, is all eligible as long as the records don't change. Each match's limit is its season's,
  and the week's is the lowest of its seasons'.
- **Access (7).** Every route, including any that's added later, is the organizer's alone unless it's
  listed in src/main.stet. Only the health check is public. A captain can save only their own team's
  lineup, its match's score or its walkover, and only while the match has no score. Only a team's captain
  or the organizer gets its borrowing list. That a token signs in the right caller, as a captain or as the
  organizer, is only tested.
- **A captain's score or walkover (8).** It's saved only if everyone who's eligible in its players'
  other past matches stays eligible, and then each of those matches ends as it did. Only their later
  matches in weaker divisions need that check, since a score changes no other match's report.
- **Walkovers (11).** Whoever claims one, it's saved only if the match had no score, the team had named
  a player and its opponent had named nobody.
- **A captain's lineup (7, 9).** It's saved only if none of its players is on the opponent's roster on
  match day. Once match day is over, it's accepted only if everyone whom it leaves out was eligible in that
  match. That refusal comes after the write, and it's only tested that it undoes it.
- **Employment dates.** A match's report and its borrowing list show nothing of anyone's employment but
  whether it covers that match's day. For other replies, and for refusals, that's only tested.

## What's checked at run time
- Each transfer rejudges the person's past matches from its day on, and is refused if an eligible
  player would become ineligible. It's proved that a match which passes keeps every eligible player and
  gains no forfeit, given that nobody is named twice in it. The transfer is also refused if it turns a
  match into one played up, and scores that are still to come could make that part of a tie. It's
  proved that where this passes, it brings no tie by that match's day, whichever of those scores come.
  Finding the matches, and checking each of them, is only tested.
- Each report is checked to be on a match of the season whose numbers and careers were asked for. So no
  match that's recorded in another season counts in the standings.
- The database refuses overlapping rosters, a person in both lineups, a match whose teams aren't both in
  its division that season, a match that's entered twice, a draw, and a score without both lineups. A
  walkover needs just the lineup of the team that turned up, and has to be 3-0 to that team.

## What's only tested
Everything between the rules and the caller. The tests run the real server on Postgres.
- **The SQL and the handlers:** that the right people, matches and weeks are read, that their rows
  become the right careers, that a match's routes reply with its own report, that a change saves what
  was sent, what "today" is, that a season's numbers are fixed by its first score, and that level
  teams are listed by name. Besides examples, the server is compared with a plain model over random
  leagues of one season or several, over drawn transfers with late scores and with the clock on any day,
  and over captains' lineups, scores and repeated walkovers in any order, which must leave every completed
  match ending as it did. Drawn scores and walkovers, three at a time, must leave every eligible past
  appearance eligible (8).
- **Missing lineups (12).** After each drawn transfer, every team that owes a lineup must still have all
  of that day's roster, and the transfer must have been refused just when the model says.
- **Mistyped seasons.** Each route that takes a season is sent odd queries, and must refuse them and save
  nothing. Every other route must ignore them.
- **The health check,** with the database down, silent, hanging up or slow, and once it's back.
- **Seasons (5, 10):** that a match is recorded in the season of its day, and each refusal that keeps it
  there. After each drawn change to one season, the others' standings and reports must read exactly as
  they did. A database from before seasons is opened too. The refusal to sit a team out once its
  players have appeared is only tested as well.
- **Races,** each in some of its possible orders: a transfer against a lineup or another transfer, and
  a score against a lineup, a new match day or a change of the numbers. Two captains also race for one
  player, and for the score. A score that would bring a tie races another, and the match that it would
  spoil. A new match races the start of a season, its removal, and a change of its team's division. A
  season's start also races a move, a removal and another start. A walkover (5, 11) races the same
  claim, the opponent's lineup and a score, and one that would bring a tie races another, and the match
  that it would spoil. Sitting out races a lineup, and a late lineup that names a ringer races one that
  doesn't. A score outlasts a lost reply and a restart.
- **Access.** A captain tries every route, including new ones, and mustn't change a completed match,
  another team's lineup or the organizer's records. One whose team has no matches may save nothing.
  That search can miss a request that needs several ids to agree, so a new route for captains needs a
  test of its own too. A captain who's replaced early in a ten-second request saves nothing.
- **Employment dates.** Captains get the same replies from every route in two leagues that differ only
  in one person's dates between match days.
- **Size.** test/large-league.py drives the built program. With 480 people and 12,000 matches in one
  season, a division's standings took from 0.2 to 0.7 s. A captain's score for the oldest match, with 60
  players from weaker teams, took 0.9 s, and a walkover with 30 took 0.5 s. Sitting a team out took
  0.8 s, and so did a transfer that was backdated across 100 seasons.
  Other tests limit the work of judging a long career, whatever the league's numbers are.
