# Ringers in the Lunch League

This is an HTTP service for a company volleyball league, in which teams borrow players whenever meetings
leave them short. The organizer records who's employed, who's on each roster, and the matches. Captains
send their lineups and scores. The service judges each player as of match day, makes a team forfeit if it
fielded someone ineligible, keeps the standings, and tells captains whom they may borrow.

Verdicts and standings are worked out on each request, so a correction reaches them at once. The league runs
season after season, with the same people and rosters. NOTES.md has the rules that must always hold, and the
finer points that this page leaves out.

## Running it
The service keeps its data in Postgres 14 or later, and creates its own tables. These commands build it,
and serve http://127.0.0.1:8080 on a development database:

    stet build
    export ORGANIZER_TOKEN=$(openssl rand -hex 16)
    kit/bin/with-database tmp/main &

It prints `ready 8080` once it's listening. For a real database, set `DATABASE_URL` and run tmp/main by
itself. `HOST` and `PORT` say where it listens, and `HOSTS` lists its public names.

## A league's first match
This example needs an empty database, and curl 7.82 or later. Run it in the shell that started the service.

**The organizer sets up the league.** The Aces and the Kings play in the top division, and the Digs play
below them. Al is on the Aces' roster, but he left the company on 31 October.

    api() { curl -s -X "$2" "127.0.0.1:8080$3" -H "Authorization: Bearer $1" ${4:+--json} ${4:+"$4"} | awk 1; }
    organizer() { api "$ORGANIZER_TOKEN" "$@"; }

    organizer POST /divisions '{"name": "Premier", "tier": 1}'
    organizer POST /divisions '{"name": "Second", "tier": 2}'
    organizer POST /teams '{"name": "Aces", "division_id": 1}'
    organizer POST /teams '{"name": "Kings", "division_id": 1}'
    organizer POST /teams '{"name": "Digs", "division_id": 2}'
    organizer POST /people '{"name": "Al"}'
    organizer POST /people '{"name": "Kim"}'
    organizer POST /people '{"name": "Dee"}'
    organizer PUT /people/1/employment '{"periods": [{"first_day": "2026-01-01", "last_day": "2026-10-31"}]}'
    organizer PUT /people/2/employment '{"periods": [{"first_day": "2026-01-01"}]}'
    organizer PUT /people/3/employment '{"periods": [{"first_day": "2026-01-01"}]}'
    organizer PUT /people/1/rosters '{"spells": [{"team_id": 1, "first_day": "2026-01-01"}]}'
    organizer PUT /people/2/rosters '{"spells": [{"team_id": 2, "first_day": "2026-01-01"}]}'
    organizer PUT /people/3/rosters '{"spells": [{"team_id": 3, "first_day": "2026-01-01"}]}'
    organizer POST /matches '{"day": "2026-11-03", "home_id": 1, "away_id": 2}'
    organizer POST /matches '{"day": "2026-11-10", "home_id": 2, "away_id": 1}'

Each `POST` prints the record that it made, and these `PUT`s print nothing:

    {"id":1,"name":"Premier","tier":1}
    {"id":2,"name":"Second","tier":2}
    {"id":1,"name":"Aces","division_id":1}
    {"id":2,"name":"Kings","division_id":1}
    {"id":3,"name":"Digs","division_id":2}
    {"id":1,"name":"Al"}
    {"id":2,"name":"Kim"}
    {"id":3,"name":"Dee"}
    {"id":1,"day":"2026-11-03","division_id":1,"home_id":1,"away_id":2}
    {"id":2,"day":"2026-11-10","division_id":1,"home_id":2,"away_id":1}

**The captains send their lineups,** each with a token that the organizer has made for them. The Aces name
Al. The Kings name Kim, and borrow Dee from the Digs.

    aces=$(organizer POST /teams/1/token | cut -d '"' -f 4)
    kings=$(organizer POST /teams/2/token | cut -d '"' -f 4)
    api "$aces" PUT /matches/1/lineups/1 '{"players": [1]}'
    api "$kings" PUT /matches/1/lineups/2 '{"players": [2, 3]}'

Each reply is the match's report, with a verdict on every player so far. Al is ineligible, but his lineup
is saved, since it's the record of who played.

    {"id":1,"day":"2026-11-03","home":{"team_id":1,"players":[{"person_id":1,"verdict":"not_employed"}]},"away":{"team_id":2}}
    {"id":1,"day":"2026-11-03","home":{"team_id":1,"players":[{"person_id":1,"verdict":"not_employed"}]},"away":{"team_id":2,"players":[{"person_id":2,"verdict":"own"},{"person_id":3,"verdict":"borrowed"}]}}

**A captain sends the score.** The Aces won 2-0 on the court.

    api "$aces" PUT /matches/1/score '{"home_sets": 2, "away_sets": 0}'

The report now shows that they forfeit, because they fielded Al:

    {"id":1,"day":"2026-11-03","home":{"team_id":1,"players":[{"person_id":1,"verdict":"not_employed"}],"sets":2,"outcome":{"result":"forfeited","sets_won":0,"sets_lost":3}},"away":{"team_id":2,"players":[{"person_id":2,"verdict":"own"},{"person_id":3,"verdict":"borrowed"}],"sets":0,"outcome":{"result":"won","sets_won":3,"sets_lost":0}}}

**Any captain can read the standings.**

    api "$kings" GET /divisions/1/standings

The Kings lead, with 2 points:

    {"teams":[{"place":1,"team_id":2,"name":"Kings","record":{"played":1,"won":1,"lost":0,"forfeited":0,"sets_won":3,"sets_lost":0,"points":2}},{"place":2,"team_id":1,"name":"Aces","record":{"played":1,"won":0,"lost":0,"forfeited":1,"sets_won":0,"sets_lost":3,"points":0}}]}

**The Kings' captain asks whom they may borrow** for the return match. Without `week_of`, the list is for
next week.

    api "$kings" GET '/teams/2/borrowable?week_of=2026-11-10'

They may borrow Dee again, who has now played up once:

    {"week_of":"2026-11-09","max_borrowed":2,"matches":[{"match_id":2,"day":"2026-11-10","opponent_id":1,"max_borrowed":2,"people":[{"person_id":3,"name":"Dee","team_id":3,"play_ups":1,"may_be_tied_first":false}]}]}

## Routes
Every route but `GET /healthz` needs a bearer token: the organizer's, or a captain's. The organizer may
do whatever a captain may. A list gives `items`, and a `next` to pass as `?after=` if there are more.

`GET /healthz` gives 200 while the database answers. It gives 503 within five seconds if it doesn't.

| Route | Who | Body or query |
|-|-|-|
| `GET /divisions`, `/teams`, `/people`, `/rules` | Any captain | |
| `GET /seasons` | Any captain | Returns each `id`, `first_day` and `last_day`, oldest first |
| `POST /seasons` | Organizer | `first_day` |
| `DELETE /seasons/:id` | Organizer | Removes the latest, if it has no matches |
| `DELETE /seasons/:id/teams/:team_id` | Organizer | Has the team sit that season out, unless it has a match there or its players have appeared |
| `POST /divisions`, `PUT /divisions/:id` | Organizer | `name`, `tier` (1 is the strongest) |
| `POST /teams`, `PUT /teams/:id` | Organizer | `name`, `division_id` |
| `POST /teams/:id/token` | Organizer | Returns the captain's token, and ends the last one |
| `POST /people`, `PUT /people/:id` | Organizer | `name` |
| `GET`, `PUT /people/:id/employment` | Organizer | All their `periods`: `first_day`, optional `last_day` |
| `PUT /people/:id/rosters` | Organizer | All their `spells`: `team_id`, `first_day`, optional `last_day` |
| `GET /people/:id/rosters`, `/teams/:id/roster` | Any captain | The second takes `?on=DAY` |
| `POST /people/:id/transfers` | Organizer | `team_id`, and `day`, their first on its roster |
| `PUT /rules` | Organizer | `transfer_wait_days` (up to 366), `max_borrowed`, `play_ups_to_tie` |
| `POST /matches` | Organizer | `day`, `home_id`, `away_id`, which share a division that season |
| `PUT /matches/:id/day` | Organizer | `day`, in the same season |
| `DELETE /matches/:id`, `/matches/:id/score` | Organizer | |
| `GET /matches` | Any captain | `?season_id=`, `?team_id=`, `?from=DAY` |
| `GET /matches/:id` | Any captain | Returns each player's verdict, and each side's outcome |
| `PUT /matches/:id/lineups/:team_id` | That team's captain | `players`, up to 30 people's ids |
| `PUT /matches/:id/score` | Either team's captain | `home_sets`, `away_sets`, from 0 to 3 |
| `PUT /matches/:id/walkover/:team_id` | That team's captain | No body. Completes the match 3-0 to that team |
| `GET /divisions/:id/standings` | Any captain | |
| `GET /teams/:id/borrowable` | That team's captain | Next week, or `?week_of=DAY` |

- **Seasons.** The standings, `GET` and `PUT /rules`, `GET` and `POST /teams`, and `PUT /teams/:id` take
  `?season_id=`, and otherwise mean today's season. An unknown one is 404. Those routes, and `GET /matches`,
  give 400 if it has no value, or if the query has a name that they don't take. The message gives the name,
  and a 401 or 403 comes first. A new season copies the latest's numbers and teams' divisions.
  `PUT /teams/:id` then promotes a team, or brings back one that sits out, which is listed with no
  `division_id`.
- **Numbers.** At first a transfer waits 7 days, a lineup may borrow 2 players, and the 3rd match played up
  ties a person.
- **Verdicts.** `own` and `borrowed` are eligible. The others are `not_employed`, `not_rostered`,
  `transfer_wait`, `tied_to_stronger_division`, `from_stronger_division`, `from_opponent` and
  `too_many_borrowed`.
- **Standings.** A win is 2 points, a loss 1 and a forfeit 0. A forfeit counts as 0-3 in sets, and as a
  3-0 win for an opponent that didn't forfeit too. Teams are ranked by points and then by set
  difference, and share a place if they're level.
- **Walkovers.** Once match day is over, a team that named a player may claim the match if its opponent
  named nobody. The opponent forfeits. The refusals are 409 `has_score`, `too_early`, `lineup_missing` and
  `opponent_named`, in that order, and claiming the same walkover again changes nothing. The organizer
  undoes one by removing its score, or has it count as played by naming players for the absent team.
- **Transfers.** A backdated one gets 409 `earlier_appearance` if it would make a past appearance illegal.
  Otherwise it gets 409 `lineup_missing` if it takes the person off a roster for an unscored match, today or
  earlier, for which that team has sent no lineup. An empty one counts as sent.
- **Borrowing.** The reply lists people for each of the team's unscored matches from Monday to Sunday,
  and a lineup may have up to that match's `max_borrowed` of them. The week's is the lowest on any of its
  days. `play_ups` is how often each played up in this division that season, before that match's day.
  `may_be_tied_first` warns that their earlier unscored matches would make them ineligible.
- **What only the organizer may record.** A captain's lineup gets 409 `opponents_player` if it names
  anyone on the opponent's roster on match day. Once match day is over, it gets 409 `needs_organizer` if it
  leaves out anyone who's ineligible in the saved lineup. A captain's score or walkover gets the same if it
  would tie someone, and so make them ineligible in another match that has a score or whose day has come.

## Limits
Nobody confirms a match, and a score may come at any time on match day or later.
- A first lineup may come late, even from a team that never turned up. Until match day is over, a captain
  may drop anyone.
- False lineups can tie someone for matches to come, or keep the opponent from borrowing them.
- A late score from the organizer can forfeit a team that followed the borrowing list.
- Verdicts and lists for matches to come can show that someone is leaving.
- A transfer waits only for the lineups of the team that the person leaves. So a backdated one can still
  forfeit another team that borrowed them, if its lineup isn't in yet.
- With 12,000 matches in one season and lineups of ten, some borrowing lists ran out of CPU time and got 500
  when eight or more captains asked at once.

## Upgrading
A database from before there were seasons opens with everything in the first one. Stop a build from
before walkovers before you start this one, since it can't use the database afterward.

## What's proved
The numbers in parentheses are those of the rules in NOTES.md. Each proof is about one request that doesn't
crash. It starts from the records that the request read, and ends at its answer or its decision to save.

- **Verdicts (1).** A player is eligible exactly when, on match day, they're employed, on the roster of a
  team that isn't sitting out, past any transfer wait, not tied to a stronger division, and either the team's
  own or lawfully borrowed within the limit.
- **Transfers (2).** A transfer puts the person on the new team for the rest of the spell that they left, and
  changes no other day. It changes no verdict or outcome in a match before its day, or in one that they aren't in.
- **Ties (3).** Someone who has played up too often is ineligible in every weaker division on every later day
  of that season.
- **Forfeits (4).** In a completed match, a side forfeits exactly when it fields an ineligible player or
  nobody, whatever its opponent did.
- **Standings (5).** A team's record counts each of its completed matches once, as the match's report shows it.
  Its place is one more than the number of teams ahead of it.
- **Borrowing (6).** A match's list has exactly the people whom the team may borrow. A lineup of its own
  eligible players, and people from the list up to the limit, is all eligible as long as the records don't change.
- **Access (7).** A route is the organizer's alone unless it's listed in src/main.stet. A captain can save only
  their own team's lineup, score or walkover, and only while the match has no score.
- **A captain's lineup (7, 9).** It's saved only if none of its players is on the opponent's roster on match
  day. Once match day is over, it's saved only if everyone whom it leaves out was eligible in that match.
- **A captain's score or walkover (8).** It's saved only if everyone who's eligible in its players' other past
  matches stays eligible, and then each of those matches ends as it did.
- **Walkovers (11).** One is saved only if the match had no score, the team had named a player and its
  opponent had named nobody.
- **Employment dates.** A match's report and its borrowing list show nothing of anyone's employment but whether
  it covers that match's day.

Some rules are checked on every call instead. A backdated transfer (2) judges the person's past matches again,
from its day on, and is refused if an eligible player would become ineligible. The database refuses overlapping
rosters, a person in both lineups, a match whose teams aren't both in its division that season, a match that's
entered twice, a draw, and a score without both lineups. A walkover needs just the lineup of the team that
turned up, and has to be 3-0 to that team.

## What's only tested
The tests run the real server on Postgres. Besides trying examples, they compare it with a plain model of the
rules over random leagues. These things are only tested:
- A request reads the right records and today's date, saves what was sent, and replies with the right JSON or
  error code. That includes finding the matches that a transfer, a score or a walkover could spoil.
- A lineup, a score or a walkover is accepted when it should be.
- The rules still hold when several requests come at once. Each race is tried in just some of its possible orders.
- A match counts in its own season (5), and a change to one season leaves the others as they were (10).
- A transfer waits for a missing lineup (12), and a team can't sit out once its players have appeared.
- A token signs in the right caller.
- A captain's other replies, and refusals, show no more of anyone's employment than the reports and lists do.
- A mistyped season is refused, the health check notices a database that's down, and old databases open.

`stet prove --thorough` checks the proofs, and `stet test --thorough --scripts` runs the tests. The second also
drives the built program through a large league, by test/large-league.py. With 480 people and 12,000 matches in
one season, the standings, a score, a walkover and a transfer each took under a second.
