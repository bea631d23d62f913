# Notes

## Open questions
None.

## Rules that must always hold
1. I'm judged by how things stood on match day: whether I was employed, whose roster I was on, and
   whether I was still waiting after a transfer.
2. A later transfer never makes my earlier appearance illegal.
3. Once I've played up too often, I'm tied to that division for the rest of that season.
4. A team that fields an ineligible player forfeits, even if its opponent did too, and a team that
   fields none is never made to forfeit for it.
5. Every completed match counts exactly once for each of its teams, in its own season and no other,
   however often it's corrected, and even when several requests come at once.
6. If I'm told that I may borrow someone, then by the records so far it's legal to.
7. Only my captain or the organizer names my team's lineup, and only the organizer changes a
   completed match's lineups, score or day.
8. Nothing that a captain sends changes how a match that's already completed ended, even when several
   requests come at once.
9. A captain never saves a lineup with someone who, by the records so far, is on the opponent's roster
   on match day.
10. Starting or removing a season, or changing its numbers, teams' divisions or matches, never changes
    a verdict, an outcome or a team's record or place in another season.
11. A walkover counts exactly once for each of its teams, however often it's claimed.
12. A walkover is never saved against a team that has named a player, even when both requests come at
    once.
13. A transfer never takes me off my team's roster for an unscored match whose day has come, while my
    team's lineup is missing.
14. No captain's score or walkover makes an eligible past appearance illegal, even when several requests
    come at once.
15. Once match day is over, only the organizer takes an ineligible player out of a lineup.

## Other rules
- Days are calendar days, and "today" is the day in UTC. A period includes its first and last day.
- A season runs until the day before the next begins. The first has no first day, and can't be removed.
- A new season begins after the latest began (or 409 `out_of_order`), and after every match (or 409
  `has_matches`). It starts with a copy of the latest's numbers and teams' divisions. Only the latest
  can be removed (or `out_of_order`), and only while it has no matches (or `has_matches`).
- People, employment, rosters, names, tokens and divisions' tiers are shared by all seasons.
- In each season a team has a division, or sits out. A new team sits out the other seasons that exist.
  Changing its division or sitting it out gets 409 `has_matches` if it has a match in that season.
- After that, sitting a team out gets 409 `players_appeared` if anyone made a past appearance in that
  season, legal or not, on a day when they were on its roster. A team that sits out already gets 204.
- A team that sits out has no line in the standings. Its players are `not_rostered`, unless they're
  `not_employed`, and their appearances aren't played up. They still transfer, and wait, as usual.
- Renaming a team takes a division too, so a team that sits out is renamed through a season that it
  plays in.
- A match's teams share a division in the season of its day (or 409 `different_divisions`). It can't be
  moved into another season (409 `other_season`, after a move's other refusals). An old season's
  matches can still be added, scored and corrected.
- A match is judged by its own season's numbers and divisions, including the division of a player's own
  team. So are the checks on backdated transfers and on captains' scores and walkovers.
- At first a transfer waits 7 days, a lineup may borrow 2 players, and the 3rd match played up ties a
  person. The organizer may change a season's numbers, except while one of its own matches has a score.
- A person is on one roster at most on any day.
- A team may borrow an employee on another team's roster, in the same division or a weaker one, unless
  that team is the opponent.
- A tie forbids playing in any weaker division, even for one's own team. A tied person may still play
  in a stronger one. Matches played up are counted for each division and each season separately.
- A person waits if they were on another team's roster on any of the last 7 days, so a short gap
  between rosters doesn't avoid it. While they wait, they can't play for anyone. A first roster has
  no wait. A wait carries over into a new season, by the number in force on match day.
- A match played up counts once it has a score, even if it was forfeited, it was a walkover or the person
  was ineligible. The tie begins on the day after the match that caused it.
- If a lineup borrows too many, all of its borrowed players are ineligible.
- A captain's lineup is refused (409 `opponents_player`, with the person's id) if it names anyone on
  the opponent's roster on match day, whatever their verdict would be. That comes before
  `in_both_lineups`. The organizer may record such a lineup, and one that's already saved stays, even
  if a transfer or a new match day is what made it so.
- A lineup with any other ineligible player is accepted, since it records who played. Its reply says so.
- Once match day is over, a captain's lineup gets 409 `needs_organizer`, with the person's id, if it leaves
  out anyone who's ineligible in the team's saved lineup, by the records so far. That comes after a
  lineup's other refusals. The organizer may make the change.
- Nobody can be in both lineups of a match. The second lineup to name them is refused.
- An empty lineup means that the team didn't turn up, and it forfeits.
- A match is completed by its score, which needs both lineups and can't come before match day.
  Either captain may give it, at any time on match day or later, and that fixes both lineups. Nobody
  confirms a match. There are no draws.
- A walkover completes a match too, with a score of 3-0. The team that turned up claims it, through its
  captain or the organizer. The absent team forfeits, and its lineup stays as it was: missing, or empty.
  The claiming team's players are judged as usual, so it forfeits too if one is ineligible.
- Claiming the same walkover again changes nothing. Any other claim gets the first of these 409s:
  `has_score` if the match is completed, `too_early` until match day is over, `lineup_missing` unless the
  team has named a player, `opponent_named` if the opponent has, and for a captain, `needs_organizer`
  wherever their score would get it.
- A match that was given an ordinary score isn't a walkover, even if that's 3-0 against an empty lineup.
- The organizer corrects a walkover like any completed match. Removing its score undoes it. It becomes
  an ordinary match once the absent team is given a player, which keeps the 3-0, or once it has a
  different score, which needs both lineups. A claim then gets `has_score`.
- Two teams meet once a day at most.
- A transfer gets `already_on_team` whenever the person is on that team's roster on its day. Otherwise
  it needs a roster spell that began before its day, or it gets `not_rostered`. On a spell's first day,
  the message says to correct the roster instead. The new spell ends when the old one would have.
- A "later" transfer is one that's dated later, or recorded later. It has no effect before its date, and
  a backdated one is refused if it would make a past appearance illegal. To say that a roster really
  was wrong, the organizer corrects the roster, which can cause forfeits.
- After its other refusals, a transfer gets 409 `lineup_missing` if the team that the person leaves has
  sent no lineup for an unscored match, today or earlier, on a day that the transfer takes them off its
  roster. An empty lineup counts as sent. The message names the earliest such match, in any season.
- A backdated transfer may lift a forfeit or undo a tie.
- A "past appearance" is any lineup for today or earlier, scored or not, and any that has a score,
  whatever the clock says.
- A captain's score is refused (409 `needs_organizer`) if it would make a player who's eligible now
  ineligible in a past appearance in another match, whoever they played for. That comes after a score's
  other refusals, and names such a match. The organizer may give the score.
- A tie that reaches only matches still to come doesn't stop a score or a walkover. So a false lineup can
  tie someone for those, until the organizer corrects it.
- A backdated transfer is also refused if scores that are still to come could, because of it, tie the
  person in time to spoil a past appearance.
- Changing a division's tier is a correction: it applies to past matches too, in every season. Changing
  a team's division, or sitting it out, applies to the whole of that one season.
- In a week that spans seasons, each match's borrowing list and `max_borrowed` go by its own season. The
  week's `max_borrowed` is the lowest in force on any of its days, whether or not they have a match.
- A captain may send a completed match's score again, but not a different one.
- Captains have no rate limit.
- A token that's been replaced starts no new request. One that's under way has about 2 s to finish.
- Only the organizer sees employment dates. A captain sees just the verdicts that follow from them.
