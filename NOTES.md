# Notes

## Open questions
None.

## Rules that must always hold
1. I'm judged by how things stood on match day: whether I was employed, whose roster I was on, and
   whether I was still waiting after a transfer.
2. A later transfer never makes my earlier appearance illegal.
3. Once I've played up too often, I'm tied to that division for the rest of that season.
4. A team that fields an ineligible player forfeits, even if its opponent did too, and a team that
   fields none is never made to forfeit for it.
5. Every completed match, including a walkover, counts exactly once for each of its teams, in its own
   season and no other. That holds however often it's claimed or corrected, and even when several
   requests come at once.
6. If I'm told that I may borrow someone, then by the records so far it's legal to.
7. Only my captain or the organizer names my team's lineup. Only the organizer changes a completed match's
   lineups, score or day, or takes an ineligible player out of a lineup once match day is over.
8. Nothing that a captain sends changes how a completed match ended, and no captain's score or walkover
   makes an eligible past appearance illegal. Both hold even when several requests come at once.
9. A captain never saves a lineup with someone who, by the records so far, is on the opponent's roster
   on match day.
10. Starting or removing a season, or changing its numbers, teams' divisions or matches, never changes
    a verdict, an outcome or a team's record or place in another season.
11. A walkover is never saved against a team that has named a player, even when both requests come at
    once.
12. A transfer never takes me off my team's roster for an unscored match whose day has come, while my
    team's lineup is missing.

## Other rules
These add to what SPEC.md and README.md give. Each code in parentheses comes with a 409.

### Days and seasons
- Days are calendar days, and "today" is the day in UTC. A period includes its first and last day.
- A "past appearance" is any lineup for today or earlier, scored or not, and any that has a score,
  whatever the clock says.
- A season runs until the day before the next begins, and the first has no first day. A new one begins
  after the latest began (`out_of_order`), and after every match (`has_matches`). Removing one gets the same
  codes if it's the first or isn't the latest, or if it has matches.
- People, employment, rosters, names, tokens and divisions' tiers are shared by all seasons. So changing a
  tier is a correction that reaches past matches in every season.
- A match is always judged by its own season's numbers and divisions, including the division of a player's
  own team. The numbers can't change while one of that season's matches has a score (`league_started`).
- A match's teams share a division in the season of its day (`different_divisions`), and meet once a day at
  most. Leaving that season is the last reason to refuse a move (`other_season`).

### Teams
- A new team sits out the other seasons that exist. Changing a team's division, or sitting it out, applies to
  the whole of one season, and is refused if it has a match there (`has_matches`).
- After that, sitting a team out is refused if anyone made a past appearance in that season, legal or not, on
  a day when they were on its roster (`players_appeared`). A team that sits out already gets 204.
- A team that sits out has no line in the standings. Its players are `not_rostered`, unless they're
  `not_employed`, and their appearances aren't played up. Renaming it takes a division too, so that's done
  through a season that it plays in.
- A token that's been replaced starts no new request. One that's under way has about 2 s to finish.

### Who may play
- A team may borrow an employee on another team's roster, in the same division or a weaker one, unless
  that team is the opponent. If a lineup borrows too many, all of its borrowed players are ineligible.
- A person can't play for anyone if they were on another team's roster, even one that sits out, on any day of
  the wait before the match. So a short gap between rosters doesn't avoid the wait, and a first roster has
  none. A wait carries over into a new season, by the number in force on match day.
- A match played up counts once it has a score, even if it was forfeited, it was a walkover or the person
  was ineligible. Each division and each season has its own count.
- A tie begins on the day after the match that caused it. It forbids playing in any weaker division, even for
  one's own team, but not in a stronger one.

### Lineups, scores and walkovers
- A lineup is refused first for an opponent's player, whatever their verdict would be, then for anyone who's
  in the other lineup (`in_both_lineups`), and last for an ineligible player who's left out. The first and
  the last give the person's id, and go by the records so far.
- Any other lineup is accepted, even with an ineligible player, since it records who played. One that's
  saved stays, even if a transfer or a new match day puts one of its players on the opponent's roster.
- An empty lineup means that the team didn't turn up, and it forfeits.
- A captain may send a completed match's score again, but not a different one.
- `needs_organizer` is the last reason to refuse a score or a walkover. It counts anyone who's eligible now,
  whoever they played for, and names a match that would be spoiled.
- A walkover leaves the absent team's lineup missing or empty. A team that claims one with an ineligible
  player forfeits too.
- A walkover becomes an ordinary match once the absent team is given a player, which keeps the 3-0, or once
  it has a different score, which needs both lineups. Claiming an ordinary match gets `has_score`, even if
  it's 3-0 against an empty lineup.

### Transfers
- A transfer is refused first if the person is on that team's roster on its day (`already_on_team`), and then
  unless they're in a spell that began before that day (`not_rostered`). On a spell's first day, the message
  says to correct the roster instead. The new spell ends when the old one would have.
- A "later" transfer is one that's dated later, or recorded later. A backdated one may lift a forfeit or undo
  a tie. To say that a roster really was wrong, the organizer corrects the roster, which can cause forfeits.
- A backdated transfer also gets `earlier_appearance` if scores that are still to come could, because of it,
  tie the person in time to spoil a past appearance.
- A transfer's `lineup_missing` names the earliest match that lacks the lineup, in any season.
