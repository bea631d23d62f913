# Notes

## Open questions
SPEC.md is a brief. This was decided as it says here, and the owner may want otherwise.

- **Are there seasons?** No. A database is one competition, a tie never ends, and a team that has
  matches stays in its division.

## Rules that must always hold
1. I'm judged by how things stood on match day: whether I was employed, whose roster I was on, and
   whether I was still waiting after a transfer.
2. A later transfer never makes my earlier appearance illegal.
3. Once I've played up too often, I'm tied to that division from then on.
4. A team that fields an ineligible player forfeits, even if its opponent did too, and a team that
   fields none is never made to forfeit for it.
5. Every completed match counts exactly once in each team's record, however often it's corrected.
6. If I'm told that I may borrow someone, then by the records so far it's legal to.
7. Only my captain or the organizer names my team's lineup, and only the organizer changes a
   completed match's lineups, score or day.
8. Nothing that a captain sends changes how a match that's already completed ended, even when several
   requests come at once.
9. A captain never saves a lineup with someone who, by the records so far, is on the opponent's roster
   on match day.

## Other rules
- Days are calendar days, and "today" is the day in UTC. A period includes its first and last day.
- A transfer waits 7 days, a lineup may borrow 2 players, and the 3rd match played up ties a person.
  The organizer may change those numbers while no match has a score. After that they're fixed.
- A person is on one roster at most on any day.
- A team may borrow an employee on another team's roster, in the same division or a weaker one, unless
  that team is the opponent.
- A tie forbids playing in any weaker division, even for one's own team. A tied person may still play
  in a stronger one. Matches played up are counted for each division separately.
- A person waits if they were on another team's roster on any of the last 7 days, so a short gap
  between rosters doesn't avoid it. While they wait, they can't play for anyone. A first roster has
  no wait.
- A match played up counts once it has a score, even if it was forfeited or the person was
  ineligible. The tie begins on the day after the match that caused it.
- If a lineup borrows too many, all of its borrowed players are ineligible.
- A captain's lineup is refused (409 `opponents_player`, with the person's id) if it names anyone on
  the opponent's roster on match day, whatever their verdict would be. That comes before
  `in_both_lineups`. The organizer may record such a lineup, and one that's already saved stays, even
  if a transfer or a new match day is what made it so.
- A lineup with any other ineligible player is accepted, since it records who played. Its reply says so.
- Nobody can be in both lineups of a match. The second lineup to name them is refused.
- An empty lineup means that the team didn't turn up, and it forfeits.
- A match is completed by its score, which needs both lineups and can't come before match day.
  Either captain may give it, at any time on match day or later, and that fixes both lineups. Nobody
  confirms a match. There are no draws.
- Two teams meet once a day at most.
- A transfer gets `already_on_team` whenever the person is on that team's roster on its day. Otherwise
  it needs a roster spell that began before its day, or it gets `not_rostered`. On a spell's first day,
  the message says to correct the roster instead. The new spell ends when the old one would have.
- A "later" transfer is one that's dated later, or recorded later. It has no effect before its date, and
  a backdated one is refused if it would make a past appearance illegal. To say that a roster really
  was wrong, the organizer corrects the roster, which can cause forfeits.
- A backdated transfer may lift a forfeit or undo a tie.
- A "past appearance" is any lineup for today or earlier, scored or not, and any that has a score,
  whatever the clock says.
- A captain's score is refused (409 `needs_organizer`) if it would make a player who's eligible now
  ineligible in a past appearance in another match, whoever they played for. That comes after a score's
  other refusals, and names such a match. The organizer may give the score.
- A tie that reaches only matches still to come doesn't stop a score. So a false lineup can tie someone
  for those, until the organizer corrects it.
- A backdated transfer is also refused if scores that are still to come could, because of it, tie the
  person in time to spoil a past appearance.
- Changing a division's tier, or the division of a team with no matches, is a correction: it applies
  to past matches too.
- A captain may send a completed match's score again, but not a different one.
- Captains have no rate limit.
- A token that's been replaced starts no new request. One that's under way has about 2 s to finish.
- Only the organizer sees employment dates. A captain sees just the verdicts that follow from them.
