// The harm that a forfeit must never do, whatever score the rules come to give it.
part of results

// A team never gains by its own offense, or loses by its opponent's.
pub proof fn forfeits_are_fair(own: Side, other: Side) {
  spec counted = outcome(own, other)
  claim if not is_legal(own) { counted.sets_won == 0 and counted.sets_lost >= other.sets }
  claim if is_legal(own) {
    counted.sets_won >= own.sets and counted.sets_lost <= other.sets
  }
}
