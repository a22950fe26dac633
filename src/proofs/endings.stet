// How a circle's endings add up, one outcome at a time.
part of plans

// The probabilities of the first few outcomes, added up.
pub spec fn share_of_first(event: Fork, count: Int) -> Exactly {
  require 0 <= count <= event.branches.size

  odds.total(event.branches.map(outcome => outcome.probability)[..count])
}

// The endings are those at the start, and those of the first few outcomes.
spec fn has_added_first(
  event: Fork,
  afterward: [Plan],
  spent: Exactly,
  chance: Exactly,
  count: Int,
  start: [Result],
  endings: [Result],
) -> Bool {
  require 0 <= count <= event.branches.size, afterward.size == event.branches.size

  total_chance(endings) == plus(total_chance(start), times(chance, share_of_first(event, count)))
    and average(endings)
      == plus(average(start), times(chance, worth_of_first(event, afterward, spent, count)))
    and every max_loss: Fraction? {
      are_affordable(endings, max_loss)
        == (are_affordable(start, max_loss) and every at in 0..count {
          if can_happen(event.branches[at]) {
            keeps_limit_after(event.branches[at], afterward[at], spent, max_loss)
          }
        })
    }
}

proof fn nothing_is_added_yet(chance: Exactly, start: [Result]) {
  spec nothing = times(chance, whole_number(0))
  claim plus(total_chance(start), nothing) == total_chance(start)
  claim plus(average(start), nothing) == average(start), times(chance, whole_number(1)) == chance

  exact.zero_and_one_change_nothing(chance)
  exact.zero_and_one_change_nothing(total_chance(start))
  exact.zero_and_one_change_nothing(average(start))
}

proof fn outcome_adds_its_part(
  event: Fork,
  afterward: [Plan],
  spent: Exactly,
  chance: Exactly,
  at: Int,
  start: [Result],
) {
  require 0 <= at < event.branches.size, afterward.size == event.branches.size

  spec share = event.branches[at].probability.exactly()
  spec worth = worth_after(event.branches[at], afterward[at], spent)
  spec shares_before = share_of_first(event, at)
  spec worth_before = worth_of_first(event, afterward, spent, at)
  claim plus(shares_before, whole_number(0)) == shares_before
  claim plus(plus(total_chance(start), times(chance, shares_before)), times(chance, share))
    == plus(total_chance(start), times(chance, plus(shares_before, share)))
  claim plus(plus(average(start), times(chance, worth_before)), times(times(chance, share), worth))
    == plus(average(start), times(chance, plus(worth_before, times(share, worth))))

  exact.zero_and_one_change_nothing(shares_before)
  exact.scaled_sum_grows(total_chance(start), chance, shares_before, share)
  exact.scaled_sum_grows(average(start), chance, worth_before, times(share, worth))
  exact.times_associates(chance, share, worth)
}
