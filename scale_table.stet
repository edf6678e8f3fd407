// Scales a table by a fraction.

part of calltree

// Returns a table with the same rows, callers and callees, and each number times the fraction. Each
// is rounded down or up, so that the self weights and the shares still add up. A scaled tree's
// table is no substitute, since its rows add up the rounding of all their nodes.
pub fn LabelTable.scaled(self, numerator: Weight, denominator: Weight) -> LabelTable<L>
    fails ScaleError {
  if denominator == 0 { fail ScaleError.zero_denominator }
  fraction = Fraction { numerator, denominator }

  // A row's total can only be above the grand total if the table has been scaled before.
  if not fraction.fits(@grand_total()) or not @totals.all(total => fraction.fits(total)) {
    fail ScaleError.too_heavy
  }

  var self_weights =
    fraction.apportion([@root_self_weight] + @self_weights, fraction.round(@grand_total()))
  root_self_weight = self_weights.remove(0)
  totals = List<Weight>.filled_by(@totals.size, row => {
    fraction.round_total(@totals[row], @self_weights[row], self_weights[row])
  })

  // The calls are in the order that the tree had them, which mustn't decide a tie.
  calls_to = each_sorted(@calls_to, @calls.map(weighed => weighed.call.caller else -1))
  calls_from = each_sorted(@calls_from, @calls.map(weighed => Int(weighed.call.callee)))
  caller_shares =
    fraction.apportion_groups(@calls.map(weighed => weighed.caller_share), calls_to, totals)
  callee_shares = fraction.apportion_groups(
    @calls.map(weighed => weighed.callee_share),
    calls_from,
    List<Weight>.filled_by(totals.size, row => totals[row] - self_weights[row]),
  )

  calls = List.filled_by(@calls.size, at => WeighedCall {
    call: @calls[at].call,
    total: fraction.round(@calls[at].total),
    caller_share: caller_shares[at],
    callee_share: callee_shares[at],
  })

  LabelTable {
    labels: @labels,
    self_weights,
    totals,
    root_self_weight,
    calls,
    calls_to,
    calls_from,
  }
}

// Sorts each list of positions by the keys that are at those positions.
fn each_sorted(groups: [List<Size>], keys: [Int]) -> List<List<Size>> {
  groups.map(group => group.sorted_by(at => keys[at]))
}
