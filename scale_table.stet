// Scales a table by a fraction.

part of calltree

// Returns a table with the same rows, callers and callees, and each number times the fraction. Each
// is rounded down or up, so that the self weights and the shares still add up. A scaled tree's
// table is no substitute, since its rows add up the rounding of all their nodes.
pub fn LabelTable.scaled(self, numerator: Weight, denominator: Weight) -> LabelTable<L>
    fails ScaleError {
  claim never panics
  claim fails
    == (denominator == 0 or any total in [@grand_total()] + @totals {
      total * numerator > Int.max_value() * denominator
    })

  claim if fails error { (error is :zero_denominator) == (denominator == 0) }
  claim if succeeds {
    result.is_scaling_of(self, Fraction { numerator, denominator })
  }

  // However it's rounded, no row or call comes or goes, and no number is a whole unit out.
  claim if succeeds {
    result.is_close_to(self, Fraction { numerator, denominator })
  }

  if denominator == 0 { fail ScaleError.zero_denominator }
  fraction = Fraction { numerator, denominator }

  // A row's total can only be above the grand total if the table has been scaled before.
  grand_total = @root_self_weight + @self_weights.sum()
  if not fraction.fits(grand_total) or not @totals.all(total => fraction.fits(total)) {
    fail ScaleError.too_heavy
  }

  (root_self_weight, self_weights) = @scaled_self_weights(fraction, fraction.round(grand_total))
  totals = @scaled_totals(fraction, self_weights)
  caller_positions = @positions_in_tie_order(:callers)
  caller_shares = @scaled_shares(fraction, :callers, caller_positions, totals)

  // A row's callees share what its self weight leaves of its total.
  rests = List<Weight>.filled_by(totals.size, row => totals[row] - self_weights[row])
  callee_positions = @positions_in_tie_order(:callees)
  callee_shares = @scaled_shares(fraction, :callees, callee_positions, rests)
  calls = @scaled_calls(fraction, caller_shares, callee_shares)
  scaled = LabelTable {
    labels: @labels,
    self_weights,
    totals,
    root_self_weight,
    calls,
    caller_positions,
    callee_positions,
  }

  prove scaled.is_scaling_of(self, fraction)
  proof table_scaling_is_close(scaled, self, fraction)
  scaled
}

// Returns the root's self weight, and the rows'.
fn LabelTable.scaled_self_weights(
  self,
  fraction: Fraction,
  scaled_total: Weight,
) -> (Weight, List<Weight>) {
  proved require fraction.is_close(@grand_total(), scaled_total)
  claim never panics
  claim result.1.size == @labels.size and result.0 + result.1.sum() == scaled_total
  claim fraction.is_fair([@root_self_weight] + @self_weights, [result.0] + result.1)
  claim every row, weight in result.1 { fraction.is_close(@self_weights[row], weight) }

  shares = fraction.apportion([@root_self_weight] + @self_weights, scaled_total)
  prove [shares[0]] + shares[1..] == shares
  (shares[0], copy shares[1..])
}

fn LabelTable.scaled_totals(self, fraction: Fraction, self_weights: [Weight]) -> List<Weight> {
  proved require self_weights.size == @labels.size
  proved require every row, total in @totals {
    fraction.fits(total) and fraction.is_close(@self_weights[row], self_weights[row])
  }

  claim never panics
  claim result.size == @labels.size
  claim every row, total in result {
    fraction.is_total_around(@totals[row], @self_weights[row], self_weights[row], total)
  }

  List<Weight>.filled_by(@totals.size, row => {
    fraction.round_total(@totals[row], @self_weights[row], self_weights[row])
  })
}

// Sorts each row's calls on one side by their tie ranks. A tree's own table has them in the order
// that the tree did, which mustn't decide a tie.
fn LabelTable.positions_in_tie_order(self, side: Side) -> List<List<Size>> {
  claim never panics
  claim are_positions(result, listing_rows(@calls, side), @labels.size)
    and are_groups(result, @calls.size)
  claim every row, listed in result {
    is_rising(picked(tie_ranks(@calls, side), listed))
      and sum_of_shares(@calls, side, listed)
        == sum_of_shares(@calls, side, @positions_on(side)[row])
  }

  sorted = each_sorted(@positions_on(side), @calls.map(weighed => weighed.tie_rank(side)))
  proof same_positions(
    @positions_on(side),
    sorted,
    listing_rows(@calls, side),
    shares_on(@calls, side),
  )
  sorted
}

// Returns each call's scaled share on one side. For each row, `lists` has its calls, and `sums` has
// what their shares must add up to.
fn LabelTable.scaled_shares(
  self,
  fraction: Fraction,
  side: Side,
  lists: [List<Size>],
  sums: [Weight],
) -> List<Weight> {
  proved require are_groups(lists, @calls.size) and sums.size == lists.size
  proved require every row, listed in lists {
    is_rising(picked(tie_ranks(@calls, side), listed))
      and fraction.is_close(sum_of_shares(@calls, side, listed), sums[row])
  }

  claim never panics
  claim result.size == @calls.size and are_fair_shares(fraction, @calls, side, lists, result)
  claim every row, listed in lists { picked(result, listed).sum() == sums[row] }

  fraction.apportion_groups(@calls.map(weighed => weighed.share(side)), lists, sums)
}

fn LabelTable.scaled_calls(
  self,
  fraction: Fraction,
  caller_shares: [Weight],
  callee_shares: [Weight],
) -> List<WeighedCall> {
  proved require fraction.error(@grand_total(), Int.max_value()) >= 0
    and caller_shares.size == callee_shares.size == @calls.size
  claim never panics
  claim result.size == @calls.size and every at, weighed in result {
    weighed.call == @calls[at].call and fraction.is_nearest(@calls[at].total, weighed.total)
  }

  claim shares_on(result, :callers) == caller_shares
  claim shares_on(result, :callees) == callee_shares

  prove every weighed in @calls { fraction.fits(weighed.total) } by {
    mul_monotonic(weighed.total, @grand_total(), fraction.numerator)
  }

  List.filled_by(@calls.size, at => WeighedCall {
    call: @calls[at].call,
    total: fraction.round(@calls[at].total),
    caller_share: caller_shares[at],
    callee_share: callee_shares[at],
  })
}

// The table has the source's rows and calls, and each number is less than a unit from its exact
// value. The root has no row, so nothing shows its callees' shares.
spec fn LabelTable.is_close_to(self, source: LabelTable<L>, fraction: Fraction) -> Bool {
  @labels == source.labels
    and @calls.size == source.calls.size
    and fraction.is_close(source.root_self_weight, @root_self_weight)
    and (every row in 0..@labels.size {
      fraction.is_close(source.self_weights[row], @self_weights[row])
        and fraction.is_close(source.totals[row], @totals[row])
    })
    and every at, weighed in @calls {
      before = source.calls[at]
      weighed.call == before.call
        and fraction.is_close(before.total, weighed.total)
        and fraction.is_close(before.caller_share, weighed.caller_share)
        and (weighed.call.caller is none
          or fraction.is_close(before.callee_share, weighed.callee_share))
    }
}

// The table has the source's rows and calls, and each number is rounded as README.md says.
spec fn LabelTable.is_scaling_of(self, source: LabelTable<L>, fraction: Fraction) -> Bool {
  @labels == source.labels
    and @calls.size == source.calls.size
    and fraction.is_nearest(source.grand_total(), @grand_total())
    and fraction.is_fair(
      [source.root_self_weight] + source.self_weights,
      [@root_self_weight] + @self_weights,
    )
    and (every row, total in @totals {
      fraction.is_total_around(
        source.totals[row],
        source.self_weights[row],
        @self_weights[row],
        total,
      )
    })
    and (every at, weighed in @calls {
      weighed.call == source.calls[at].call
        and fraction.is_nearest(source.calls[at].total, weighed.total)
    })
    and are_fair_shares(
      fraction,
      source.calls,
      :callers,
      @caller_positions,
      shares_on(@calls, :callers),
    )
    and are_fair_shares(
      fraction,
      source.calls,
      :callees,
      @callee_positions,
      shares_on(@calls, :callees),
    )
}

// Each row's calls are listed by their tie ranks, and their shares are scaled fairly in that order.
spec fn are_fair_shares(
  fraction: Fraction,
  calls: [WeighedCall],
  side: Side,
  lists: [List<Size>],
  scaled: [Int],
) -> Bool {
  every listed in lists {
    is_rising(picked(tie_ranks(calls, side), listed))
      and fraction.is_fair(picked(shares_on(calls, side), listed), picked(scaled, listed))
  }
}
