// Looks at a call from either of its ends, so that what's the same for both is written once.

part of calltree

// A row has two lists of calls. Each call is among its callee's callers and its caller's callees.
type Side = callers | callees

// Returns the row that lists the call on this side. The root has no row to list its callees.
fn WeighedCall.listing_row(self, side: Side) -> Size? {
  match side {
    :callers => @call.callee
    :callees => @call.caller
  }
}

// Returns the call's share of that row's total.
fn WeighedCall.share(self, side: Side) -> Weight {
  match side {
    :callers => @caller_share
    :callees => @callee_share
  }
}

// Among one row's callers or callees, a tie goes to the lowest rank. That's the root and then the
// labels in order, so a label's rank is its row, and the root's is below every row.
fn WeighedCall.tie_rank(self, side: Side) -> Int {
  match side {
    :callers => @call.caller else root_rank
    :callees => @call.callee
  }
}

const root_rank = -1

// The claims use these in place of the methods above, so that one slip can't change both.
spec fn listing_rows(calls: [WeighedCall], side: Side) -> [Size?] {
  match side {
    :callers => calls.map(weighed => some(weighed.call.callee))
    :callees => calls.map(weighed => weighed.call.caller)
  }
}

spec fn shares_on(calls: [WeighedCall], side: Side) -> [Int] {
  match side {
    :callers => calls.map(weighed => weighed.caller_share)
    :callees => calls.map(weighed => weighed.callee_share)
  }
}

spec fn tie_ranks(calls: [WeighedCall], side: Side) -> [Int] {
  match side {
    :callers => calls.map(weighed => weighed.call.caller else -1)  // The root is before row 0.
    :callees => calls.map(weighed => weighed.call.callee)
  }
}

// The sum of the shares of the calls that are at these positions.
spec fn sum_of_shares(calls: [WeighedCall], side: Side, listed: [Size]) -> Int {
  picked(shares_on(calls, side), listed).sum()
}
