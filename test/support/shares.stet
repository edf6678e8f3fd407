// A rule of every table, which the unit tests check as well as the large ones.

import calltree { LabelRow }

pub fn shares_add_up<L: Key + Ordered + Copy + Owned>(row: LabelRow<L>) -> Bool {
  row.callers().sum(caller => caller.share) == row.total()
    and row.self_weight() + row.callees().sum(callee => callee.share) == row.total()
}
