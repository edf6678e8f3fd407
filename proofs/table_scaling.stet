// Lemmas about scaling a table.

part of calltree

proof fn table_scaling_is_close<L: Key + Ordered + Copy + Owned>(
  scaled: LabelTable<L>,
  source: LabelTable<L>,
  fraction: Fraction,
) {
  require scaled.is_scaling_of(source, fraction)
  claim scaled.is_close_to(source, fraction)

  each_share_is_close(
    fraction,
    scaled.caller_positions,
    listing_rows(scaled.calls, :callers),
    shares_on(source.calls, :callers),
    shares_on(scaled.calls, :callers),
  )
  each_share_is_close(
    fraction,
    scaled.callee_positions,
    listing_rows(scaled.calls, :callees),
    shares_on(source.calls, :callees),
    shares_on(scaled.calls, :callees),
  )
}

// A share that has a key is in that key's group.
proof fn each_share_is_close(
  fraction: Fraction,
  groups: [List<Size>],
  keys: [Size?],
  parts: [Int],
  shares: [Int],
) {
  require are_positions(groups, keys, groups.size),
    are_keys(keys, parts.size, groups.size),
    shares.size == parts.size
  require every group in groups {
    fraction.is_fair(picked(parts, group), picked(shares, group))
  }

  claim every at, key in keys { key is none or fraction.is_close(parts[at], shares[at]) } by {
    if key is some(number) {
      group = groups[number]
      prove group.find_where(other => other == at) is some(i)
        and fraction.is_close(picked(parts, group)[i], picked(shares, group)[i])
    }
  }
}
