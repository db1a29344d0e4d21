// The counting behind search.stet's claims.

part of search

// A list is the conditions before one of them, that one, and those after it.
spec fn splits_at(vector: [u8], conditions: [Condition], at: Int, m: Modulus) -> Bool {
  require 0 <= at < conditions.size

  (before, through, after) = (conditions[..at], conditions[..at + 1], conditions[at + 1..])
  is_met = conditions[at].is_met(vector, m)
  broken(vector, through, m) == broken(vector, before, m) + Int(not is_met)
    and broken(vector, conditions, m) == broken(vector, through, m) + broken(vector, after, m)
    and meets_all(vector, through, m) == (meets_all(vector, before, m) and is_met)
    and meets_all(vector, conditions, m)
      == (meets_all(vector, through, m) and meets_all(vector, after, m))
}

spec fn meets_group(
  vector: [u8],
  conditions: [Condition],
  group: Int,
  group_count: Int,
  m: Modulus,
) -> Bool {
  group_count > 0 and every at in 0..conditions.size {
    if at % group_count == group { conditions[at].is_met(vector, m) }
  }
}

// How many of the first `count` conditions are broken, and lie in one of the first few groups.
spec fn broken_in_groups(
  vector: [u8],
  conditions: [Condition],
  count: Int,
  groups: Int,
  group_count: Int,
  m: Modulus,
) -> Int {
  require group_count > 0, count <= conditions.size
  claim result >= 0

  if count <= 0 { return 0 }
  at = count - 1
  broken_in_groups(vector, conditions, at, groups, group_count, m)
    + Int(at % group_count < groups and not conditions[at].is_met(vector, m))
}

proof fn next_group_adds(
  vector: [u8],
  conditions: [Condition],
  count: Int,
  group: Int,
  group_count: Int,
  m: Modulus,
) {
  require group_count > 0, 0 <= count <= conditions.size
  decreases count
  claim broken_in_groups(vector, conditions, count, group + 1, group_count, m)
    >= broken_in_groups(vector, conditions, count, group, group_count, m) + Int(any at in 0..count {
      at % group_count == group and not conditions[at].is_met(vector, m)
    })

  if count > 0 {
    next_group_adds(vector, conditions, count - 1, group, group_count, m)
  }
}

// The pigeonhole principle.
proof fn some_group_is_met(vector: [u8], conditions: [Condition], group_count: Int, m: Modulus) {
  require group_count > 0
  claim if every group in 0..group_count {
    not meets_group(vector, conditions, group, group_count, m)
  } {
    broken(vector, conditions, m) >= group_count
  }

  if every group in 0..group_count { not meets_group(vector, conditions, group, group_count, m) } {
    prove every groups in 0..group_count + 1 {
      broken_in_groups(vector, conditions, conditions.size, groups, group_count, m) >= groups
    } by {
      next_group_adds(vector, conditions, conditions.size, groups - 1, group_count, m)
      prove groups == 0 or not meets_group(vector, conditions, groups - 1, group_count, m)
    }
  }
}
