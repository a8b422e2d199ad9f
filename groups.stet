// Sums up a batch in one pass, for `fit_rice` and `rough_fit`, as fewer than 1,000 groups.
//
// A group has the values with the same length and the same five leading bits. A quotient that isn't
// escaped has at most five bits, so any Rice code escapes them all, or gives them all one length.

part of golomb

// The number of values in some part of a batch, and the bits they'd take if all were escaped.
data Totals { count: Size = 0, escape_bits: Int = 0 }

// The groups are numbered in the order of their values.
type GroupIndex = Int where 0 <= it < group_count

const group_count = 976

fn group_index(value: u64) -> GroupIndex {
  dropped = (value >> 5).bit_width()
  16 * dropped + Int(value >> dropped)
}

fn lowest_in_group(index: GroupIndex) -> u64 {
  claim group_index(result) == index

  dropped = max(index / 16 - 1, 0)
  u64(index - 16 * dropped) << dropped
}

// Returns each group's totals, up to the last group that isn't empty.
inline fn totals_by_group(values: [u64]) -> List<Totals> {
  claim result.size <= group_count
  claim every totals in result {
    totals.count <= values.size and 0 <= totals.escape_bits <= 101 * totals.count
  }

  claim every shift in 0..64 { table_bits(result, shift) == rice_bits(values, shift) }

  var table = List<Totals>()
  for at, value in values {
    invariant every totals in table {
      totals.count <= at and 0 <= totals.escape_bits <= 101 * totals.count
    }

    invariant every shift in 0..64 { table_bits(table, shift) == rice_bits(values[..at], shift) }

    index = group_index(value)
    spec before = table
    if index >= table.size { table.grow_to(index + 1, Totals {}) }
    prove every shift in 0..64 { table_bits(table, shift) == table_bits(before, shift) } by {
      empty_groups_add_nothing(before, table, shift)
    }

    spec grown = table
    Totals { count, escape_bits } = table[index]
    table[index] = Totals { count: count + 1, escape_bits: escape_bits + escape_bit_count(value) }
    prove every shift in 0..64 {
      table_bits(table, shift) == table_bits(grown, shift) + rice_bit_count(value, shift)
    } by {
      joining_adds_own_bits(grown, table, value, shift)
    }
  }

  table
}
