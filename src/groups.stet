// What it means for a list of groups to sum up a list of records.
import ./pages { Code }

pub type Key = List<Code>

// `count` rows that have the same codes. A file's records are groups too, but in the base table
// many of them have the same key.
pub data Group { key: Key, count: Int }

pub spec fn has_key(records: [Group], key: Key) -> Bool {
  any record in records { record.key == key }
}

// The number of rows that have this key.
pub spec fn total(records: [Group], key: Key) -> Int {
  records.sum(record => if record.key == key { record.count } else { 0 })
}

// A bound of none leaves that side open.
pub spec fn is_in_stretch(key: Key, after: Key?, last: Key?) -> Bool {
  (after is not some(low) or key > low) and (last is not some(high) or key <= high)
}

pub spec fn is_in_order(groups: [Group]) -> Bool {
  every at in 0..groups.size {
    every earlier in 0..at { groups[earlier].key < groups[at].key }
  }
}

// Says that `groups` has each key of `records` that follows `after`, as far as `last`. Each is
// there once, in order, and with all of its rows.
pub spec fn sums_up(groups: [Group], records: [Group], after: Key?, last: Key?) -> Bool {
  is_in_order(groups)
    and (every group in groups {
      is_in_stretch(group.key, after, last)
        and has_key(records, group.key)
        and group.count == total(records, group.key)
    })
    and every record in records {
      if is_in_stretch(record.key, after, last) { has_key(groups, record.key) }
    }
}
