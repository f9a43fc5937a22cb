// What it means for a list of groups to sum up a list of records.
import ./pages { Code }

pub type Key = List<Code>

// `count` rows that have the same codes. A file's records are groups too, but in the base table
// many of them have the same key.
pub data Group { key: Key, count: Int }

pub spec fn has_key(records: [Group], key: Key) -> Bool {
  any record in records { record.key == key }
}

// The number of rows that have this key.
pub spec fn total(records: [Group], key: Key) -> Int {
  records.sum(record => if record.key == key { record.count } else { 0 })
}

// A bound of none leaves that side open.
pub spec fn is_in_stretch(key: Key, after: Key?, last: Key?) -> Bool {
  (after is not some(low) or key > low) and (last is not some(high) or key <= high)
}

pub spec fn is_in_order(groups: [Group]) -> Bool {
  every at in 0..groups.size {
    every earlier in 0..at { groups[earlier].key < groups[at].key }
  }
}

// Says that `groups` has each key of `records` that follows `after`, as far as `last`. Each is
// there once, in order, and with all of its rows.
pub spec fn sums_up(groups: [Group], records: [Group], after: Key?, last: Key?) -> Bool {
  is_in_order(groups)
    and (every group in groups {
      is_in_stretch(group.key, after, last)
        and has_key(records, group.key)
        and group.count == total(records, group.key)
    })
    and every record in records {
      if is_in_stretch(record.key, after, last) { has_key(groups, record.key) }
    }
}

// Says that two sources have the same keys, with as many rows for each.
pub spec fn have_same_rows(first: [Group], second: [Group]) -> Bool {
  every key: Key {
    has_key(first, key) == has_key(second, key) and total(first, key) == total(second, key)
  }
}

// A step that starts after the last group so far adds just what was to come next, even if it reads
// another source. So once a step has no `last`, the summary is whole.
pub proof fn steps_join(
  done: [Group],
  next: [Group],
  records: [Group],
  source: [Group],
  after: Key,
  last: Key?,
) {
  require sums_up(done, records, none, after), sums_up(next, source, after, last)
  require have_same_rows(records, source), last is not some(high) or after <= high
  claim sums_up(done + next, records, none, last)
}

spec fn rows_if(is_counted: Bool, record: Group) -> Int {
  if is_counted { record.count } else { 0 }
}

// The number of rows whose key passes a test. Each line of an answer is such a number.
pub spec fn rows_where(records: [Group], passes: fn(Key) -> Bool) -> Int {
  records.sum(record => rows_if(passes(record.key), record))
}

// Every count is the same from a whole summary as from the records that it sums up.
pub proof fn counts_agree(summary: [Group], records: [Group], passes: fn(Key) -> Bool) {
  require sums_up(summary, records, none, none)
  claim rows_where(summary, passes) == rows_where(records, passes)

  // Each record is in just one group, so it's all the same to add them up a group at a time.
  prove every record in records {
    summary.sum(group => rows_if(group.key == record.key and passes(record.key), record))
      == rows_if(passes(record.key), record)
  }

  sum_by_rows_or_columns(
    summary,
    records,
    (group, record) => rows_if(group.key == record.key and passes(record.key), record),
    group => rows_if(passes(group.key), group),
    record => rows_if(passes(record.key), record),
  )
}

pub spec fn codes_at(key: [Code], positions: [Int]) -> [Code] {
  positions.map(position => key.get(position) else 0)
}

// Says that `scanned` is what a scan makes of `records`, if it's asked for the codes at
// `positions`.
pub spec fn is_scan_of(scanned: [Group], records: [Group], positions: [Int]) -> Bool {
  scanned.size == records.size and every at, record in records {
    scanned[at].key == codes_at(record.key, positions) and scanned[at].count == record.count
  }
}

// For any of its columns, a whole summary is as good a source as the records that it sums up.
pub proof fn sources_agree(
  summary: [Group],
  records: [Group],
  positions: [Int],
  from_summary: [Group],
  from_records: [Group],
) {
  require sums_up(summary, records, none, none)
  require is_scan_of(from_summary, summary, positions), is_scan_of(from_records, records, positions)
  claim have_same_rows(from_summary, from_records)

  prove every key: Key { total(from_summary, key) == total(from_records, key) } by {
    counts_agree(summary, records, wide => codes_at(wide, positions) == key)
  }
}
