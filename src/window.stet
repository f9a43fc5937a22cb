// Adds up the first few groups that follow a given one, from records that come in any order.
//
// A build fills one window for each step. So it needs no scratch files, which would take disk that
// the allowance doesn't give, and its memory is bounded by the step's size.
import ./groups { Group, Key, has_key, is_in_order, is_in_stretch, sums_up, total }
import ./pages { Code }

// The groups from `ceiling` on have been left for a later window. `records` is all that it's been
// given.
pub type Window {
  pub readonly after: Key?,
  pub readonly limit: Int where it > 0,
  ceiling: Key? = none,
  counts: Map<Key, Int> = Map(),
  pub readonly records: ProofOnly<List<Group>> = proof_only([]),
}
  claim every key, _ in @counts { is_between(@after, key, @ceiling) }
  claim every key, count in @counts { has_key(@records, key) and count == total(@records, key) }
  claim every record in @records {
    if is_between(@after, record.key, @ceiling) { @counts.has(record.key) }
  }

  // Groups are left out only if the window is full.
  claim if @ceiling is some(high) { has_key(@records, high) and @counts.size >= @limit }

pub fn Window.new(take after: Key?, limit: Int) -> Window {
  claim result.after == after and result.limit == limit and result.records == []

  Window { after, limit }
}

fn is_between(after: Key?, key: [Code], ceiling: Key?) -> Bool {
  (after is not some(low) or key > low[..]) and (ceiling is not some(high) or key < high[..])
}

fn Window.holds(self, key: [Code]) -> Bool { is_between(@after, key, @ceiling) }

spec fn Window.count_of(self, key: Key) -> Int { @counts.get(key) else 0 }

pub fn Window.add(edit self, key: [Code], count: Size) {
  claim @records == old @records + [Group { key, count }]
  claim @after == old @after and @limit == old @limit

  // A group that's still in the window has been in it all along, and has missed none of its rows.
  claim every group: Key {
    if @holds(group) {
      (old self).holds(group)
        and @count_of(group) == (old self).count_of(group) + if group == key { count } else { 0 }
    }
  }

  // `holds` needs the type's claims, which are broken while a record is only partly added.
  is_held = @holds(key)
  @records = proof_only(@records + [Group { key, count }])
  if not is_held { return }
  @counts.get_or_insert(key, 0) += count

  // Trimming sorts, so it waits until there's a lot to trim.
  if @counts.size - @limit > @limit / 2 { @trim() }
}

fn Window.trim(edit self) {
  require @counts.size > @limit

  claim every group: Key {
    if @holds(group) {
      (old self).holds(group) and @count_of(group) == (old self).count_of(group)
    }
  }

  keys = @counts.keys().sorted()
  first_left_out = keys[@limit]
  prove @holds(first_left_out)
  prove every group: Key {
    if @ceiling is some(high) and group < first_left_out { group < high }
  }

  @counts.retain((key, _) => key < first_left_out)
  @ceiling = first_left_out

  // The window is still full.
  prove every key in keys[..@limit] { key < first_left_out and @counts.has(key) }
  proof pigeonhole(keys[..@limit], key => key, @counts.keys())
}

// The groups are in order. If there are more to come, there are exactly as many as the limit.
pub data Batch { groups: List<Group>, has_more: Bool }

// Returns where the next window starts, or none if this batch is the last.
pub fn Batch.resume_after(self) -> Key? {
  if @has_more { @groups[@groups.size - 1].key } else { none }
}

pub fn Window.finish(take self) -> Batch {
  claim result.groups.size <= old @limit
  claim if result.has_more {
    result.groups.size == old @limit
      and any record in old @records { record.key > result.groups[old @limit - 1].key }
  }

  claim sums_up(result.groups, old @records, old @after, result.resume_after())

  has_more = @ceiling is not none or @counts.size > @limit
  var groups = @counts.map((key, count) => Group { key, count })
  spec unsorted = groups
  groups.sort_by(group => group.key[..])

  // Sorting loses no group, and repeats none.
  proof permutation_distinct(groups, unsorted, group => group.key)
  prove is_in_order(groups)
  prove every group in groups { @counts.get(group.key) == group.count }
  prove every key, _ in @counts { has_key(unsorted, key) }
  prove every key, _ in @counts { has_key(groups, key) }

  spec all = groups
  groups.truncate(@limit)

  // What's cut off, or was left out earlier, comes after the last group that's kept.
  prove is_in_order(groups)
  spec last = if has_more { some(groups[@limit - 1].key) } else { none }
  prove every group in groups {
    is_in_stretch(group.key, @after, last) and @counts.get(group.key) == group.count
  }

  prove every group in all {
    if is_in_stretch(group.key, @after, last) { has_key(groups, group.key) }
  }

  prove every record in @records {
    if is_in_stretch(record.key, @after, last) { @counts.has(record.key) }
  }

  prove sums_up(groups, @records, @after, last)
  Batch { groups, has_more }
}
