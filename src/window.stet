// Adds up the first few groups that follow a given one, from records that come in any order.
//
// A build fills one window for each step. So it needs no scratch files, which would take disk that
// the allowance doesn't give, and its memory is bounded by the step's size.
import ./pages { Code }

pub type Key = List<Code>

pub data Group { key: Key, count: Int }

// The groups from `ceiling` on have been left for a later window.
pub type Window {
  after: Key?,
  limit: Int where it > 0,
  ceiling: Key? = none,
  counts: Map<Key, Int> = Map(),
}
  claim every key, _ in @counts { is_between(@after, key, @ceiling) }

pub fn Window.new(take after: Key?, limit: Int) -> Window { Window { after, limit } }

fn is_between(after: Key?, key: [Code], ceiling: Key?) -> Bool {
  (after is not some(low) or key > low[..]) and (ceiling is not some(high) or key < high[..])
}

fn Window.holds(self, key: [Code]) -> Bool { is_between(@after, key, @ceiling) }

spec fn Window.count_of(self, key: Key) -> Int { @counts.get(key) else 0 }

pub fn Window.add(edit self, key: [Code], count: Size) {
  // A group that's still in the window has been in it all along, and has missed none of its rows.
  claim every group: Key {
    if @holds(group) {
      (old self).holds(group)
        and @count_of(group) == (old self).count_of(group) + if group == key { count } else { 0 }
    }
  }

  if not @holds(key) { return }
  @counts.get_or_insert(key, 0) += count

  // Trimming sorts, so it waits until there's a lot to trim.
  if @counts.size - @limit > @limit / 2 { @trim() }
}

fn Window.trim(edit self) {
  claim every group: Key {
    if @holds(group) {
      (old self).holds(group) and @count_of(group) == (old self).count_of(group)
    }
  }

  first_left_out = @counts.keys().sorted()[@limit]
  prove @holds(first_left_out)
  prove every group: Key {
    if @ceiling is some(high) and group < first_left_out { group < high }
  }

  @counts.retain((key, _) => key < first_left_out)
  @ceiling = first_left_out
}

// The groups are in order. If there are more to come, there are exactly as many as the limit.
pub data Batch { groups: List<Group>, has_more: Bool }

// Returns where the next window starts, or none if this batch is the last.
pub fn Batch.resume_after(self) -> Key? {
  if @has_more { @groups[@groups.size - 1].key } else { none }
}

pub fn Window.finish(take self) -> Batch {
  has_more = @ceiling is not none or @counts.size > @limit
  var groups = @counts.map((key, count) => Group { key, count })
  groups.sort_by(group => group.key[..])
  groups.truncate(@limit)
  Batch { groups, has_more }
}
