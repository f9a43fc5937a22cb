// Finds the summaries that could be worth keeping, and estimates their sizes.
import splitmix
import ./catalog { Catalog }
import ./columns { Columns }
import ./pages { Code, Pages }
import ./picking { Outline }
import ./sketch { Sketch }
import ./store { Store }

// This is every set of 12 columns.
pub const usual_max_unions = 4096

// These two bound the memory that sizing takes.
const sketches_per_scan = 256
const rows_per_batch = 1 << 16

// This many hashes stay in the fastest cache.
const rows_per_pass = 1024

// Estimates the groups of one summary. `positions` says where its columns are in a scanned row.
type Counter { positions: List<Int>, sketch: Sketch }

// A row's hash for any set of columns is made from the sum of its cells' hashes.
fn cell_hash(column: Int, code: Code) -> u64 { splitmix.mix((u64(column + 1) << 32) | code) }

// The cells' hashes for a run of rows, a column at a time.
type Batch { rows: Int = 0, columns: List<List<u64>> }

simd fn Counter.add(edit self, batch: Batch) {
  var hashes = List<u64>()
  for start in 0..batch.rows by rows_per_pass {
    size = min(rows_per_pass, batch.rows - start)
    hashes.clear()
    hashes.grow_by(size, 0)
    for position in @positions {
      cells = batch.columns[position][start..start + size]
      for at, edit hash in hashes { hash = hash +% cells[at] }
    }

    for edit hash in hashes { hash = splitmix.mix(hash) }
    @sketch.add_all(edit hashes)
  }
}

fn Batch.flush(edit self, edit counters: [Counter]) {
  counters.parallel_each((_, edit counter) => counter.add(self))
  for edit cells in @columns { cells.clear() }
  @rows = 0
}

fn estimate_groups(store: Store, sets: [Columns]) -> List<Size> {
  scanned = columns.of(sets.flatten())
  var counters =
    sets.map(set => Counter { positions: columns.positions(scanned, set), sketch: Sketch.new() })
  var batch = Batch { columns: scanned.map(_ => List<u64>()) }
  store.scan(store.catalog.base, scanned, (codes, _) => {
    for at, code in codes { batch.columns[at].push(cell_hash(scanned[at], code)) }
    batch.rows += 1
    if batch.rows == rows_per_batch { batch.flush(edit counters) }
  })

  batch.flush(edit counters)

  // A summary has at least one group, and no more than the table has rows.
  counters.map(counter => Size(counter.sketch.estimate().clamp(1, store.catalog.rows())))
}

fn estimate(store: Store, sets: [Columns]) -> List<Outline> {
  var outlines = sets.filter_map(set => store.catalog.known_outline(set))
  unknown = sets.filter(set => not store.catalog.real_sizes.has(set))
  if unknown.is_empty() { return outlines }
  for at, groups in estimate_groups(store, unknown) {
    pages = store.catalog.summary_layout(unknown[at]).pages_for(groups)
    outlines.push(Outline { columns: unknown[at], pages })
  }

  outlines
}

// A summary can't have more groups than its columns have combinations of values.
fn log_of_combinations(catalog: Catalog, columns: Columns) -> F64 {
  columns.sum(column => F64(catalog.columns[column].value_count).ln())
}

// Puts the sets that questions need first, and then those that are likely to be smallest.
fn in_order_of_promise(catalog: Catalog, needs: Set<Columns>, sets: Set<Columns>) -> List<Columns> {
  ranked = sets.map(set => (not needs.has(set), log_of_combinations(catalog, set), copy set))
  ranked.sorted_by(entry => (entry.0, entry.1)).map(entry => entry.2)
}

// Says whether some union of the `needs` was never sized, though no part of it is known to be too
// large. If there's one, then there's one that's only a question wider than a `small` summary.
fn misses_a_union(needs: Set<Columns>, sized: Set<Columns>, small: Set<Columns>) -> Bool {
  too_large = sized.difference(small)
  small_needs = needs.intersection(small)
  var seen = copy sized
  for set in small {
    for need in small_needs {
      wider = columns.union(set, need)
      if seen.has(wider) { continue }
      if not too_large.any(part => columns.covers(wider, part)) { return true }
      seen.put(wider)
    }
  }

  false
}

// `is_cut_short` says that the limit on unions kept out one that might have been a candidate.
pub data Candidates { outlines: List<Outline> = [], is_cut_short: Bool = false }

// Returns the summaries of at most `max_pages` that are smaller than the base table, and whose
// columns are exactly what some past questions need between them. Any other summary serves the same
// questions as one of these, and is no smaller.
//
// Each question's own summary is always sized. Their unions double with each column of the table,
// so only `max_unions` of those are.
pub fn candidates(
  store: Store,
  max_pages: Pages,
  max_unions: Size = usual_max_unions,
) -> Candidates {
  largest = min(max_pages, store.catalog.base_pages() - 1)
  if largest < 1 { return Candidates {} }

  needs = Set.of(store.catalog.workload().demands.map(demand => demand.columns))
  var found = List<Outline>(), sized = Set<Columns>(), waiting = needs.keys()
  while not waiting.is_empty() {
    sets = waiting.first_items(sketches_per_scan)
    sized.extend(sets)
    var later = Set.of(waiting[sets.size..])

    // Adding columns never shrinks a summary, so one that's too large isn't widened.
    small = estimate(store, sets).filter(outline => outline.pages <= largest)
    for outline in small {
      for need in needs {
        wider = columns.union(outline.columns, need)
        if not sized.has(wider) { later.put(wider) }
      }
    }

    found.append(small)
    waiting = in_order_of_promise(store.catalog, needs, later)
    waiting.truncate(needs.size + max_unions - sized.size)
  }

  Candidates {
    outlines: found.sorted_by(outline => (outline.columns.size, outline.columns[..])),
    is_cut_short: sized.size == needs.size + max_unions
      and misses_a_union(needs, sized, Set.of(found.map(outline => outline.columns))),
  }
}
