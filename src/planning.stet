// Decides which summaries the store should have.
import ./catalog { Catalog }
import ./columns { Columns }
import ./moves { Holdings }
import ./pages { Pages }
import ./picking { Outline, Pick, Workload }
import ./store { Store }

// A refresh builds summaries again after the rows have changed. It's deferred until its first step
// if the user asked for that.
pub type Purpose = new_picks | refresh | deferred_refresh

// A move that isn't over yet. It keeps what the targets were picked from, since they're picked
// again if an estimate turns out too low.
//
// A refresh's candidates are the summaries to keep. They're all its targets while they fit the
// allowance, and otherwise it has no targets until it has chosen among them.
pub data Plan {
  workload: Workload,
  candidates: List<Outline>,
  targets: List<Outline>,
  purpose: Purpose = :new_picks,
}

pub fn Plan.is_refresh(self) -> Bool { @purpose != :new_picks }

pub fn Plan.has_to_choose(self) -> Bool { @is_refresh() and @targets.size < @candidates.size }

// Makes the picks the catalog's plan, in place of any earlier one.
pub fn pick_targets(
  edit catalog: Catalog,
  workload: Workload,
  estimates: [Outline],
) -> ignorable List<Pick> {
  // The move is to the very picks that are shown. There's none only if they're all finished.
  claim if catalog.plan is some(planned) {
    planned.targets == result.map(pick => pick.summary)
  } else {
    every pick in result { catalog.shelf.has_finished(pick.summary.columns) }
  }

  candidates = estimates.map(estimate => catalog.known_outline(estimate.columns) else estimate)
  picks = picking.pick(workload, candidates, catalog.shelf.allowance)
  catalog.start_plan(Plan { workload, candidates, targets: picks.map(pick => pick.summary) })
  picks
}

pub fn make_plan(edit store: Store, estimates: [Outline]) -> List<Pick> {
  var catalog = copy store.catalog
  picks = pick_targets(edit catalog, store.catalog.workload(), estimates)
  store.commit(catalog)
  picks
}

// Plans again, now that a summary's real size is known. That can happen only once for each summary,
// so a move always ends.
pub fn correct_size(edit catalog: Catalog, real: Outline) {
  proved require not catalog.shelf.has_finished(real.columns)

  catalog.record_size(real)
  plan = copy catalog.plan else panic("a build belongs to a plan")
  if plan.is_refresh() {
    catalog.plan_refresh(plan.workload, plan.candidates)
  } else {
    pick_targets(edit catalog, plan.workload, plan.candidates)
  }
}

// Gives up the summaries of a refresh that wouldn't be picked at their real sizes, and returns
// those.
pub fn choose(edit catalog: Catalog) -> List<Columns> {
  plan = copy catalog.plan else panic("a choice belongs to a plan")

  // An empty table has no pages to save, so nothing is picked for it.
  ranked = plan.candidates.sorted_by(summary => (summary.columns.size, summary.columns[..]))
  kept = picking.pick(plan.workload, ranked, catalog.shelf.allowance).map(pick => pick.summary)
  given_up = ranked.filter(summary => not kept.has(summary)).map(summary => summary.columns)
  catalog.give_up(given_up)
  catalog.plan_refresh(plan.workload, kept)
  given_up
}

// Returns the summaries that have to go, so that the rest fit in a lower allowance.
fn surplus(catalog: Catalog, allowance: Pages) -> List<Columns> {
  claim if catalog.shelf.half_built is some(half) { result.has(half.summary.file.columns) }
  claim catalog.shelf.finished
      .filter(summary => not result.has(summary.file.columns))
      .sum(summary => summary.pages)
    <= allowance

  Holdings { finished, half_built } = catalog.shelf.holdings()
  var dropped = List<Columns>()

  // An interrupted step may have made this one's file longer than the catalog says.
  if half_built is some(columns) { dropped.push(columns) }
  if catalog.shelf.finished_pages() > allowance {
    picks = picking.pick(catalog.workload(), finished, allowance)
    unpicked = finished.filter(summary => not picks.any(pick => pick.summary == summary))
    dropped.append(unpicked.map(summary => summary.columns))

    spec kept = catalog.shelf.finished.filter(summary => not dropped.has(summary.file.columns))
    spec targets = picks.map(pick => pick.summary)
    prove every summary in unpicked { dropped.has(summary.columns) }
    prove every summary in finished { dropped.has(summary.columns) or targets.has(summary) }
    proof moves.fit_in_targets(kept.map(summary => summary.outline()), targets)
  }

  dropped
}

// Returns the summaries that were dropped. The plan goes too, as it was for the old allowance.
pub fn set_allowance(edit store: Store, allowance: Pages) -> List<Columns> {
  old_allowance = store.catalog.shelf.allowance
  if allowance == old_allowance { return [] }
  dropped = if allowance < old_allowance { surplus(store.catalog, allowance) } else { [] }

  // This is a change of its own, so that the files are gone before the lower allowance starts.
  if not dropped.is_empty() { store.change((edit catalog) => catalog.give_up(dropped)) }

  store.change((edit catalog) => catalog.set_allowance(allowance))

  dropped
}
