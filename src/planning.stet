// Decides which summaries the store should have.
import ./catalog { Catalog }
import ./columns { Columns }
import ./moves { Holdings }
import ./pages { Pages }
import ./picking { Outline, Pick, Workload }
import ./store { Store }

// A move that isn't over yet. It keeps what the targets were picked from, since they're picked
// again if an estimate turns out too low.
pub data Plan { workload: Workload, candidates: List<Outline>, targets: List<Outline> }

// Makes the picks the catalog's plan, in place of any earlier one.
pub fn pick_targets(
  edit catalog: Catalog,
  workload: Workload,
  estimates: [Outline],
) -> ignorable List<Pick> {
  // The move is to the very picks that are shown. There's none only if they're all finished.
  claim if catalog.plan is some(planned) {
    planned.targets == result.map(pick => pick.summary)
  } else {
    every pick in result { catalog.shelf.has_finished(pick.summary.columns) }
  }

  candidates = estimates.map(estimate => catalog.known_outline(estimate.columns) else estimate)
  picks = picking.pick(workload, candidates, catalog.shelf.allowance)
  catalog.start_plan(Plan { workload, candidates, targets: picks.map(pick => pick.summary) })
  picks
}

pub fn make_plan(edit store: Store, estimates: [Outline]) -> List<Pick> {
  var catalog = copy store.catalog
  picks = pick_targets(edit catalog, store.catalog.workload(), estimates)
  store.commit(catalog)
  picks
}

// Picks again, now that a target's real size is known. That can happen only once for each summary,
// so a move always ends.
pub fn correct_size(edit catalog: Catalog, real: Outline) {
  proved require not catalog.shelf.has_finished(real.columns)

  catalog.record_size(real)
  plan = copy catalog.plan else panic("a build belongs to a plan")
  pick_targets(edit catalog, plan.workload, plan.candidates)
}

// Returns the summaries that have to go, so that the rest fit in a lower allowance.
fn surplus(catalog: Catalog, allowance: Pages) -> List<Columns> {
  claim if catalog.shelf.half_built is some(half) { result.has(half.summary.file.columns) }
  claim catalog.shelf.finished
      .filter(summary => not result.has(summary.file.columns))
      .sum(summary => summary.pages)
    <= allowance

  Holdings { finished, half_built } = catalog.shelf.holdings()
  var dropped = List<Columns>()

  // An interrupted step may have made this one's file longer than the catalog says.
  if half_built is some(columns) { dropped.push(columns) }
  if catalog.shelf.finished_pages() > allowance {
    picks = picking.pick(catalog.workload(), finished, allowance)
    unpicked = finished.filter(summary => not picks.any(pick => pick.summary == summary))
    dropped.append(unpicked.map(summary => summary.columns))

    spec kept = catalog.shelf.finished.filter(summary => not dropped.has(summary.file.columns))
    spec targets = picks.map(pick => pick.summary)
    prove every summary in unpicked { dropped.has(summary.columns) }
    prove every summary in finished { dropped.has(summary.columns) or targets.has(summary) }
    proof moves.fit_in_targets(kept.map(summary => summary.outline()), targets)
  }

  dropped
}

// Returns the summaries that were dropped. The plan goes too, as it was for the old allowance.
pub fn set_allowance(edit store: Store, allowance: Pages) -> List<Columns> {
  old_allowance = store.catalog.shelf.allowance
  if allowance == old_allowance { return [] }
  dropped = if allowance < old_allowance { surplus(store.catalog, allowance) } else { [] }

  // This is a change of its own, so that the files are gone before the lower allowance starts.
  if not dropped.is_empty() { store.change((edit catalog) => catalog.give_up(dropped)) }

  store.change((edit catalog) => catalog.set_allowance(allowance))

  dropped
}
