// Decides which summaries the store should have.
import ./catalog { Catalog }
import ./pages { Pages }
import ./picking { Outline, Pick, Workload }
import ./sizing
import ./store { Store }

// A move that isn't over yet. It keeps what the targets were picked from, since they're picked
// again if an estimate turns out too low.
pub data Plan { workload: Workload, candidates: List<Outline>, targets: List<Outline> }

// Makes the picks the catalog's plan, in place of any earlier one.
pub fn pick_targets(
  edit catalog: Catalog,
  workload: Workload,
  estimates: [Outline],
) -> ignorable List<Pick> {
  candidates = estimates.map(estimate => catalog.known_outline(estimate.columns) else estimate)
  picks = picking.pick(workload, candidates, catalog.shelf.allowance)
  catalog.plan = Plan { workload, candidates, targets: picks.map(pick => pick.summary) }
  catalog.close_finished_plan()
  picks
}

pub fn make_plan(edit store: Store) -> List<Pick> {
  estimates = sizing.candidates(store, store.catalog.shelf.allowance)
  var catalog = copy store.catalog
  picks = pick_targets(edit catalog, store.catalog.workload(), estimates)
  store.commit(catalog)
  picks
}

// Picks again, now that a target's real size is known. That can happen only once for each summary,
// so a move always ends.
pub fn correct_size(edit catalog: Catalog, real: Outline) {
  catalog.real_sizes[real.columns] = real.pages
  plan = catalog.plan.take() else panic("a build belongs to a plan")
  pick_targets(edit catalog, plan.workload, plan.candidates)
}

// A plan is only good for the allowance that it was made for.
pub fn set_allowance(edit store: Store, allowance: Pages) {
  if allowance == store.catalog.shelf.allowance { return }
  store.change((edit catalog) => {
    catalog.shelf.set_allowance(allowance)
    catalog.plan = none
  })
}
