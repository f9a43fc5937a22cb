// Decides which summaries the store should have.
import ./pages { Pages }
import ./picking { Outline, Pick }
import ./sizing
import ./store { Store }

// A move that isn't over yet.
pub data Plan { targets: List<Outline> }

// Picks the summaries, and saves them as the plan, in place of any earlier one.
pub fn make_plan(edit store: Store) -> List<Pick> {
  allowance = store.catalog.shelf.allowance
  candidates = sizing.candidates(store, allowance)
  picks = picking.pick(store.catalog.workload(), candidates, allowance)
  store.change((edit catalog) => {
    catalog.plan = Plan { targets: picks.map(pick => pick.summary) }
    catalog.close_finished_plan()
  })

  picks
}

// A plan is only good for the allowance that it was made for.
pub fn set_allowance(edit store: Store, allowance: Pages) {
  if allowance == store.catalog.shelf.allowance { return }
  store.change((edit catalog) => {
    catalog.shelf.set_allowance(allowance)
    catalog.plan = none
  })
}
