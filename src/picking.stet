// Chooses the summaries to keep, by repeatedly taking the one that saves the most reading per page.
import ./columns { Columns, covers }
import ./pages { Pages }

pub type SummaryPages = Pages where it > 0

// A summary's columns and its size, which may be an estimate.
pub data Outline { columns: Columns, pages: SummaryPages }

// Questions that need these columns were asked this many times.
pub data Demand { columns: Columns, times: Int where it >= 0 }

pub data Workload { demands: List<Demand>, base_pages: Pages }

// `benefit` is the page reads that it saves, beyond what the picks before it do.
pub data Pick { summary: Outline, benefit: i128 }

// `costs` has the pages that each demand reads, given the picks so far.
fn benefit(demands: [Demand], costs: [Pages], summary: Outline) -> i128 {
  var total: i128 = 0
  for at, demand in demands {
    if summary.pages < costs[at] and covers(summary.columns, demand.columns) {
      total += i128(demand.times) * (costs[at] - summary.pages)
    }
  }

  total
}

// Of two that save the same per page, the one that saves more in all is better.
fn Pick.is_better_than(self, other: Pick) -> Bool {
  (@benefit * other.summary.pages, @benefit) > (other.benefit * @summary.pages, other.benefit)
}

fn best_pick(demands: [Demand], costs: [Pages], candidates: [Outline], room: Int) -> Pick? {
  var best: Pick? = none
  for summary in candidates {
    if summary.pages > room { continue }
    pick = Pick { summary, benefit: benefit(demands, costs, summary) }
    if pick.benefit > 0 and (best is not some(leader) or pick.is_better_than(leader)) {
      best = pick
    }
  }

  best
}

fn costs_with(demands: [Demand], costs: [Pages], summary: Outline) -> List<Pages> {
  List.filled_by(demands.size, at => {
    if covers(summary.columns, demands[at].columns) {
      min(costs[at], summary.pages)
    } else {
      costs[at]
    }
  })
}

// Returns the picks in the order that they were made. A full tie goes to the earlier candidate.
pub fn pick(workload: Workload, candidates: [Outline], allowance: Pages) -> List<Pick> {
  var picks = List<Pick>(), room: Int = allowance
  var costs = List.filled(workload.demands.size, workload.base_pages)
  while best_pick(workload.demands, costs, candidates, room) is some(best) {
    room -= best.summary.pages
    costs = costs_with(workload.demands, costs, best.summary)
    picks.push(best)
  }

  picks
}
