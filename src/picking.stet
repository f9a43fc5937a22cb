// Chooses the summaries to keep, by repeatedly taking the one that saves the most reading per page.
import ./columns { Columns, covers }
import ./pages { Pages }

pub type SummaryPages = Pages where it > 0

// A summary's columns and its size, which may be an estimate.
pub data Outline { columns: Columns, pages: SummaryPages }

// Questions that need these columns were asked this many times.
pub data Demand { columns: Columns, times: Int where it >= 0 }

pub data Workload { demands: List<Demand>, base_pages: Pages }

// `benefit` is the page reads that it saves, beyond what the picks before it do.
pub data Pick { summary: Outline, benefit: i128 }

// The pages that a question reads, if it may use `summary` in place of something of `pages` pages.
spec fn cheaper(pages: Int, summary: Outline, demand: Demand) -> Int {
  if covers(summary.columns, demand.columns) { min(pages, summary.pages) } else { pages }
}

// A question reads the smallest pick that has its columns, or else the base table.
spec fn pages_read(demand: Demand, base_pages: Int, picks: [Pick]) -> Int {
  last = picks.last() else return base_pages
  cheaper(pages_read(demand, base_pages, picks[..picks.size - 1]), last.summary, demand)
}

// The pages that it takes to ask all the past questions again.
spec fn reading(workload: Workload, picks: [Pick]) -> Int {
  workload.demands.sum(demand => demand.times * pages_read(demand, workload.base_pages, picks))
}

spec fn demand_saving(demand: Demand, base_pages: Int, picks: [Pick], summary: Outline) -> Int {
  before = pages_read(demand, base_pages, picks)
  demand.times * (before - cheaper(before, summary, demand))
}

// How much less the past questions read, if `summary` is kept as well as `picks`.
spec fn saving(workload: Workload, picks: [Pick], summary: Outline) -> Int {
  workload.demands.sum(demand => demand_saving(demand, workload.base_pages, picks, summary))
}

spec fn pages_of(picks: [Pick]) -> Int { picks.sum(pick => pick.summary.pages) }

// `costs` has the pages that each demand reads, given the picks so far.
type Picker { workload: Workload, picks: List<Pick>, costs: List<Pages> }
  claim @costs.size == @workload.demands.size
  claim every at, demand in @workload.demands {
    @costs[at] == pages_read(demand, @workload.base_pages, @picks)
  }

fn Picker.new(take workload: Workload) -> Picker {
  costs = List.filled(workload.demands.size, workload.base_pages)
  Picker { workload, picks: [], costs }
}

fn Picker.benefit(self, summary: Outline) -> i128 {
  claim result == saving(@workload, @picks, summary)

  var total: i128 = 0
  for at, demand in @workload.demands {
    if summary.pages < @costs[at] and covers(summary.columns, demand.columns) {
      total += i128(demand.times) * (@costs[at] - summary.pages)
    }
  }

  total
}

// Of two that save the same per page, the one that saves more in all is better.
fn takes_lead(summary: Outline, benefit: i128, best: Pick?) -> Bool {
  leader = best else return benefit > 0
  (benefit * leader.summary.pages, benefit) > (leader.benefit * summary.pages, leader.benefit)
}

// Says that `pick` saves at least as much per page as `rival` would, after `earlier`.
spec fn is_no_worse(workload: Workload, earlier: [Pick], pick: Pick, rival: Outline) -> Bool {
  saving(workload, earlier, rival) * pick.summary.pages <= pick.benefit * rival.pages
}

// Says that `pick` is the right one to follow `earlier`, with `room` pages left.
spec fn is_best(
  workload: Workload,
  candidates: [Outline],
  earlier: [Pick],
  room: Int,
  pick: Pick,
) -> Bool {
  candidates.has(pick.summary)
    and pick.summary.pages <= room
    and pick.benefit == saving(workload, earlier, pick.summary)
    and pick.benefit > 0
    and every rival in candidates {
      if rival.pages <= room { is_no_worse(workload, earlier, pick, rival) }
    }
}

// Says that no candidate would save more than its ceiling, after `earlier`.
spec fn are_ceilings(
  workload: Workload,
  earlier: [Pick],
  candidates: [Outline],
  ceilings: [i128],
) -> Bool {
  ceilings.size == candidates.size
    and every at, summary in candidates { saving(workload, earlier, summary) <= ceilings[at] }
}

spec fn nothing_saves(
  workload: Workload,
  candidates: [Outline],
  earlier: [Pick],
  room: Int,
) -> Bool {
  every summary in candidates {
    if summary.pages <= room { saving(workload, earlier, summary) <= 0 }
  }
}

// A summary never saves more for coming later. So each of `ceilings` is what its candidate saved
// when that was last worked out, and it's worked out again only if so much would take the lead.
fn Picker.best(self, candidates: [Outline], edit ceilings: [i128], room: Int) -> Pick? {
  proved require are_ceilings(@workload, @picks, candidates, ceilings)

  claim are_ceilings(@workload, @picks, candidates, ceilings)
  claim if result is some(pick) {
    is_best(@workload, candidates, @picks, room, pick)
  } else {
    nothing_saves(@workload, candidates, @picks, room)
  }

  var best: Pick? = none
  for at, summary in candidates {
    if summary.pages > room or not takes_lead(summary, ceilings[at], best) { continue }
    ceilings[at] = @benefit(summary)
    if takes_lead(summary, ceilings[at], best) { best = Pick { summary, benefit: ceilings[at] } }
  }

  best
}

fn Picker.add(edit self, take pick: Pick) {
  claim @picks == old @picks + [pick] and @workload == old @workload

  for at, demand in @workload.demands {
    if covers(pick.summary.columns, demand.columns) {
      @costs[at] = min(@costs[at], pick.summary.pages)
    }
  }

  @picks.push(pick)
}

// Returns the picks in the order that they were made. A full tie goes to the earlier candidate.
pub fn pick(workload: Workload, candidates: [Outline], allowance: Pages) -> List<Pick> {
  claim pages_of(result) <= allowance

  // Each pick has the most benefit per page of those that fit, and the picks go on while any helps.
  claim every at, chosen in result {
    is_best(workload, candidates, result[..at], allowance - pages_of(result[..at]), chosen)
  }

  claim nothing_saves(workload, candidates, result, allowance - pages_of(result))

  // No saving is counted twice: the benefits add up to just what the picks save together.
  claim result.sum(chosen => chosen.benefit) == reading(workload, []) - reading(workload, result)

  var picker = Picker.new(workload), room: Int = allowance
  var ceilings = candidates.map(summary => picker.benefit(summary))
  while picker.best(candidates, edit ceilings, room) is some(best) {
    invariant picker.workload == workload and 0 <= room == allowance - pages_of(picker.picks)

    proof saving_is_the_difference(workload, picker.picks, best)
    room -= best.summary.pages
    picker.add(best)
  }

  take picker.picks
}

// A summary's saving is what the past questions read without it, less what they read with it.
pub proof fn saving_is_the_difference(workload: Workload, picks: [Pick], next: Pick) {
  claim saving(workload, picks, next.summary)
    == reading(workload, picks) - reading(workload, picks + [next])
}
