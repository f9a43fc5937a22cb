// Plans the move from the summaries that are on disk to those that were picked.
//
// The next step is worked out afresh from what's on disk, so a move can stop and resume anywhere.
import ./columns { Columns, covers }
import ./pages { Pages }
import ./picking { Outline }

// What's on disk. Only one summary is built at a time.
pub data Holdings { finished: List<Outline> = [], half_built: Columns? = none }

// A build starts its summary, or carries on with it. It never goes past the outline's pages. A
// refresh whose summaries don't all fit has to measure them, and choose its targets, before it
// builds.
pub type Step = build(Outline) | drop(Columns) | measure(Columns) | choose

spec fn is_smallest_suitable(finished: [Outline], needed: [Int], choice: Int?) -> Bool {
  at = choice else return every summary in finished { not covers(summary.columns, needed) }
  0 <= at < finished.size and covers(finished[at].columns, needed) and every other in finished {
    if covers(other.columns, needed) { finished[at].pages <= other.pages }
  }
}

// Returns the position of the smallest summary that has all of the `needed` columns.
pub fn smallest_suitable(finished: [Outline], needed: [Int]) -> Int? {
  claim is_smallest_suitable(finished, needed, result)

  var best: Int? = none
  for at, summary in finished {
    if not covers(summary.columns, needed) { continue }
    if best is not some(leader) or summary.pages < finished[leader].pages { best = at }
  }

  best
}

fn includes(summaries: [Outline], columns: Columns) -> Bool {
  claim result == any summary in summaries { summary.columns == columns }

  summaries.any(summary => summary.columns == columns)
}

// Returns those of the `summaries` that aren't among the `others`. A forecast does this for each of
// its steps, so it can't afford to compare every pair.
pub fn apart_from(summaries: [Outline], others: [Outline]) -> List<Outline> {
  claim result == summaries.filter(summary => not includes(others, summary.columns))

  left_out = Set.of(others.map(other => other.columns[..]))
  summaries.filter(summary => not left_out.has(summary.columns))
}

// Says that one of the `targets` has these columns, and sets aside at least this many pages.
pub spec fn sets_aside(targets: [Outline], columns: Columns, pages: Int) -> Bool {
  any target in targets { target.columns == columns and pages <= target.pages }
}

// Says that the targets fit in the allowance, counting those that are finished at their real sizes.
pub spec fn can_reach(finished: [Outline], targets: [Outline], allowance: Int) -> Bool {
  targets.sum(target => target.pages) <= allowance and every summary in finished {
    if includes(targets, summary.columns) { sets_aside(targets, summary.columns, summary.pages) }
  }
}

// Different summaries take no more together than the targets that set their pages aside.
pub proof fn fit_in_targets(summaries: [Outline], targets: [Outline]) {
  require summaries.all_distinct(summary => summary.columns)
  require every summary in summaries { sets_aside(targets, summary.columns, summary.pages) }
  claim summaries.sum(summary => summary.pages) <= targets.sum(target => target.pages)

  if summaries.last() is some(last)
      and targets.find_where(
        target => target.columns == last.columns and last.pages <= target.pages
      ) is some(at) {
    fit_in_targets(summaries[..summaries.size - 1], targets.without(at))
  }
}

// The widest summary comes first, so that narrower ones can be built from it.
fn next_build(half_built: Columns?, unbuilt: [Outline]) -> Outline? {
  unbuilt.first_where(target => half_built == target.columns)
    else unbuilt.max_by(target => target.columns.size)
}

// Chooses the largest, but spares those that a build would read for as long as there are others.
fn next_drop(finished: [Outline], unwanted: [Outline], unbuilt: [Outline]) -> Outline? {
  read = unbuilt.filter_map(target => smallest_suitable(finished, target.columns))
  sources = Set.of(read.map(at => finished[at].columns))
  unwanted.min_by(summary => (sources.has(summary.columns), -summary.pages))
}

// Returns none once the move is over. An unwanted summary stays until its room is needed, since it
// still answers questions and feeds builds.
pub fn next_step(held: Holdings, targets: [Outline], allowance: Pages) -> Step? {
  proved require held.finished.all_distinct(summary => summary.columns)
  proved require can_reach(held.finished, targets, allowance)
  proved require held.finished.sum(summary => summary.pages) <= allowance

  // A move can't get stuck.
  claim never panics

  claim result is none | :build(_) | :drop(_)

  // Nothing is built twice.
  claim if result is :build(target) { not includes(held.finished, target.columns) }

  // A build has room for all of its pages, and never starts while another is half-built.
  claim if result is :build(target) {
    targets.has(target) and held.finished.sum(summary => summary.pages) + target.pages <= allowance
  }

  claim if result is :build(target)
      and held.half_built is some(columns)
      and not includes(held.finished, columns) {
    columns == target.columns
  }

  // A drop always gets somewhere.
  claim if result is :drop(columns) {
    held.half_built == columns or includes(held.finished, columns)
  }

  // Nothing that was picked is dropped, and a move ends with just what was picked.
  claim if result is :drop(columns) { not includes(targets, columns) }
  claim if result is none {
    (every target in targets { includes(held.finished, target.columns) })
      and every summary in held.finished { includes(targets, summary.columns) }
  }

  if held.half_built is some(columns) and not includes(targets, columns) { return :drop(columns) }

  unbuilt = apart_from(targets, held.finished)
  room = allowance - held.finished.sum(summary => Int(summary.pages))
  if next_build(held.half_built, unbuilt) is some(target) and target.pages <= room {
    return :build(target)
  }

  unwanted = apart_from(held.finished, targets)
  if next_drop(held.finished, unwanted, unbuilt) is some(summary) { return :drop(summary.columns) }

  // Only targets are left, so there would have been room for one that's unbuilt.
  prove every target in unbuilt { target.pages <= room } by {
    fit_in_targets(held.finished + [target], targets)
  }

  none
}

// A step that's still to come. A build reads `source`, or the base table if that's none.
pub data Forecast { step: Step, source: Columns? = none }

// Returns the rest of the move, as it will go if the estimates are right.
pub fn forecast(take held: Holdings, targets: [Outline], allowance: Pages) -> List<Forecast> {
  proved require held.finished.all_distinct(summary => summary.columns)
  proved require can_reach(held.finished, targets, allowance)
  proved require held.finished.sum(summary => summary.pages) <= allowance

  var steps = List<Forecast>()
  while next_step(held, targets, allowance) is some(step) {
    match step {
      :build(target) => {
        source = smallest_suitable(held.finished, target.columns)
        steps.push(Forecast { step, source: source.map(at => held.finished[at].columns) })
        held.finished.push(target)
        held.half_built = none
      }
      :drop(columns) => {
        steps.push(Forecast { step })
        held.finished.retain(summary => summary.columns != columns)
        if held.half_built == columns { held.half_built = none }
      }
      :measure(_) | :choose => panic("the targets have been chosen")
    }
  }

  steps
}
