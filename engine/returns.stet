// Finds a function's caller, and moves its results there. The steps and the interpreter both move
// them this way.
import ./cells { Cell }
import ./code { Function, Position, Site }
import ./links {
  destination_of, frame_offset_of, is_short_link, max_short_results, plan_of, resume_of,
}
import ./plans { LongPlan, Plans, fits_results, link_fits_results, picked }
import ./shuffle { Shuffle, is_moved_once, moves_apart }
import ./steps { Steps }

// Where the caller of the frame at `base` will resume. The frame's link can't be the host's.
pub inline fn caller_of(link: Cell, base: Size, steps: Steps, plans: Plans) -> Position {
  if is_short_link(link) {
    return Position { address: steps.origins[resume_of(link)], base: base - frame_offset_of(link) }
  }

  plan = long_plan_of(link, plans)
  Position { address: plan.resume, base: base - plan.entrance.frame_offset }
}

pub inline fn long_plan_of(link: Cell, plans: Plans) -> read LongPlan {
  :long(plan) = plans.all[plan_of(link)].form else panic("a long link is to a long plan")
  plan
}

// `frame` is the caller's. There may be fewer results than a link has room for, if that's all of
// them.
pub inline fn return_by_link<count>(link: Cell, results: [Cell; count], edit frame: [Cell]) {
  claim every site: Site {
    every callee: Function {
      if link_fits_results(link, site, callee)
          and count >= min(callee.results.size, max_short_results) {
        has_results(site, callee, results, old frame, frame, 0)
      }
    }
  }

  for position in 0..count { frame[destination_of(link, position)] = results[position] }
}

pub inline fn return_by_plan(plan: LongPlan, first_result: Size, caller: Size, edit stack: [Cell]) {
  claim every site: Site {
    every callee: Function {
      if fits_results(plan.results, callee, site.destinations)
          and caller + site.window <= first_result <= stack.size {
        has_results(site, callee, (old stack)[first_result..], old stack, stack, caller)
      }
    }
  }

  plan.results.replay(edit stack, caller, first_result)

  prove every site: Site {
    every callee: Function {
      if fits_results(plan.results, callee, site.destinations)
          and caller + site.window <= first_result <= stack.size {
        has_results(site, callee, (old stack)[first_result..], old stack, stack, caller)
      }
    }
  } by {
    shuffle_returns_results(plan.results, site, callee, old stack, stack, caller, first_result)
  }
}

// Each destination has the result that it picks, or else its default. Nothing else below the window
// has changed.
pub spec fn has_results(
  site: Site,
  callee: Function,
  results: [Cell],
  before: [Cell],
  after: [Cell],
  caller: Int,
) -> Bool {
  (every destination in site.destinations {
    after.get(caller + destination.to) is some(cell) and match picked(destination, callee) {
      some(position) => results.get(position) == cell
      none => destination.default == cell
    }
  })
    and every at in 0..caller + site.window {
      after.get(at) == before.get(at)
        or any destination in site.destinations { caller + destination.to == at }
    }
}

proof fn shuffle_returns_results(
  shuffle: Shuffle<Cell>,
  site: Site,
  callee: Function,
  before: [Cell],
  after: [Cell],
  caller: Size,
  first_result: Size,
) {
  require fits_results(shuffle, callee, site.destinations)
  require caller + site.window <= first_result <= before.size
  require shuffle.has_run(before, after, caller, first_result)
  claim has_results(site, callee, before[first_result..], before, after, caller)

  prove every at in 0..after.size { is_moved_once(shuffle.moves, caller, first_result, at) } by {
    moves_apart(shuffle.moves, caller, first_result, at)
  }

  prove every destination in site.destinations {
    if picked(destination, callee) is some(position) {
      before.get(first_result + position) == after[caller + destination.to]
    }
  } by {
    prove is_moved_once(shuffle.moves, caller, first_result, caller + destination.to)
  }
}
