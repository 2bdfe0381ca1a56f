// Chooses at random which call to make next on a load. CheckedLoad checks each one.
import batchtree { Budget, Request, Tree }
import random
import ./checked_load { CheckedLoad }
import ./worlds { World }

pub data Outcome { tree: Tree<Int, Int>, requests: List<Request<Int>> }

// Mixes asking, answering what's waiting, and answering what hasn't been asked. The load starts
// with a lower budget, and reaches the goal's in this many raises.
pub fn load_at_random(goal: World, edit rng: random.Rng, raises: Size = 0) -> Outcome {
  var world = copy goal, later_budgets = List<Budget>()
  for _ in 0..raises {
    later_budgets.push(world.budget)
    world.budget = world.random_lower_budget(edit rng)
  }

  var load = CheckedLoad.new(world)

  // Some loads start from a cache, so that the tree is well ahead of the first batch.
  if rng.below(4) == 0 { answer_from_cache(edit load, edit rng) }

  // Some leave their oldest requests waiting, so that other branches get far ahead of the tree.
  is_newest_first = rng.below(3) == 0
  loop {
    if raises > 0 { maybe_change_limits(edit load, edit later_budgets, edit rng) }
    if not load.waiting().is_empty() and rng.below(3) > Int(is_newest_first) {
      answer_one(edit load, is_newest_first, edit rng)
      continue
    }

    load.take_batch(1 + rng.below(5))
    if load.waiting().is_empty() and later_budgets.is_empty() { break }
    if rng.below(20) == 0 { load.check_gaps_and_kept_nodes() }
  }

  expect load.loader.is_done()
  load.check_gaps_and_kept_nodes()
  Outcome { tree: load.loader.tree(), requests: load.asked.keys() }
}

fn answer_from_cache(edit load: CheckedLoad, edit rng: random.Rng) {
  for _ in 0..rng.below(20 * load.world.by_key.size) {
    load.answer(load.world.random_request(edit rng))
  }
}

// Answers a request that's waiting, or now and then any other.
fn answer_one(edit load: CheckedLoad, is_newest_first: Bool, edit rng: random.Rng) {
  waiting = load.waiting()
  request = if rng.below(5) == 0 {
    load.world.random_request(edit rng)
  } else if is_newest_first {
    waiting[waiting.size - 1]
  } else {
    waiting[rng.below(waiting.size)]
  }

  load.answer(request)
}

// A raise may come at any time, and often does when a load is done with requests still owed. The
// next budget is the last in the list.
fn maybe_change_limits(edit load: CheckedLoad, edit later: List<Budget>, edit rng: random.Rng) {
  if rng.below(20) == 0 { load.try_not_raising(same_or_refused(load.world, edit rng)) }
  if not later.is_empty() and rng.below(if load.loader.is_done() { 2 } else { 15 }) == 0 {
    load.raise(later.remove(later.size - 1))
  }
}

// Returns this world's budget, or one with a lower limit. The other limit may then be higher.
fn same_or_refused(world: World, edit rng: random.Rng) -> Budget {
  var tried = world.random_lower_budget(edit rng)
  if tried == world.budget { return tried }
  if tried.max_nodes == world.budget.max_nodes { tried.max_nodes += rng.below(9) }
  if tried.max_depth == world.budget.max_depth and rng.below(2) == 0 { tried.max_depth = none }
  tried
}
