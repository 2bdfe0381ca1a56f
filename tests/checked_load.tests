// A loader whose calls are checked against the model. Each method says what it checks, and every
// call is followed by a check of the owed requests.
import batchtree { Budget, LimitLowered, Loader, Node, Request }
import ./model { expected_gaps, known_requests, useful_requests }
import ./worlds { World }

pub type CheckedLoad {
  pub readonly world: World,  // Its budget is the one that the load has now.
  pub readonly loader: Loader<Int, Int>,
  pub readonly asked: Set<Request<Int>> = Set(),
  answered: Set<Request<Int>> = Set(),
  kept: List<Node<Int, Int>> = [],  // Each node, as it was when it first appeared.
}

pub fn CheckedLoad.new(take world: World) -> CheckedLoad {
  var load = CheckedLoad { loader: Loader.new(world.roots, world.budget), world }
  load.after_call()
  load
}

// Returns the requests that were handed out and haven't been answered, oldest first.
pub fn CheckedLoad.waiting(self) -> List<Request<Int>> { @asked.difference(@answered).keys() }

// Gives the world's reply to a request, unless that has been done already.
pub fn CheckedLoad.answer(edit self, request: Request<Int>) {
  if @answered.add(request) { @loader.receive(request, @world.reply(request)) }
  @after_call()
}

// Takes a batch, and checks that it has all that it should, and nothing else. The tree's own
// requests come first, in their order. The rest may be in any order within one depth, or with
// `expand_once` in any order at all.
pub fn CheckedLoad.take_batch(edit self, max_size: Size) {
  useful = useful_requests(@world, @loader.tree(), @answered).filter(each => not @asked.has(each))
  var early = known_requests(@world, @answered)
  early.retain((request, _) => not @asked.has(request) and not useful.has(request))

  batch = @loader.next_batch(max_size) else []
  expect batch.first_items(useful.size) == useful.first_items(max_size)
  expect batch.size == min(max_size, useful.size + early.size) and Set.of(batch).size == batch.size
  rest = batch[min(useful.size, batch.size)..]
  expect rest.all(request => early.has(request))
  if not @world.budget.expand_once {
    expect rest.map(request => early[request]) == early.values().sorted().first_items(rest.size)
  }

  @asked.extend(batch)
  @after_call()
}

// Raises the limits. The nodes have to stay, and the tree has to be that of a load which had these
// limits from the start.
pub fn CheckedLoad.raise(edit self, budget: Budget) {
  before = copy @loader.tree()
  @loader.raise_limits(budget.max_nodes, budget.max_depth)
  @world.budget = budget
  for at, was in before.nodes {
    node = @loader.tree().nodes[at]
    expect (node.key, node.value, node.parent, node.position, node.home)
      == (was.key, was.value, was.parent, was.position, was.home)
    expect was.status is :node_limit | :depth_limit or node.status == was.status
  }

  var fresh = Loader.new(@world.roots, budget)
  for request in @answered { fresh.receive(request, @world.reply(request)) }
  expect @loader.tree() == fresh.tree()
  @after_call()
}

// Tries limits that are the same as the load's or have one lower, which have to change nothing.
pub fn CheckedLoad.try_not_raising(edit self, tried: Budget) {
  var untouched = copy @loader
  if tried == @world.budget {
    @loader.raise_limits(tried.max_nodes, tried.max_depth)
  } else {
    expect @loader.raise_limits(tried.max_nodes, tried.max_depth) fails LimitLowered { .. }
  }

  var after = copy @loader
  expect after.tree() == untouched.tree() and after.next_batch(1000) == untouched.next_batch(1000)
  @after_call()
}

// The gaps have to be the model's, and each kept node has to lead where the one that's at its
// position now does. This is slow, so the caller chooses when.
pub fn CheckedLoad.check_gaps_and_kept_nodes(self) {
  tree = @loader.tree()
  expect tree.gaps() == expected_gaps(tree)
  for was in @kept {
    now = tree.nodes[was.position]
    expect (now.key, now.value) == (was.key, was.value)
    expect tree.children(was) == tree.nodes.filter(node => node.parent == now.position)
    expect tree.parent(was) == tree.parent(now) and tree.home(was) == tree.home(now)
  }
}

// Keeps any new nodes, and checks that just the waiting requests are owed, once each.
fn CheckedLoad.after_call(edit self) {
  @kept.extend(@loader.tree().nodes[@kept.size..])
  owed = @loader.owed()
  waiting = @waiting()
  expect owed.size == waiting.size and Set.of(owed) == Set.of(waiting)
}
