import random

const process_count = 8

fn any_process(edit rng: random.Rng) -> u32 { u32(rng.below(process_count)) }

fn any_own_rank(edit rng: random.Rng) -> Rank {
  if rng.chance(0.6) { :unneeded } else { Rank.all[rng.below(rank_count)] }
}

fn Graph.bind_at_random(edit self, edit rng: random.Rng, binding: u32) {
  cap = if rng.chance(0.5) { Rank.focused } else { Rank.all[rng.below(rank_count)] }
  client = any_process(edit rng)
  @add_binding(binding, client, any_process(edit rng), cap)
}

// This is proved too, but a test shows a slip sooner, and with an example.
test "every change leaves the graph settled" (seed: u32) {
  set_time_limit(120s)
  var graph = Graph(), rng = random.new(seed)
  for process in 0..process_count { graph.add_process(u32(process), any_own_rank(edit rng)) }
  for binding in 0..rng.between(4, 24) { graph.bind_at_random(edit rng, u32(binding)) }
  for _ in 0..30 {
    process = any_process(edit rng)
    graph.set_own_rank(process, any_own_rank(edit rng), is_in_grace: false)
    claim graph.is_settled()

    replaced = u32(rng.below(graph.bindings.edges.size))
    graph.remove_binding(replaced)
    claim graph.is_settled()

    restarted = any_process(edit rng)
    graph.remove_process(restarted)
    removed = [replaced] + graph.dropped
    claim graph.is_settled()

    graph.add_process(restarted, any_own_rank(edit rng))
    claim graph.is_settled()

    for binding in removed {
      graph.bind_at_random(edit rng, binding)
      claim graph.is_settled()
    }
  }
}

// Each handover adds one to the depth of the chain's last process, however short the chain stays.
test "a relay of services can go on past four billion handovers" {
  var graph = Graph()
  for process in u32(0)..4 {
    graph.add_process(process, if process == 0 { :focused } else { :unneeded })
  }

  graph.add_binding(0, 0, 1, :focused)
  graph.add_binding(1, 1, 2, :focused)
  graph.nodes[2].standing.depth = u32.max_value() - 5  // No test could make that many.
  var first = u32(1), second = u32(2), spare = u32(3)
  for _ in 0..10 {
    graph.add_binding(u32(graph.bindings.edges.size), second, spare, :focused)
    graph.add_binding(u32(graph.bindings.edges.size), 0, second, :focused)
    graph.remove_process(first)
    graph.add_process(first, :unneeded)
    (first, second, spare) = (second, spare, first)
  }

  expect graph.standing(second).rank == :focused and graph.standing(second).depth > u32.max_value()
}

// What a change is made to: a process's own rank or life, or a binding.
type Target = process(u32) | binding(u32)

// Whether a change affects a process, as NOTES.md defines that for rule 6.
fn is_affected(process: u32, target: Target, before: Graph, after: Graph) -> Bool {
  var link = process
  loop {
    has_risen = after.standing(link).rank.outranks(before.standing(link).rank)
    if has_risen or target == :process(link) { return true }
    support = before.standing(link).support else return false
    if target == :binding(support) { return true }
    link = before.bindings.edges[support].client
  }
}

fn Graph.expect_local(edit self, target: Target, change: fn(edit Graph)) {
  before = copy self
  change(edit self)
  for process in u32(0)..process_count {
    // At worst it's reset, rises to each of the four ranks above that, and has its depth lowered.
    limit = if is_affected(process, target, before, self) { 6 } else { 0 }
    times = @touched.count(each => each == process)
    expect times <= limit
    expect times > 0 or @standing(process) == before.standing(process)
  }
}

test "a change recomputes only the processes that it affects" (seed: u32) {
  set_time_limit(120s)
  var graph = Graph(), rng = random.new(seed)
  for process in 0..process_count { graph.add_process(u32(process), any_own_rank(edit rng)) }
  var unused = List.filled_by(rng.between(4, 24), binding => u32(binding))
  for _ in 0..30 {
    for binding in unused {
      graph.expect_local(:binding(binding), (edit each) => each.bind_at_random(edit rng, binding))
    }

    shown = any_process(edit rng)
    own_rank = any_own_rank(edit rng)
    graph.expect_local(:process(shown), (edit each) => each.set_own_rank(shown, own_rank, false))

    replaced = u32(rng.below(graph.bindings.edges.size))
    graph.expect_local(:binding(replaced), (edit each) => each.remove_binding(replaced))

    restarted = any_process(edit rng)
    graph.expect_local(:process(restarted), (edit each) => each.remove_process(restarted))
    unused = [replaced] + graph.dropped
    graph.add_process(restarted, any_own_rank(edit rng))
    expect graph.touched.is_empty()
  }
}
