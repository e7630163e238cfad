import random

const process_count = 8

fn any_process(edit rng: random.Rng) -> u32 { u32(rng.below(process_count)) }

fn any_visibility(edit rng: random.Rng) -> Visibility {
  if rng.chance(0.6) { :hidden } else { Visibility.all[rng.below(Visibility.all.size)] }
}

fn Graph.bind_at_random(edit self, edit rng: random.Rng, binding: u32) {
  cap = if rng.chance(0.5) { Rank.focused } else { Rank.all[rng.below(rank_count)] }
  client = any_process(edit rng)
  @add_binding(binding, client, any_process(edit rng), cap)
}

// The laws in proved.stet are about settled graphs, and this is what ties them to the code.
test "every change leaves the graph settled" (seed: u32) {
  set_time_limit(120s)
  var graph = Graph(), rng = random.new(seed)
  for process in 0..process_count { graph.add_process(u32(process), any_visibility(edit rng)) }
  for binding in 0..rng.between(4, 24) { graph.bind_at_random(edit rng, u32(binding)) }
  for _ in 0..30 {
    process = any_process(edit rng)
    graph.set_visibility(process, any_visibility(edit rng))
    claim graph.is_settled()

    replaced = u32(rng.below(graph.bindings.edges.size))
    graph.remove_binding(replaced)
    claim graph.is_settled()

    restarted = any_process(edit rng)
    graph.remove_process(restarted)
    removed = [replaced] + graph.dropped
    claim graph.is_settled()

    graph.add_process(restarted, any_visibility(edit rng))
    claim graph.is_settled()

    for binding in removed {
      graph.bind_at_random(edit rng, binding)
      claim graph.is_settled()
    }
  }
}
