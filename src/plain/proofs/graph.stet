// Lemmas about chains of pointers.
part of graph

proof fn is_a_chain(graph: Graph, follow: Follow, from: Int, to: Int, chain: Chain) {
  require graph.leads_within(follow, from, to, chain.steps)
  claim graph.leads_to(follow, from, to)
}

proof fn one_step_further(graph: Graph, follow: Follow, from: Int, last: Int, to: Int) {
  require graph.leads_to(follow, from, last), graph.points_at(follow, last, to)
  claim graph.leads_to(follow, from, to)

  prove every chain: Chain {
    if graph.leads_within(follow, from, last, chain.steps) { graph.leads_to(follow, from, to) }
  } by {
    prove graph.leads_within(follow, from, last, max(chain.steps, 0))
    is_a_chain(graph, follow, from, to, Chain { steps: max(chain.steps, 0) + 1 })
  }
}

// A chain can't leave a closed set of nodes.
pub proof fn Graph.chains_stay_inside(self, follow: Follow, seen: [Bool], from: Int, to: Int) {
  require @is_closed(follow, seen), 0 <= from < seen.size, seen[from], @leads_to(follow, from, to)
  claim 0 <= to < seen.size and seen[to]

  prove every chain: Chain {
    if @leads_within(follow, from, to, chain.steps) { 0 <= to < seen.size and seen[to] }
  } by {
    steps_stay_inside(self, follow, seen, from, to, chain.steps)
  }
}

proof fn steps_stay_inside(
  graph: Graph,
  follow: Follow,
  seen: [Bool],
  from: Int,
  to: Int,
  steps: Int,
) {
  require graph.is_closed(follow, seen), 0 <= from < seen.size, seen[from]
  claim if graph.leads_within(follow, from, to, steps) { 0 <= to < seen.size and seen[to] }
  decreases steps

  if steps > 0 {
    prove every last in 0..=graph.block_count {
      if graph.leads_within(follow, from, last, steps - 1) { last < seen.size and seen[last] }
    } by {
      steps_stay_inside(graph, follow, seen, from, last, steps - 1)
    }
  }
}

pub proof fn Graph.start_chains_are_chains(self, from: Int, to: Int) {
  require @leads_to(:start_pointers, from, to)
  claim @leads_to(:any_pointer, from, to)

  prove every chain: Chain {
    if @leads_within(:start_pointers, from, to, chain.steps) {
      @leads_within(:any_pointer, from, to, chain.steps)
    }
  } by {
    start_steps_are_steps(self, from, to, chain.steps)
  }
}

proof fn start_steps_are_steps(graph: Graph, from: Int, to: Int, steps: Int) {
  claim if graph.leads_within(:start_pointers, from, to, steps) {
    graph.leads_within(:any_pointer, from, to, steps)
  }

  decreases steps

  if steps > 0 {
    prove every last in 0..=graph.block_count {
      if graph.leads_within(:start_pointers, from, last, steps - 1) {
        graph.leads_within(:any_pointer, from, last, steps - 1)
      }
    } by {
      start_steps_are_steps(graph, from, last, steps - 1)
    }
  }
}

pub proof fn Graph.chains_join(self, follow: Follow, from: Int, middle: Int, to: Int) {
  require @leads_to(follow, from, middle), @leads_to(follow, middle, to)
  claim @leads_to(follow, from, to)

  prove every chain: Chain {
    if @leads_within(follow, middle, to, chain.steps) { @leads_to(follow, from, to) }
  } by {
    steps_extend_a_chain(self, follow, from, middle, to, chain.steps)
  }
}

proof fn steps_extend_a_chain(
  graph: Graph,
  follow: Follow,
  from: Int,
  middle: Int,
  to: Int,
  steps: Int,
) {
  require graph.leads_to(follow, from, middle)
  claim if graph.leads_within(follow, middle, to, steps) { graph.leads_to(follow, from, to) }
  decreases steps

  if steps > 0 {
    prove every last in 0..=graph.block_count {
      if graph.leads_within(follow, middle, last, steps - 1) and graph.points_at(follow, last, to) {
        graph.leads_to(follow, from, to)
      }
    } by {
      steps_extend_a_chain(graph, follow, from, middle, last, steps - 1)
      one_step_further(graph, follow, from, last, to)
    }
  }
}
