// Why two sweeps find the heads of the leaks.
part of leaks

// Whether no block at a lower address leads to this one.
spec fn is_first(graph: Graph, id: Int) -> Bool {
  every lower in 0..id { not graph.leads_to(:any_pointer, lower, id) }
}

spec fn has_candidate(graph: Graph, is_candidate: [Bool], id: Int) -> Bool {
  any candidate in 0..is_candidate.size {
    is_candidate[candidate] and graph.leads_to(:any_pointer, candidate, id)
  }
}

spec fn are_candidates(graph: Graph, classes: [Class], is_candidate: [Bool]) -> Bool {
  is_candidate.size == classes.size and every id in 0..classes.size {
    (if is_candidate[id] { is_first(graph, id) })
      and (if classes[id] == :lost { has_candidate(graph, is_candidate, id) })
  }
}

// Whether the marked lost blocks, and no others, have heads that lead to them.
spec fn is_grouped_so_far(graph: Graph, classes: [Class], seen: [Bool], heads: [BlockId?]) -> Bool {
  heads.size == classes.size and seen.size == classes.size and every id in 0..heads.size {
    match heads[id] {
      some(head) => seen[id]
        and classes[id] == :lost
        and head < heads.size
        and heads[head] == head
        and graph.leads_to(:any_pointer, head, id)
      none => seen[id] == (classes[id] != :lost)
    }
  }
}

// Some candidate leads to `id`, and so to `head`. A lower one can't, and a higher one would have
// marked `head` by now. So that candidate is `head` itself.
proof fn unseen_candidate_is_a_head(
  graph: Graph,
  classes: [Class],
  is_candidate: [Bool],
  seen: [Bool],
  head: Int,
  id: Int,
) {
  require are_candidates(graph, classes, is_candidate),
    seen.size == classes.size,
    graph.is_closed(:any_pointer, seen)
  require 0 <= head < seen.size, 0 <= id < seen.size, is_candidate[head], not seen[head]
  require every each in 0..seen.size {
    if classes[each] != :lost or (each > head and is_candidate[each]) { seen[each] }
  }

  require graph.leads_to(:any_pointer, id, head)
  claim not seen[id] and graph.leads_to(:any_pointer, head, id)

  if seen[id] { graph.chains_stay_inside(:any_pointer, seen, id, head) }
  prove every candidate in 0..seen.size {
    if is_candidate[candidate] and graph.leads_to(:any_pointer, candidate, id) { candidate == head }
  } by {
    graph.chains_join(:any_pointer, candidate, id, head)
  }
}

proof fn candidates_lead_to_all(
  graph: Graph,
  classes: [Class],
  is_candidate: [Bool],
  seen: [Bool],
  id: Int,
) {
  require are_candidates(graph, classes, is_candidate),
    seen.size == classes.size,
    graph.is_closed(:any_pointer, seen)
  require 0 <= id < seen.size
  require every each in 0..seen.size {
    if classes[each] != :lost or is_candidate[each] { seen[each] }
  }

  claim seen[id]

  prove every candidate in 0..seen.size {
    if is_candidate[candidate] and graph.leads_to(:any_pointer, candidate, id) { seen[id] }
  } by {
    graph.chains_stay_inside(:any_pointer, seen, candidate, id)
  }
}
