// Lemmas about chains of pointers.
part of net

proof fn Net.is_a_chain(self, follow: Follow, from: Int, to: Int, chain: Chain) {
  require @leads_within(follow, from, to, chain.steps)
  claim @leads_to(follow, from, to)
}

pub proof fn Net.leads_to_itself(self, follow: Follow, node: Int) {
  claim @leads_to(follow, node, node)
}

pub proof fn Net.one_step_further(self, follow: Follow, from: Int, last: Int, to: Int) {
  require @leads_to(follow, from, last), @points_at(follow, last, to)
  claim @leads_to(follow, from, to)

  unfold @leads_to(follow, from, last)
  prove every chain: Chain {
    if @leads_within(follow, from, last, chain.steps) { @leads_to(follow, from, to) }
  } by {
    prove @leads_within(follow, from, last, max(chain.steps, 0))
    @is_a_chain(follow, from, to, Chain { steps: max(chain.steps, 0) + 1 })
  }
}

// What holds of a chain's first node, and is passed on by each pointer, holds of its last.
pub proof fn Net.along_chains(self, follow: Follow, from: Int, to: Int, holds: fn(Int) -> Bool) {
  require @leads_to(follow, from, to), holds(from)
  require every node in 0..@size() {
    every pointer in @held[node] {
      if holds(node) and (follow == :any_pointer or not pointer.is_interior()) {
        holds(pointer.target())
      }
    }
  }

  claim holds(to)

  prove every chain: Chain {
    if @leads_within(follow, from, to, chain.steps) { holds(to) }
  } by {
    @along_steps(follow, from, to, chain.steps, holds)
  }
}

proof fn Net.along_steps(
  self,
  follow: Follow,
  from: Int,
  to: Int,
  steps: Int,
  holds: fn(Int) -> Bool,
) {
  require holds(from)
  require every node in 0..@size() {
    every pointer in @held[node] {
      if holds(node) and (follow == :any_pointer or not pointer.is_interior()) {
        holds(pointer.target())
      }
    }
  }

  claim if @leads_within(follow, from, to, steps) { holds(to) }
  decreases steps

  if steps > 0 {
    prove every last in 0..@size() {
      if @leads_within(follow, from, last, steps - 1) { holds(last) }
    } by {
      @along_steps(follow, from, last, steps - 1, holds)
    }
  }
}

// A chain of start pointers can be joined to any other.
pub proof fn Net.chains_join(self, follow: Follow, from: Int, middle: Int, to: Int) {
  require @leads_to(:any_pointer, from, middle), @leads_to(follow, middle, to)
  claim @leads_to(:any_pointer, from, to)

  prove every node in 0..@size() {
    every pointer in @held[node] {
      if @leads_to(:any_pointer, from, node) { @leads_to(:any_pointer, from, pointer.target()) }
    }
  } by {
    @one_step_further(:any_pointer, from, node, pointer.target())
  }

  @along_chains(follow, middle, to, node => @leads_to(:any_pointer, from, node))
}

pub proof fn Net.chain_is_in_whole(self, whole: Net, ids: [BlockId], from: Int, to: Int) {
  require @is_part_of(whole, ids), 0 <= from < ids.size, @leads_to(:any_pointer, from, to)
  claim 0 <= to < ids.size and whole.leads_to(:any_pointer, ids[from], ids[to])

  whole.leads_to_itself(:any_pointer, ids[from])
  prove every n in 0..ids.size {
    every pointer in @held[n] {
      if whole.leads_to(:any_pointer, ids[from], ids[n]) {
        whole.leads_to(:any_pointer, ids[from], ids[pointer.target()])
      }
    }
  } by {
    whole.one_step_further(:any_pointer, ids[from], ids[n], ids[pointer.target()])
  }

  @along_chains(
    :any_pointer,
    from,
    to,
    n => 0 <= n < ids.size and whole.leads_to(:any_pointer, ids[from], ids[n]),
  )
}

// Whether the part's node `from` leads to the whole's node, if that's in the part at all.
spec fn Net.leads_to_any_at(self, ids: [BlockId], from: Int, node: Int) -> Bool {
  every n, id in ids {
    if id == node { @leads_to(:any_pointer, from, n) }
  }
}

// A chain that ends in a part which nothing else points into is all in that part.
pub proof fn Net.chain_is_in_part(self, whole: Net, ids: [BlockId], node: Int, to: Int) {
  require @is_part_of(whole, ids), whole.keeps_out_of(ids), 0 <= to < ids.size
  require whole.leads_to(:any_pointer, node, ids[to])
  claim any from, id in ids { id == node and @leads_to(:any_pointer, from, to) }

  if not is_listed(ids, node) {
    whole.along_chains(:any_pointer, node, ids[to], each => not is_listed(ids, each))
  }

  prove every from, id in ids {
    if id == node { @leads_to(:any_pointer, from, to) }
  } by {
    @chain_between_members(whole, ids, from, to)
  }
}

proof fn Net.chain_between_members(self, whole: Net, ids: [BlockId], from: Int, to: Int) {
  require @is_part_of(whole, ids), whole.keeps_out_of(ids), 0 <= from < ids.size, 0 <= to < ids.size
  require whole.leads_to(:any_pointer, ids[from], ids[to])
  claim @leads_to(:any_pointer, from, to)

  @leads_to_itself(:any_pointer, from)
  prove every last in 0..ids.size {
    every n in 0..ids.size {
      if @leads_to(:any_pointer, from, last) and whole.points_at(:any_pointer, ids[last], ids[n]) {
        @leads_to(:any_pointer, from, n)
      }
    }
  } by {
    @one_step_further(:any_pointer, from, last, n)
  }

  whole.along_chains(:any_pointer, ids[from], ids[to], node => @leads_to_any_at(ids, from, node))
}
