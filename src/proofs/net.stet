// Lemmas about chains of pointers.
part of net

proof fn Net.is_a_chain(self, follow: Follow, from: Int, to: Int, chain: Chain) {
  require @leads_within(follow, from, to, chain.steps)
  claim @leads_to(follow, from, to)

  unfold @leads_to(follow, from, to)
}

pub proof fn Net.leads_to_itself(self, follow: Follow, node: Int) {
  claim @leads_to(follow, node, node)

  @is_a_chain(follow, node, node, Chain { steps: 0 })
}

pub proof fn Net.one_step_further(self, follow: Follow, from: Int, last: Int, to: Int) {
  require @leads_to(follow, from, last), @points_at(follow, last, to)
  claim @leads_to(follow, from, to)

  unfold @leads_to(follow, from, last)
  prove every chain: Chain {
    if @leads_within(follow, from, last, chain.steps) { @leads_to(follow, from, to) }
  } by {
    prove @leads_within(follow, from, last, max(chain.steps, 0))
    @is_a_chain(follow, from, to, Chain { steps: max(chain.steps, 0) + 1 })
  }
}

// What holds of a chain's first node, and is passed on by each pointer, holds of its last.
pub proof fn Net.along_chains(self, follow: Follow, from: Int, to: Int, holds: fn(Int) -> Bool) {
  require @leads_to(follow, from, to), holds(from)
  require every node in 0..@size() {
    every pointer in @held[node] {
      if holds(node) and (follow == :any_pointer or not pointer.is_interior()) {
        holds(pointer.target())
      }
    }
  }

  claim holds(to)

  unfold @leads_to(follow, from, to)
  prove every chain: Chain {
    if @leads_within(follow, from, to, chain.steps) { holds(to) }
  } by {
    @along_steps(follow, from, to, chain.steps, holds)
  }
}

proof fn Net.along_steps(
  self,
  follow: Follow,
  from: Int,
  to: Int,
  steps: Int,
  holds: fn(Int) -> Bool,
) {
  require holds(from)
  require every node in 0..@size() {
    every pointer in @held[node] {
      if holds(node) and (follow == :any_pointer or not pointer.is_interior()) {
        holds(pointer.target())
      }
    }
  }

  claim if @leads_within(follow, from, to, steps) { holds(to) }
  decreases steps

  if steps > 0 {
    prove every last in 0..@size() {
      if @leads_within(follow, from, last, steps - 1) { holds(last) }
    } by {
      @along_steps(follow, from, last, steps - 1, holds)
    }
  }
}

// A chain of start pointers can be joined to any other.
pub proof fn Net.chains_join(self, follow: Follow, from: Int, middle: Int, to: Int) {
  require @leads_to(:any_pointer, from, middle), @leads_to(follow, middle, to)
  claim @leads_to(:any_pointer, from, to)

  prove every node in 0..@size() {
    every pointer in @held[node] {
      if @leads_to(:any_pointer, from, node) { @leads_to(:any_pointer, from, pointer.target()) }
    }
  } by {
    @one_step_further(:any_pointer, from, node, pointer.target())
  }

  @along_chains(follow, middle, to, node => @leads_to(:any_pointer, from, node))
}
