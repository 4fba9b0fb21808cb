// Finding all that can be reached by a chain of links, whatever it is that links things.

// The indexes of the things that are passed through, in order.
pub type Chain = List<Size>

pub spec fn is_chain(
  chain: [Size],
  count: Size,
  is_start: pure fn(Size) -> Bool,
  leads: pure fn(Size, Size) -> Bool,
) -> Bool {
  chain.size > 0
    and (every index in chain { index < count })
    and is_start(chain[0])
    and every step in 1..chain.size { leads(chain[step - 1], chain[step]) }
}

// Returns a chain to each of `count` things, or none if there's no way to it.
pub fn search(
  count: Size,
  is_start: pure fn(Size) -> Bool,
  leads: pure fn(Size, Size) -> Bool,
) -> List<Chain?> {
  claim result.size == count and are_chains(result, is_start, leads)

  // Nothing that can be reached is missed.
  claim every index in 0..count { not is_start(index) or result[index] is not none }
  claim every index, found in result { found is none or is_explored(index, result, leads) }
  claim every chain: Chain {
    if is_chain(chain, count, is_start, leads) {
      every step in 0..chain.size { result[chain[step]] is not none }
    }
  }

  var chains = List<Chain?>.filled(count, none), queue = List<Size>()
  for index in 0..count {
    if is_start(index) {
      chains[index] = [index]
      queue.push(index)
    }
  }

  var done: Size = 0
  while done < queue.size {
    // The search is breadth first, and all that's before `done` has been followed to its
    // neighbours.
    invariant every at in 0..done { is_explored(queue[at], chains, leads) }

    branch_out(edit chains, edit queue, copy queue[done], is_start, leads)
    done += 1
  }

  chains
}

// Extends the chain that ends at `end` into each new thing that it leads to.
fn branch_out(
  edit chains: List<Chain?>,
  edit queue: List<Size>,
  end: Size,
  is_start: pure fn(Size) -> Bool,
  leads: pure fn(Size, Size) -> Bool,
) {
  proved require are_chains(chains, is_start, leads) and are_queued(chains, queue)
  claim chains.size == old chains.size
  claim are_chains(chains, is_start, leads) and are_queued(chains, queue)
  claim queue.size >= old queue.size and every at, index in old queue { queue[at] == index }
  claim every index, known in old chains { known is none or chains[index] is not none }
  claim is_explored(end, chains, leads)

  chain = copy chains[end] else panic("a thing is given its chain as it's queued")
  for index in 0..chains.size {
    if chains[index] is none and leads(end, index) {
      chains[index] = chain + [index]
      queue.push(index)
    }
  }
}

// Each chain that has been found is a real one, and ends at its own index.
pub spec fn are_chains(
  chains: [Chain?],
  is_start: pure fn(Size) -> Bool,
  leads: pure fn(Size, Size) -> Bool,
) -> Bool {
  every index, found in chains {
    if found is some(chain) {
      is_chain(chain, chains.size, is_start, leads) and chain[chain.size - 1] == index
    }
  }
}

// The queue has just the things that have a chain.
spec fn are_queued(chains: [Chain?], queue: [Size]) -> Bool {
  (every index in queue { index < chains.size and chains[index] is not none })
    and every index, found in chains { found is none or queue.has(index) }
}

// All that `from` leads to has a chain.
pub spec fn is_explored(from: Size, chains: [Chain?], leads: pure fn(Size, Size) -> Bool) -> Bool {
  every index, found in chains {
    if leads(from, index) { found is not none }
  }
}
