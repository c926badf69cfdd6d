// The plain version of src/ranking.stet, which charges each leak to a call site and ranks the
// sites. The program never runs it. It's only here for tests to compare the fast code with, so keep
// the two separate.
import /src/heap_map { HeapMap }
import /src/pointer { BlockId }
import /src/results { Class, Culprit, Grouping, Leak, Share, Tally }

// Tallies of blocks, by the call site that allocated them.
type Shares = Map<u32, Tally>

// What's been charged to one call site so far.
type Account {
  total: Tally = Tally {},
  leaks: List<Leak> = [],
  tops: Shares = Map(),
  beneath: Shares = Map(),
}

data Member { head: BlockId, id: BlockId }

pub fn rank_culprits(map: HeapMap, grouping: Grouping) -> List<Culprit> {
  var members = List<Member>()
  for id, head in grouping.heads {
    if head is some(lost_under) { members.push(Member { head: lost_under, id: BlockId(id) }) }
  }

  members.sort_by_int(member => member.head)
  var accounts = Map<u32, Account>()
  for leak in members.chunks_by(member => member.head) {
    site = site_to_blame(map, grouping, leak)
    accounts.get_or_insert_by(site, () => Account {}).charge(map, grouping, leak)
  }

  var culprits = List<Culprit>()
  for site, account in take accounts { culprits.push(account.close(map, site)) }
  culprits.sort_by(culprit => rank(map, culprit.site, culprit.total))
  culprits
}

// Returns the site that allocated most of the bytes of a leak's top. Going by addresses would split
// one mistake between sites, wherever the allocator happened to put a cycle's blocks.
fn site_to_blame(map: HeapMap, grouping: Grouping, leak: [Member]) -> u32 {
  head_site = map.blocks.site(leak[0].head)
  if leak.all(member => not grouping.is_top[member.id] or map.blocks.site(member.id) == head_site) {
    return head_site
  }

  var shares = Shares()
  for member in leak {
    block = map.blocks.get(member.id)
    if grouping.is_top[member.id] { shares.get_or_insert(block.site, Tally {}).add(block) }
  }

  ranked(map, shares)[0].site
}

fn Account.charge(edit self, map: HeapMap, grouping: Grouping, members: [Member]) {
  var leak = Leak { head: members[0].head, top: Tally {}, beneath: Tally {} }
  for member in members {
    block = map.blocks.get(member.id)
    if grouping.is_top[member.id] {
      leak.top.add(block)
      @tops.get_or_insert(block.site, Tally {}).add(block)
    } else {
      leak.beneath.add(block)
      @beneath.get_or_insert(block.site, Tally {}).add(block)
    }
  }

  @total = @total.plus(leak.total())
  @leaks.push(leak)
}

fn Account.close(take self, map: HeapMap, site: u32) -> Culprit {
  var largest_first = take @leaks
  largest_first.sort_by_int(leak => -leak.total().bytes)
  (tops, beneath) = (ranked(map, @tops), ranked(map, @beneath))
  Culprit { site, total: @total, leaks: largest_first, tops, beneath }
}

// Ranks the call sites of the blocks that only interior pointers keep alive.
pub fn rank_interior_only(map: HeapMap, classes: [Class]) -> List<Share> {
  var shares = Shares()
  for id, class in classes {
    if class != :interior_only { continue }
    block = map.blocks.get(id)
    shares.get_or_insert(block.site, Tally {}).add(block)
  }

  ranked(map, shares)
}

fn ranked(map: HeapMap, shares: Shares) -> List<Share> {
  var list = shares.map((site, tally) => Share { site, tally })
  list.sort_by(share => rank(map, share.site, share.tally))
  list
}

// The most bytes come first, and ties go by name.
fn rank(map: HeapMap, site: u32, tally: Tally) -> (Int, Str) { (-tally.bytes, map.sites[site]) }
