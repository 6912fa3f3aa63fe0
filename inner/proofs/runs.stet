// What the runs keep true, and lemmas about it.
part of runs

spec fn Runs.is_sound(self) -> Bool {
  @is_shaped()
    and @is_binned()
    and is_searchable(@runs, @edged)
    and @free_blocks == @free.total()
    and @free_blocks == holds.unused(@held, @capacity)
}

// The part of that which holds even partway through a split or a merge.
spec fn Runs.is_shaped(self) -> Bool {
  is_ring(@runs, @capacity)
    and are_vacant(@runs, @vacant)
    and is_index_of(@runs, @index)
    and is_cut_for(@runs, @edged, @capacity)
    and has_holders(@runs, @held)
}

// Run 1 is the empty one that closes the ring.
spec fn is_live(runs: [Run], id: Int) -> Bool {
  0 <= id < runs.size and (runs[id].size > 0 or id == 1)
}

// The runs don't overlap, and each is linked to its neighbors.
spec fn is_ring(runs: [Run], capacity: Size) -> Bool {
  2 <= runs.size <= 1 << 32
    and runs[1].start == capacity
    and runs[1].size == 0
    and (every id, run in runs {
      if run.size > 0 { run.end() <= capacity and is_linked(runs, id, run.next) }
    })
    and (every id, run in runs {
      if is_live(runs, id) and run.start > 0 { is_linked(runs, run.previous, id) }
    })
    and every id, run in runs {
      every other_id, other in runs {
        if id != other_id and run.size > 0 and other.size > 0 {
          run.end() <= other.start or other.end() <= run.start
        }
      }
    }
}

spec fn is_linked(runs: [Run], id: Int, next: Int) -> Bool {
  0 <= id < runs.size
    and runs[id].size > 0
    and is_live(runs, next)
    and runs[id].next == next
    and runs[next].previous == id
    and runs[id].end() == runs[next].start
}

spec fn are_vacant(runs: [Run], vacant: [u32]) -> Bool {
  vacant.all_distinct(id => id) and every id in vacant {
    id < runs.size and not is_live(runs, id) and runs[id].holders.size == 0
  }
}

spec fn is_index_of(runs: [Run], index: SortedMap<Int, u32>) -> Bool {
  index.is_valid()
    and (every id, run in runs {
      if run.is_indexed {
        is_live(runs, id) and index.get(run.start) is some(found) and found == id
      }
    })
    and every start: Int {
      if index.get(start) is some(id) {
        id < runs.size and runs[id].is_indexed and runs[id].start == start
      }
    }
}

// Every extent is made of whole runs, and has an edge at each end that keeps it so.
spec fn is_cut_for(runs: [Run], edged: [Hold], capacity: Size) -> Bool {
  (every hold in edged {
    if hold.is_live() {
      hold.end <= capacity and is_live(runs, hold.first) and runs[hold.first].start == hold.start
    }
  })
    and (every run in runs {
      every hold in edged { not cuts(hold, run) }
    })
    and every id, run in runs {
      if is_live(runs, id) { run.edges >= needed_edges(edged, capacity, run.start) }
    }
}

spec fn cuts(hold: Hold, run: Run) -> Bool {
  hold.is_live() and (run.start < hold.start < run.end() or run.start < hold.end < run.end())
}

spec fn needed_edges(edged: [Hold], capacity: Size, block: Int) -> Int {
  edges_at(edged, block) + Int(block == 0 or block == capacity)
}

spec fn Runs.spare_edges(self, id: u32) -> Int {
  if id < @runs.size {
    @runs[id].edges - needed_edges(@edged, @capacity, @runs[id].start)
  } else {
    0
  }
}

spec fn has_holders(runs: [Run], held: [Hold]) -> Bool {
  every run in runs {
    every block in run.start..run.end() { lists(run.holders, held, block) }
  }
}

spec fn is_searchable(runs: [Run], edged: [Hold]) -> Bool {
  every run in runs {
    every hold in edged {
      if run.size > 0 and hold.start < run.start < hold.end { run.is_indexed }
    }
  }
}

spec fn Runs.is_binned(self) -> Bool {
  every id: u32 { @free.size_of(id) == free_size(@runs, id) }
}

spec fn free_size(runs: [Run], id: u32) -> Int {
  if id < runs.size and runs[id].holders.size == 0 { runs[id].size } else { 0 }
}

spec fn Runs.has_totals_of(self, before: Runs) -> Bool {
  @held == before.held
    and @edged == before.edged
    and @capacity == before.capacity
    and @free_blocks == before.free_blocks
    and @free.total() == before.free.total()
}

// Whether `runs` is `before` with one run split in two.
spec fn is_split(runs: [Run], before: [Run], id: u32, rest: u32, kept: Size) -> Bool {
  id < before.size <= runs.size
    and rest < runs.size
    and not is_live(before, rest)
    and (runs.size == before.size or rest == before.size == runs.size - 1)
    and runs[id].size == kept
    and runs[id].next == rest
    and runs[rest].start == before[id].start + kept
    and runs[rest].size == before[id].size - kept
    and runs[rest].holders == before[id].holders
    and every other, run in before {
      other == rest
        or (runs[other].start == run.start
          and runs[other].holders == run.holders
          and runs[other].edges == run.edges
          and runs[other].is_indexed == run.is_indexed
          and (other == id or runs[other].size == run.size))
    }
}

proof fn no_edge_inside(all: Runs, id: u32, block: Int) {
  require all.is_shaped(), is_live(all.runs, id), all.runs[id].start < block < all.runs[id].end()
  claim needed_edges(all.edged, all.capacity, block) == 0
}

// A run with no edge has the same holders as the one before it.
proof fn can_merge(all: Runs, id: u32) {
  require all.is_shaped(), all.edged == all.held, is_live(all.runs, id)
  require needed_edges(all.edged, all.capacity, all.runs[id].start) == 0

  spec run = all.runs[id]
  claim is_linked(all.runs, run.previous, id), is_linked(all.runs, id, run.next)
  claim every hold in all.edged { not hold.has_edge(run.start) }
  claim every block in run.start..run.end() {
    lists(all.runs[run.previous].holders, all.held, block)
  }

  claim (all.runs[run.previous].holders.size == 0) == (run.holders.size == 0)

  before = all.runs[run.previous]
  holds.no_edge_parts_references(all.held, run.start - 1, run.start)
  holds.list_carries_over(before.holders, all.held, run.start - 1, all.held, run.start)

  holds.read_holders(before.holders, all.held, run.start, [])
  holds.read_holders(run.holders, all.held, run.start, [])
}

spec fn differ_in_holders(runs: [Run], before: [Run], id: u32) -> Bool {
  id < before.size
    and runs.size == before.size
    and runs == before.with_item_at(id, Run { ..before[id], holders: runs[id].holders })
}

proof fn only_one_run_changes(
  runs: [Run],
  before: [Run],
  id: u32,
  profile: u32,
  held: [Hold],
  held_before: [Hold],
) {
  require differ_in_holders(runs, before, id), runs[id].size > 0, has_holders(before, held_before)
  require every other_id, other in before {
    other_id == id
      or other.size == 0
      or other.end() <= runs[id].start
      or runs[id].end() <= other.start
  }

  require adds(held, held_before, profile, runs[id].start, runs[id].end())
    or adds(held_before, held, profile, runs[id].start, runs[id].end())
  require holds.lists_all(runs[id].holders, held, runs[id].start, runs[id].end())
  claim has_holders(runs, held)
}

proof fn same_references_keep_holders(runs: [Run], before: [Hold], held: [Hold], capacity: Size) {
  require has_holders(runs, before),
    every block: Int { holds.have_same_references(before, block, held, block) }
  claim has_holders(runs, held), holds.unused(held, capacity) == holds.unused(before, capacity)

  holds.alike_holds_count_alike(before, held, capacity, [])
}

proof fn totals_stay(totals: Ledger, before: [Hold], held: [Hold], capacity: Size) {
  require totals.agrees(before, capacity), every block: Int { holds.are_alike(before, held, block) }
  claim totals.agrees(held, capacity),
    holds.unused(held, capacity) == holds.unused(before, capacity)

  ledger.agrees_with_alike(totals, before, held, capacity)
  holds.alike_holds_count_alike(before, held, capacity, [])
}

proof fn covered_run_has_holders(all: Runs, id: u32, at: Int, block: Int) {
  require all.is_shaped(), id < all.runs.size, all.runs[id].start <= block < all.runs[id].end()
  require 0 <= at < all.held.size, all.held[at].covers(block)
  claim all.runs[id].holders.size > 0

  holds.find_references(all.held, all.held[at].profile, block)
}

proof fn free_run_is_uncovered(all: Runs, id: u32) {
  require all.is_shaped(), free_size(all.runs, id) > 0
  claim every hold in all.held {
    not hold.is_live() or hold.end <= all.runs[id].start or all.runs[id].end() <= hold.start
  }

  prove every at, hold in all.held {
    not hold.is_live() or hold.end <= all.runs[id].start or all.runs[id].end() <= hold.start
  } by {
    covered_run_has_holders(all, id, at, max(hold.start, all.runs[id].start))
  }
}

pub proof fn Runs.holds_fit(self) {
  require @is_valid()
  claim every hold in @held {
    if hold.is_live() { 0 <= hold.start and hold.end <= @capacity }
  }

  claim @free_blocks == holds.unused(@held, @capacity)
}

proof fn join_is_searchable(before: Runs, runs: [Run], front: Int, back: Int) {
  spec held = before.held

  require before.is_valid(), 0 <= front < held.size, 0 <= back < held.size
  require held[front].is_live(), held[back].is_live(), held[front].end == held[back].start
  require every id, run in runs {
    if run.size > 0 {
      is_live(before.runs, id)
        and run.start == before.runs[id].start
        and run.is_indexed == (id == held[back].first or before.runs[id].is_indexed)
    }
  }

  claim is_searchable(runs, holds.joined(held, front, back))
}
