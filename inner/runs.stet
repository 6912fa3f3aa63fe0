// Divides the volume into runs of blocks, each with back references to the profiles that use it.
//
// A file refers to an extent, which is a range of whole runs. Two runs stay apart only while some
// extent begins or ends between them. So all the blocks of a run have the same references, and
// there are never more runs than the extents need.

part clips, sweep, proofs/runs, proofs/sweep

import sorted { SortedMap }
import ./free_runs { FreeRuns }
import ./holds { Change, Hold, Holder, adds, edges_at, lists, references }
import ./ledger { Ledger, PartySlot }
import ./numbers { Stride, narrow }

type Run {
  start: Size,
  size: Size,  // This is 0 if the run was merged away.
  previous: u32,
  next: u32,
  edges: u32,  // How many extents begin or end at `start`.
  is_indexed: Bool = false,
  holders: List<Holder> = [],  // This is empty if the run is free.
}

// One reference to a range of blocks. Its edge keeps the id of its first run valid.
pub type Extent {
  pub readonly start: Size,
  pub readonly size: Size,
  first: u32,
  pub readonly ticket: ProofOnly<Ticket>,
}

// Where an extent is in `Runs.held`.
pub spec data Ticket { at: Int }

pub spec fn Extent.hold(self, profile: u32) -> Hold {
  Hold { profile, start: @start, end: @start + @size, first: @first }
}

pub spec fn Extent.end(self) -> Int { @start + @size }

// The runs form a ring in the order of their blocks, closed by an empty run at the volume's end.
pub type Runs {
  pub readonly free_blocks: Size,
  runs: List<Run>,
  vacant: List<u32> = [],  // The ids of runs that were merged away, for reuse.
  free: FreeRuns,

  // Finds a run in the middle of an extent by its start, without walking the runs before it. Only
  // sharing puts a boundary inside an extent, so runs that were never shared in part aren't here.
  index: SortedMap<Int, u32> = SortedMap.new(),

  pub readonly capacity: ProofOnly<Size>,
  pub readonly held: ProofOnly<List<Hold>> = proof_only([]),  // Every extent so far.

  // The extents that the edges count. It differs from `held` only partway through an update.
  edged: ProofOnly<List<Hold>> = proof_only([]),
}

// Whether the runs, their links, the bins and the index all agree with `held`.
pub spec fn Runs.is_valid(self) -> Bool {
  opaque

  @is_sound() and @edged == @held
}

pub spec fn Runs.is_counted_by(self, ledger: Ledger) -> Bool {
  @is_valid() and ledger.agrees(@held, @capacity)
}

// Whether this extent is the only one that has been given out or changed since `before`.
pub spec fn Runs.has_added(self, before: Runs, profile: u32, extent: Extent) -> Bool {
  @held == before.held + [extent.hold(profile)]
    and extent.ticket.at == before.held.size
    and extent.size > 0
    and @capacity == before.capacity
}

// Whether an extent was given to this profile, and hasn't been released.
pub spec fn Runs.has(self, profile: u32, extent: Extent) -> Bool {
  extent.size > 0
    and 0 <= extent.ticket.at < @held.size
    and @held[extent.ticket.at] == extent.hold(profile)
}

pub spec fn Runs.has_extent(self, extent: Extent) -> Bool {
  0 <= extent.ticket.at < @held.size and @has(@held[extent.ticket.at].profile, extent)
}

pub fn Runs.new(capacity: Size) -> Runs {
  claim result.free_blocks == capacity,
    result.capacity == capacity,
    result.held == [],
    result.is_valid()

  // Each end of the volume counts as an edge, so that no merge crosses it.
  whole = Run { start: 0, size: capacity, previous: 1, next: 1, edges: 1 }
  end = Run { start: capacity, size: 0, previous: 0, next: 0, edges: 1 }
  var free = FreeRuns.new()
  if capacity > 0 { free.add(0, capacity) }
  Runs { free_blocks: capacity, runs: [whole, end], free, capacity: proof_only(capacity) }
}

// Gives a profile up to `wanted` free blocks that lie together, and at least one.
pub fn Runs.allocate(edit self, profile: u32, wanted: Size, edit ledger: Ledger) -> Extent {
  proved require @is_counted_by(ledger), ledger.has_profile(profile), 0 < wanted <= @free_blocks
  claim @is_counted_by(ledger),
    ledger.has_groups_of(old ledger),
    @has_added(old self, profile, result)
  claim result.size <= wanted, @free_blocks == old @free_blocks - result.size
  claim every block in result.start..result.end() { not holds.is_used(old @held, block) }

  proof { unfold @is_valid() }
  id = @free.pick(wanted) else never
  available = @runs[id].size
  size = min(wanted, available)
  @free.remove(id, available)
  if size < available { @free.add(@split(id, size), available - size) }

  extent = Extent {
    start: @runs[id].start,
    size,
    first: id,
    ticket: proof_only(Ticket { at: @held.size }),
  }

  spec more = @held + [extent.hold(profile)]

  prove is_searchable(@runs, @edged) by { free_run_is_uncovered(old self, id) }
  prove every other: u32 {
    @free.size_of(other) == if other == id { 0 } else { free_size(@runs, other) }
  }

  proof holds.add_hold(@held, extent.hold(profile))
  @free_blocks -= size
  @add_reference(id, profile, edit ledger, proof_only(more))
  @add_edges(id, @runs[id].next, proof_only(extent.hold(profile)))
  extent
}

// Gives a profile a reference to `size` blocks of an extent, after its first `skip`.
pub fn Runs.share(
  edit self,
  profile: u32,
  source: Extent,
  skip: Size,
  size: Size,
  edit ledger: Ledger,
) -> Extent {
  proved require @is_counted_by(ledger),
    ledger.has_profile(profile),
    @has_extent(source),
    0 < size <= source.size - skip
  claim @is_counted_by(ledger),
    ledger.has_groups_of(old ledger),
    @has_added(old self, profile, result)
  claim result.start == source.start + skip, result.size == size, @free_blocks == old @free_blocks

  start = source.start + skip
  var first = @run_at(source, start)
  proof covered_run_has_holders(self, first, source.ticket.at, start)
  if @runs[first].start < start { first = @cut(first, start - @runs[first].start) }

  extent = Extent { start, size, first, ticket: proof_only(Ticket { at: @held.size }) }
  spec whole = extent.hold(profile)
  var id = first, left = size
  while left > 0 {
    invariant @is_sound(),
      @edged == old @edged,
      @capacity == old @capacity,
      @free_blocks == old @free_blocks
    invariant left <= size,
      @held == if left == size { old @held } else { old @held + [whole.up_to(whole.end - left)] }
    invariant is_live(@runs, id),
      @runs[id].start == whole.end - left,
      @runs[first].start == start,
      is_live(@runs, first)
    decreases left

    proof covered_run_has_holders(self, id, source.ticket.at, whole.end - left)
    if @runs[id].size > left { _ = @cut(id, left) }
    proof holds.lengthen_hold(old @held, whole, whole.end - left, @runs[id].end())
    left -= Stride(@runs[id].size)
    @add_reference(
      id,
      profile,
      edit ledger,
      proof_only(old @held + [whole.up_to(whole.end - left)]),
    )
    id = @runs[id].next
  }

  @add_edges(first, id, proof_only(whole))
  extent
}

// Drops a profile's reference to an extent, and frees the runs that nobody else holds.
pub fn Runs.release(edit self, profile: u32, extent: Extent, edit ledger: Ledger) {
  proved require @is_counted_by(ledger), @has(profile, extent)
  claim @is_counted_by(ledger), ledger.has_groups_of(old ledger), @capacity == old @capacity
  claim @held == (old @held).with_item_at(extent.ticket.at, extent.hold(profile).released())
  claim @free_blocks >= old @free_blocks

  spec whole = extent.hold(profile)
  spec at = extent.ticket.at
  var id = extent.first, left = extent.size
  while left > 0 {
    invariant @is_sound(),
      @edged == old @held,
      @capacity == old @capacity,
      @free_blocks >= old @free_blocks
    invariant ledger.agrees(@held, @capacity), ledger.has_groups_of(old ledger)
    invariant left <= extent.size,
      @held == (old @held).with_item_at(at, whole.from(whole.end - left))
    invariant is_live(@runs, id), @runs[id].start == whole.end - left
    decreases left

    spec fewer = (old @held).with_item_at(at, whole.from(@runs[id].end()))
    proof holds.replace_hold(@held, at, whole.from(@runs[id].end()))
    left -= Stride(@runs[id].size)
    @drop_reference(id, profile, edit ledger, proof_only(fewer))
    id = @runs[id].next
  }

  proof holds.replace_hold(@edged, at, whole.released())
  @edged = @held
  prove @is_sound()
  @drop_edge(id)
  prove @is_sound()
  @drop_edge(extent.first)
}

// Makes one extent of two that belong to the same profile and lie end to end.
pub fn Runs.join(edit self, front: Extent, back: Extent) -> Extent {
  proved require @is_valid(),
    @has_extent(front),
    @has(@held[front.ticket.at].profile, back),
    front.end() == back.start
  spec profile = (old @held)[front.ticket.at].profile
  claim @is_valid(), @capacity == old @capacity, @free_blocks == old @free_blocks
  claim result.start == front.start, result.end() == back.end(), result.ticket == front.ticket
  claim @held == holds.joined(old @held, front.ticket.at, back.ticket.at), @has(profile, result)

  proof holds.join_holds(@held, front.ticket.at, back.ticket.at)
  @held = proof_only(holds.joined(@held, front.ticket.at, back.ticket.at))
  @edged = @held
  proof same_references_keep_holders(@runs, old @held, @held, @capacity)
  @drop_edge(back.first)  // The end of the front one.
  @drop_edge(back.first)  // The start of the back one.
  if @runs[back.first].edges > 0 { @add_to_index(back.first) }

  // Only the boundary between the two is newly inside an extent. The search is slow without this.
  prove every id, run in @runs {
    if run.size > 0 {
      is_live(old @runs, id)
        and run.start == (old @runs)[id].start
        and run.is_indexed == (id == back.first or (old @runs)[id].is_indexed)
    }
  }

  proof join_is_searchable(old self, @runs, front.ticket.at, back.ticket.at)
  Extent { ..front, size: front.size + back.size }
}

// The ledger hears only of a profile's first reference to a run.
inline fn Runs.add_reference(
  edit self,
  id: u32,
  profile: u32,
  edit ledger: Ledger,
  more: ProofOnly<List<Hold>>,
) {
  proved require @is_shaped(), ledger.agrees(@held, @capacity), ledger.has_profile(profile)
  proved require id < @runs.size
    and @runs[id].size > 0
    and adds(more, @held, profile, @runs[id].start, @runs[id].end())
  claim @is_shaped(), ledger.agrees(more, @capacity), ledger.has_groups_of(old ledger)
  claim identical(self, Runs { ..old self, runs: @runs, held: more }),
    differ_in_holders(@runs, old @runs, id)
  claim @runs[id].holders.size > 0
  claim holds.unused(more, @capacity)
    == holds.unused(old @held, @capacity) - free_size(old @runs, id)

  spec change = Change {
    more,
    fewer: @held,
    start: @runs[id].start,
    end: @runs[id].end(),
    capacity: @capacity,
  }

  edit run = @runs[id]
  if run.holders.find_where(holder => holder.profile == profile) is some(at) {
    run.holders[at].references = narrow(Int(run.holders[at].references) + 1)
    proof holds.repeat_reference(change, profile, run.holders, (old @runs)[id].holders, at)
    proof totals_stay(ledger, change.fewer, more, change.capacity)
  } else {
    proof holds.change_moves_unused(change, profile, run.holders)
    ledger.record(profile, run.holders, run.size, proof_only(change))
    run.holders.push(Holder { profile, references: 1 })
    proof holds.first_reference(change, profile, (old @runs)[id].holders)
  }

  @held = more
  proof only_one_run_changes(@runs, old @runs, id, profile, more, old @held)
}

// And of its last.
inline fn Runs.drop_reference(
  edit self,
  id: u32,
  profile: u32,
  edit ledger: Ledger,
  fewer: ProofOnly<List<Hold>>,
) {
  proved require @is_sound(), ledger.agrees(@held, @capacity)
  proved require id < @runs.size
    and @runs[id].size > 0
    and adds(@held, fewer, profile, @runs[id].start, @runs[id].end())
  claim @is_sound(), ledger.agrees(fewer, @capacity), ledger.has_groups_of(old ledger)
  claim @held == fewer,
    @edged == old @edged,
    @capacity == old @capacity,
    @free_blocks >= old @free_blocks
  claim differ_in_holders(@runs, old @runs, id)

  spec change = Change {
    more: @held,
    fewer,
    start: @runs[id].start,
    end: @runs[id].end(),
    capacity: @capacity,
  }

  edit run = @runs[id]
  prove references(@held, profile, run.start) > 0 and lists(run.holders, @held, run.start)
  at = run.holders.find_where(holder => holder.profile == profile) else never
  run.holders[at].references -= 1
  if run.holders[at].references == 0 {
    run.holders.swap_remove(at)
    proof holds.change_moves_unused(change, profile, run.holders)
    ledger.record(profile, run.holders, -run.size, proof_only(change))
    if run.holders.is_empty() {
      @free_blocks += run.size
      @free.add(id, run.size)
    }
  } else {
    proof holds.repeat_reference(change, profile, (old @runs)[id].holders, run.holders, at)
    proof totals_stay(ledger, change.more, fewer, change.capacity)
  }

  @held = fewer
  proof only_one_run_changes(@runs, old @runs, id, profile, fewer, old @held)
}

// Marks where a new extent begins and ends, so that no merge crosses either place.
inline fn Runs.add_edges(edit self, first: u32, after: u32, hold: ProofOnly<Hold>) {
  proved require @is_sound(), @held == @edged + [hold], hold.is_live(), hold.first == first
  proved require is_live(@runs, first) and @runs[first].start == hold.start
  proved require is_live(@runs, after) and @runs[after].start == hold.end
  proved require is_searchable(@runs, [hold])
  claim @is_valid(), identical(self, Runs { ..old self, runs: @runs, edged: @held })

  proof holds.add_hold(@edged, hold)
  @runs[first].edges = narrow(Int(@runs[first].edges) + 1)
  @runs[after].edges = narrow(Int(@runs[after].edges) + 1)
  @edged = @held
  prove @is_sound()
}

spec fn Run.end(self) -> Int { @start + @size }

// Returns the run that has this block of an extent.
fn Runs.run_at(self, extent: Extent, block: Size) -> u32 {
  proved require @is_sound(),
    @edged == @held,
    @has_extent(extent),
    extent.start <= block < extent.end()
  claim is_live(@runs, result) and @runs[result].start <= block < @runs[result].end()

  if block < extent.start + @runs[extent.first].size { return extent.first }
  spec second = @runs[@runs[extent.first].next]
  prove second.is_indexed and @index.get(second.start) is not none
  var earlier = @index.iter().at_most(block).descending()
  entry = earlier.next() else never
  prove @index.get(entry.key) == entry.value
  prove every key: Int {
    if key <= block and @index.get(key) is not none { key <= entry.key }
  }

  spec after = @runs[@runs[entry.value].next]
  prove if after.start <= block { after.is_indexed and @index.get(after.start) is not none }
  entry.value
}

// Splits a run that's in use, and returns the new run.
fn Runs.cut(edit self, id: u32, kept: Size) -> u32 {
  proved require @is_sound(),
    is_live(@runs, id),
    0 < kept < @runs[id].size,
    @runs[id].holders.size > 0
  claim @is_sound(), @has_totals_of(old self), is_split(@runs, old @runs, id, result, kept)

  rest = @split(id, kept)
  @add_to_index(rest)
  rest
}

fn Runs.add_to_index(edit self, id: u32) {
  proved require @is_shaped(), is_live(@runs, id)
  claim @is_shaped(), @has_totals_of(old self), identical(@free, old @free)
  claim @runs == (old @runs).with_item_at(id, Run { ..(old @runs)[id], is_indexed: true })

  if not replace(edit @runs[id].is_indexed, true) { _ = @index.put(@runs[id].start, id) }
}

// Leaves a run with its first `kept` blocks, and returns a new run that has the rest.
fn Runs.split(edit self, id: u32, kept: Size) -> u32 {
  proved require @is_shaped(), is_live(@runs, id), 0 < kept < @runs[id].size
  claim @is_shaped(), @has_totals_of(old self), identical(@free, old @free)
  claim is_split(@runs, old @runs, id, result, kept)

  proof no_edge_inside(self, id, @runs[id].start + kept)
  rest_id = @vacant.pop() else { @add_run() }
  @runs.edit_two(id, rest_id, (edit run, edit rest) => {
    rest.start = run.start + kept
    rest.size = run.size - kept
    rest.previous = id
    rest.next = run.next
    rest.holders.extend(run.holders)
    run.size = kept
    run.next = rest_id
  })

  @runs[@runs[rest_id].next].previous = rest_id
  prove is_split(@runs, old @runs, id, rest_id, kept)
  rest_id
}

fn Runs.add_run(edit self) -> u32 {
  @runs.push(Run { start: 0, size: 0, previous: 0, next: 0, edges: 0 })
  narrow(@runs.size - 1)
}

// With no edge between them, two runs are covered by the same extents, so they become one.
fn Runs.drop_edge(edit self, id: u32) {
  proved require @is_shaped(),
    @is_binned(),
    @edged == @held,
    is_live(@runs, id),
    @spare_edges(id) > 0
  claim @is_shaped(), @is_binned(), @has_totals_of(old self), @runs.size == old @runs.size
  claim @runs[id].edges == (old @runs)[id].edges - 1, is_live(@runs, id) == (@runs[id].edges > 0)
  claim every other, run in @runs {
    before = (old @runs)[other]
    run.start == before.start
      and if other == id {
        run.edges == 0 or run.is_indexed == before.is_indexed
      } else {
        is_live(@runs, other) == is_live(old @runs, other)
          and run.edges == before.edges
          and run.is_indexed == before.is_indexed
      }
  }

  @runs[id].edges -= 1
  if @runs[id].edges > 0 { return }

  previous = @runs[id].previous
  next = @runs[id].next
  size = @runs[id].size
  proof can_merge(old self, id)
  if @runs[id].holders.is_empty() {
    @free.remove(id, size)
    @free.remove(previous, @runs[previous].size)
    @free.add(previous, @runs[previous].size + size)
  }

  @runs[previous].size += size
  @runs[previous].next = next
  @runs[next].previous = previous
  if replace(edit @runs[id].is_indexed, false) { _ = @index.remove(@runs[id].start) }
  @runs[id].size = 0
  @runs[id].holders.clear()
  @vacant.push(id)
}
