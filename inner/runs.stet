// Divides the volume into runs of blocks, each with back references to the profiles that use it.
//
// A file refers to an extent, which is a range of whole runs. Two runs stay apart only while some
// extent begins or ends between them. So all the blocks of a run have the same references, and
// there are never more runs than the extents need.
import ./free_runs { FreeRuns }

// A back reference: how many extents in this profile's files cover the run.
pub data Holder { profile: u32, references: u32 }

type Run {
  start: Size,
  size: Size,
  previous: u32,
  next: u32,
  edges: u32,                  // How many extents begin or end at `start`.
  holders: List<Holder> = [],  // This is empty if the run is free.
}

// One reference to a range of blocks. Its edge keeps the id of its first run valid.
pub type Extent { pub readonly start: Size, pub readonly size: Size, first: u32 }

// The runs form a ring in the order of their blocks, closed by an empty run at the volume's end.
pub type Runs {
  pub readonly free_blocks: Size,
  runs: List<Run>,
  vacant: List<u32> = [],  // The ids of runs that were merged away, for reuse.
  free: FreeRuns,
}

pub fn Runs.new(capacity: Size) -> Runs {
  claim result.free_blocks == capacity

  // Each end of the volume counts as an edge, so that no merge crosses it.
  whole = Run { start: 0, size: capacity, previous: 1, next: 1, edges: 1 }
  end = Run { start: capacity, size: 0, previous: 0, next: 0, edges: 1 }
  var free = FreeRuns.new()
  if capacity > 0 { free.add(0, capacity) }
  Runs { free_blocks: capacity, runs: [whole, end], free }
}

// Gives a profile up to `wanted` free blocks that lie together, and at least one.
pub fn Runs.allocate(edit self, profile: u32, wanted: Size) -> Extent {
  require 0 < wanted <= @free_blocks

  id = @free.pick(wanted) else panic("every free block is in a free run")
  available = @runs[id].size
  size = min(wanted, available)
  @free.remove(id, available)
  if size < available { @free.add(@split(id, size), available - size) }

  @free_blocks -= size
  @runs[id].holders.push(Holder { profile, references: 1 })
  @runs[id].edges += 1
  @runs[@runs[id].next].edges += 1
  Extent { start: @runs[id].start, size, first: id }
}

// Drops a profile's reference to an extent, and frees the runs that nobody else holds. For each run
// that the profile no longer holds, it calls `on_loss` with the holders that are left and the size.
pub fn Runs.release(edit self, profile: u32, extent: Extent, on_loss: fn([Holder], Size)) {
  var id = extent.first, left = extent.size
  while left > 0 {
    edit run = @runs[id]
    at = run.holders.find_where(holder => holder.profile == profile)
      else panic("a profile holds every run of its extents")
    run.holders[at].references -= 1
    if run.holders[at].references == 0 {
      run.holders.swap_remove(at)
      on_loss(run.holders, run.size)
      if run.holders.is_empty() {
        @free_blocks += run.size
        @free.add(id, run.size)
      }
    }

    left -= run.size
    id = run.next
  }

  @drop_edge(id)
  @drop_edge(extent.first)
}

// Makes one extent of two that belong to the same profile and lie end to end.
pub fn Runs.join(edit self, front: Extent, back: Extent) -> Extent {
  require front.start + front.size == back.start

  @drop_edge(back.first)  // The end of the front one.
  @drop_edge(back.first)  // The start of the back one.
  Extent { ..front, size: front.size + back.size }
}

// Leaves a run with its first `kept` blocks, and returns a new run that has the rest.
fn Runs.split(edit self, id: u32, kept: Size) -> u32 {
  rest_id = @vacant.pop() else { @add_run() }
  @runs.edit_two(id, rest_id, (edit run, edit rest) => {
    rest.start = run.start + kept
    rest.size = run.size - kept
    rest.previous = id
    rest.next = run.next
    rest.holders.extend(run.holders)
    run.size = kept
    run.next = rest_id
  })

  @runs[@runs[rest_id].next].previous = rest_id
  rest_id
}

fn Runs.add_run(edit self) -> u32 {
  @runs.push(Run { start: 0, size: 0, previous: 0, next: 0, edges: 0 })
  u32(@runs.size - 1)
}

// With no edge between them, two runs are covered by the same extents, so they become one.
fn Runs.drop_edge(edit self, id: u32) {
  @runs[id].edges -= 1
  if @runs[id].edges > 0 { return }

  previous = @runs[id].previous
  next = @runs[id].next
  size = @runs[id].size
  if @runs[id].holders.is_empty() {
    @free.remove(id, size)
    @free.remove(previous, @runs[previous].size)
    @free.add(previous, @runs[previous].size + size)
  }

  @runs[previous].size += size
  @runs[previous].next = next
  @runs[next].previous = previous
  @runs[id].holders.clear()
  @vacant.push(id)
}
