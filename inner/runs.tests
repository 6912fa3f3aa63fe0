// Lists each run in order, as its start, its size and the profile of each reference to it.
fn Runs.picture(self) -> List<(Int, Int, List<u32>)> {
  var picture = List<(Int, Int, List<u32>)>(), id: u32 = 0
  while @runs[id].next != 0 {
    run = @runs[id]
    expect @runs[run.next].previous == id and @runs[run.next].start == run.start + run.size
    profiles = run.holders.flat_map(holder => List.filled(holder.references, holder.profile))
    picture.push((run.start, run.size, profiles.sorted()))
    id = run.next
  }

  picture
}

fn Runs.drop(edit self, profile: u32, extent: Extent) {
  @release(profile, extent, (_, _) => {})
}

test "freed runs merge with their free neighbors, in any order" {
  var runs = Runs.new(10)
  extents = [runs.allocate(0, 2), runs.allocate(1, 3), runs.allocate(2, 4)]
  expect runs.picture() == [(0, 2, [0]), (2, 3, [1]), (5, 4, [2]), (9, 1, [])]
  for profile in each([0, 1, 2], [0, 2, 1], [1, 0, 2], [1, 2, 0], [2, 0, 1], [2, 1, 0]) {
    runs.drop(u32(profile), extents[profile])
  }

  expect runs.picture() == [(0, 10, [])] and runs.free_blocks == 10
  expect runs.allocate(0, 10).size == 10
}

test "a request that fits in no one gap is met in pieces" {
  var runs = Runs.new(10)
  first = runs.allocate(0, 4)
  _ = runs.allocate(1, 4)
  runs.drop(0, first)
  expect runs.allocate(2, 6).size == 4 and runs.allocate(2, 2).size == 2
  expect runs.picture() == [(0, 4, [2]), (4, 4, [1]), (8, 2, [2])] and runs.free_blocks == 0
}

test "a download that arrives in pieces stays one run" {
  var runs = Runs.new(1000), extent = runs.allocate(0, 1)
  for _ in 1..900 {
    piece = runs.allocate(0, 1)
    extent = runs.join(extent, piece)
  }

  expect runs.picture() == [(0, 900, [0]), (900, 100, [])] and runs.runs.size == 4
}

fn Runs.part(edit self, profile: u32, source: Extent, skip: Size, size: Size) -> Extent {
  @share(profile, source, skip, size, (_, _) => {})
}

test "sharing a part splits a run, and releasing it mends the run" {
  var runs = Runs.new(10)
  film = runs.allocate(0, 10)
  clip = runs.part(1, film, 3, 4)
  expect runs.picture() == [(0, 3, [0]), (3, 4, [0, 1]), (7, 3, [0])]
  runs.drop(1, clip)
  expect runs.picture() == [(0, 10, [0])] and runs.index.is_empty()
}

test "a shared part outlives its source" {
  var runs = Runs.new(10)
  film = runs.allocate(0, 10)
  _ = runs.part(1, film, 3, 4)
  runs.drop(0, film)
  expect runs.picture() == [(0, 3, []), (3, 4, [1]), (7, 3, [])] and runs.free_blocks == 6
}

test "a run is found inside an extent that grew after it was shared" {
  var runs = Runs.new(10)
  front = runs.allocate(0, 4)
  _ = runs.part(1, front, 0, 4)
  back = runs.allocate(0, 6)
  film = runs.join(front, back)
  _ = runs.part(2, film, 5, 2)
  expect runs.picture() == [(0, 4, [0, 1]), (4, 1, [0]), (5, 2, [0, 2]), (7, 3, [0])]
}

test "only a profile's first and last reference to a run are reported" {
  var runs = Runs.new(10), reports = List<(Int, Int)>()
  film = runs.allocate(0, 10)
  short = runs.share(1, film, 0, 4, (others, size) => reports.push((others.size, size)))
  long = runs.share(1, film, 0, 7, (others, size) => reports.push((others.size, size)))
  expect reports == [(1, 4), (1, 3)]
  reports.clear()
  runs.release(0, film, (others, size) => reports.push((others.size, size)))
  runs.release(1, long, (others, size) => reports.push((others.size, size)))
  expect reports == [(1, 4), (1, 3), (0, 3), (0, 3)]
  runs.drop(1, short)
  expect runs.picture() == [(0, 10, [])]
}

test "an update deep in a much-divided film changes only the runs at that place" {
  var runs = Runs.new(4000)
  film = runs.allocate(0, 4000)
  for scene in 0..1000 { _ = runs.part(1, film, scene * 4, 2) }
  before = copy runs.runs
  clip = runs.part(2, film, 3001, 2)

  // Two runs are split, and the one after them gets a new link back.
  changed = List.filled_by(before.size, id => runs.runs[id] != before[id])
  expect changed.count(is_changed => is_changed) == 3
  runs.drop(2, clip)
  expect runs.runs[..before.size] == before
}

test "overlapping extents are visited a run at a time, and the gaps between them aren't" {
  var runs = Runs.new(100), visits = List<(Int, Int)>()
  film = runs.allocate(0, 100)
  _ = runs.part(2, film, 40, 10)
  extents = [runs.part(1, film, 90, 10), runs.part(1, film, 5, 8), runs.part(1, film, 0, 7)]
  runs.each_covered(copy extents[..], (_, size, depth) => visits.push((size, depth)))
  expect visits == [(5, 1), (2, 2), (6, 1), (10, 1)]
}

type Pick = Int where 0 <= it < 12
type Step = allocate(Pick, Pick) | share(Pick, Pick, Pick, Pick) | release(Pick) | join(Pick)

test "the runs are always the fewest that the extents need" (steps: List<Step>) {
  capacity = 24
  var runs = Runs.new(capacity), held = List<(u32, Extent)>()
  for step in steps {
    match step {
      :allocate(who, size) => if size < runs.free_blocks {
        held.push((u32(who % 3), runs.allocate(u32(who % 3), size + 1)))
      }
      :share(who, pick, from, size) => if not held.is_empty() {
        source = held[pick % held.size].1
        skip = from % source.size
        extent = runs.part(u32(who % 3), source, skip, 1 + size % (source.size - skip))
        expect extent.start == source.start + skip
        held.push((u32(who % 3), extent))
      }
      :release(pick) => if not held.is_empty() {
        (profile, extent) = held.remove(pick % held.size)
        runs.drop(profile, extent)
      }
      :join(pick) => if not held.is_empty() {
        (profile, front) = held[pick % held.size]
        end = front.start + front.size
        at = held.find_where(((who, back)) => who == profile and back.start == end) else continue
        held[pick % held.size] = (profile, runs.join(front, held[at].1))
        held.remove(at)
      }
    }

    var edges: List<Int> = [0, capacity], expected = List<(Int, Int, List<u32>)>()
    for (_, extent) in held { edges.extend([extent.start, extent.start + extent.size]) }
    edges.sort()
    edges.dedup()
    for i in 1..edges.size {
      start = edges[i - 1]
      covering = held.filter(((_, extent)) => extent.start <= start < extent.start + extent.size)
      expected.push((start, edges[i] - start, covering.map(pair => pair.0).sorted()))
    }

    expect runs.picture() == expected
    expect runs.free_blocks == expected.filter(run => run.2.is_empty()).sum(run => run.1)
  }
}
