// Lists each run in order, as its start, its size and the profile of each reference to it.
fn Runs.picture(self) -> List<(Int, Int, List<u32>)> {
  var picture = List<(Int, Int, List<u32>)>(), id: u32 = 0
  while @runs[id].next != 0 {
    run = @runs[id]
    expect @runs[run.next].previous == id and @runs[run.next].start == run.start + run.size
    profiles = run.holders.flat_map(holder => List.filled(holder.references, holder.profile))
    picture.push((run.start, run.size, profiles.sorted()))
    id = run.next
  }

  picture
}

// Runs, and the ledger that they report to.
type Bench { runs: Runs, ledger: Ledger }

fn Bench.new(capacity: Size) -> Bench {
  var ledger = Ledger.new()
  for profile in 0..3 { ledger.add_profile(u32(profile)) }
  Bench { runs: Runs.new(capacity), ledger }
}

fn Bench.allocate(edit self, profile: u32, wanted: Size) -> Extent {
  @runs.allocate(profile, wanted, edit @ledger)
}

fn Bench.drop(edit self, profile: u32, extent: Extent) {
  @runs.release(profile, extent, edit @ledger)
}

test "freed runs merge with their free neighbors, in any order" {
  var bench = Bench.new(10)
  extents = [bench.allocate(0, 2), bench.allocate(1, 3), bench.allocate(2, 4)]
  expect bench.runs.picture() == [(0, 2, [0]), (2, 3, [1]), (5, 4, [2]), (9, 1, [])]
  for profile in each([0, 1, 2], [0, 2, 1], [1, 0, 2], [1, 2, 0], [2, 0, 1], [2, 1, 0]) {
    bench.drop(u32(profile), extents[profile])
  }

  expect bench.runs.picture() == [(0, 10, [])] and bench.runs.free_blocks == 10
  expect bench.allocate(0, 10).size == 10
}

test "a request that fits in no one gap is met in pieces" {
  var bench = Bench.new(10)
  first = bench.allocate(0, 4)
  _ = bench.allocate(1, 4)
  bench.drop(0, first)
  expect bench.allocate(2, 6).size == 4 and bench.allocate(2, 2).size == 2
  expect bench.runs.picture() == [(0, 4, [2]), (4, 4, [1]), (8, 2, [2])]
    and bench.runs.free_blocks == 0
}

test "a download that arrives in pieces stays one run" {
  var bench = Bench.new(1000), extent = bench.allocate(0, 1)
  for _ in 1..900 {
    piece = bench.allocate(0, 1)
    extent = bench.runs.join(extent, piece)
  }

  expect bench.runs.picture() == [(0, 900, [0]), (900, 100, [])] and bench.runs.runs.size == 4
}

fn Bench.part(edit self, profile: u32, source: Extent, skip: Size, size: Size) -> Extent {
  @runs.share(profile, source, skip, size, edit @ledger)
}

test "sharing a part splits a run, and releasing it mends the run" {
  var bench = Bench.new(10)
  film = bench.allocate(0, 10)
  clip = bench.part(1, film, 3, 4)
  expect bench.runs.picture() == [(0, 3, [0]), (3, 4, [0, 1]), (7, 3, [0])]
  bench.drop(1, clip)
  expect bench.runs.picture() == [(0, 10, [0])] and bench.runs.index.is_empty()
}

test "a shared part outlives its source" {
  var bench = Bench.new(10)
  film = bench.allocate(0, 10)
  _ = bench.part(1, film, 3, 4)
  bench.drop(0, film)
  expect bench.runs.picture() == [(0, 3, []), (3, 4, [1]), (7, 3, [])]
    and bench.runs.free_blocks == 6
}

test "a run is found inside an extent that grew after it was shared" {
  var bench = Bench.new(10)
  front = bench.allocate(0, 4)
  _ = bench.part(1, front, 0, 4)
  back = bench.allocate(0, 6)
  film = bench.runs.join(front, back)
  _ = bench.part(2, film, 5, 2)
  expect bench.runs.picture() == [(0, 4, [0, 1]), (4, 1, [0]), (5, 2, [0, 2]), (7, 3, [0])]
}

fn Bench.totals(self) -> List<(Int, Int)> {
  usages = [@ledger.profile_usage(0), @ledger.profile_usage(1)]
  usages.map(usage => (Int(usage.referenced), Int(usage.exclusive)))
}

test "totals move only with a profile's first and last reference to a run" {
  var bench = Bench.new(10)
  film = bench.allocate(0, 10)
  short = bench.part(1, film, 0, 4)
  expect bench.totals() == [(10, 6), (4, 0)]
  long = bench.part(1, film, 0, 7)
  expect bench.totals() == [(10, 3), (7, 0)]
  bench.drop(0, film)
  expect bench.totals() == [(0, 0), (7, 7)]
  bench.drop(1, long)
  expect bench.totals() == [(0, 0), (4, 4)]
  bench.drop(1, short)
  expect bench.runs.picture() == [(0, 10, [])] and bench.totals() == [(0, 0), (0, 0)]
}

test "an update deep in a much-divided film changes only the runs at that place" {
  var bench = Bench.new(4000)
  film = bench.allocate(0, 4000)
  for scene in 0..1000 { _ = bench.part(1, film, scene * 4, 2) }
  before = copy bench.runs.runs
  clip = bench.part(2, film, 3001, 2)

  // Two runs are split, and the one after them gets a new link back.
  changed = List.filled_by(before.size, id => bench.runs.runs[id] != before[id])
  expect changed.count(is_changed => is_changed) == 3
  bench.drop(2, clip)
  expect bench.runs.runs[..before.size] == before
}

test "overlapping extents are visited a run at a time, and the gaps between them aren't" {
  var bench = Bench.new(100), visits = List<(Int, Int)>()
  film = bench.allocate(0, 100)
  _ = bench.part(2, film, 40, 10)
  extents = [bench.part(1, film, 90, 10), bench.part(1, film, 5, 8), bench.part(1, film, 0, 7)]
  for run in bench.runs.sweep(copy extents[..]) { visits.push((run.size(), run.depth)) }
  expect visits == [(5, 1), (2, 2), (6, 1), (10, 1)]
}

type Pick = Int where 0 <= it < 12
type Step = allocate(Pick, Pick) | share(Pick, Pick, Pick, Pick) | release(Pick) | join(Pick)

test "the runs are always the fewest that the extents need" (steps: List<Step>) {
  capacity = 24
  var bench = Bench.new(capacity), held = List<(u32, Extent)>()
  for step in steps {
    match step {
      :allocate(who, size) => if size < bench.runs.free_blocks {
        held.push((u32(who % 3), bench.allocate(u32(who % 3), size + 1)))
      }
      :share(who, pick, from, size) => if not held.is_empty() {
        source = held[pick % held.size].1
        skip = from % source.size
        extent = bench.part(u32(who % 3), source, skip, 1 + size % (source.size - skip))
        expect extent.start == source.start + skip
        held.push((u32(who % 3), extent))
      }
      :release(pick) => if not held.is_empty() {
        (profile, extent) = held.remove(pick % held.size)
        bench.drop(profile, extent)
      }
      :join(pick) => if not held.is_empty() {
        (profile, front) = held[pick % held.size]
        end = front.start + front.size
        at = held.find_where(((who, back)) => who == profile and back.start == end) else continue
        held[pick % held.size] = (profile, bench.runs.join(front, held[at].1))
        held.remove(at)
      }
    }

    var edges: List<Int> = [0, capacity], expected = List<(Int, Int, List<u32>)>()
    for (_, extent) in held { edges.extend([extent.start, extent.start + extent.size]) }
    edges.sort()
    edges.dedup()
    for i in 1..edges.size {
      start = edges[i - 1]
      covering = held.filter(((_, extent)) => extent.start <= start < extent.start + extent.size)
      expected.push((start, edges[i] - start, covering.map(pair => pair.0).sorted()))
    }

    expect bench.runs.picture() == expected
    expect bench.runs.free_blocks == expected.filter(run => run.2.is_empty()).sum(run => run.1)
  }
}
