// Lists each run in order, as its start, its size and the profile of each reference to it.
fn Runs.picture(self) -> List<(Int, Int, List<u32>)> {
  var picture = List<(Int, Int, List<u32>)>(), id: u32 = 0
  while @runs[id].next != 0 {
    run = @runs[id]
    expect @runs[run.next].previous == id and @runs[run.next].start == run.start + run.size
    profiles = run.holders.flat_map(holder => List.filled(holder.references, holder.profile))
    picture.push((run.start, run.size, profiles.sorted()))
    id = run.next
  }

  picture
}

fn Runs.drop(edit self, profile: u32, extent: Extent) {
  @release(profile, extent, (_, _) => {})
}

test "freed runs merge with their free neighbors, in any order" {
  var runs = Runs.new(10)
  extents = [runs.allocate(0, 2), runs.allocate(1, 3), runs.allocate(2, 4)]
  expect runs.picture() == [(0, 2, [0]), (2, 3, [1]), (5, 4, [2]), (9, 1, [])]
  for profile in each([0, 1, 2], [0, 2, 1], [1, 0, 2], [1, 2, 0], [2, 0, 1], [2, 1, 0]) {
    runs.drop(u32(profile), extents[profile])
  }

  expect runs.picture() == [(0, 10, [])] and runs.free_blocks == 10
  expect runs.allocate(0, 10).size == 10
}

test "a request that fits in no one gap is met in pieces" {
  var runs = Runs.new(10)
  first = runs.allocate(0, 4)
  _ = runs.allocate(1, 4)
  runs.drop(0, first)
  expect runs.allocate(2, 6).size == 4 and runs.allocate(2, 2).size == 2
  expect runs.picture() == [(0, 4, [2]), (4, 4, [1]), (8, 2, [2])] and runs.free_blocks == 0
}

test "a download that arrives in pieces stays one run" {
  var runs = Runs.new(1000), extent = runs.allocate(0, 1)
  for _ in 1..900 {
    piece = runs.allocate(0, 1)
    extent = runs.join(extent, piece)
  }

  expect runs.picture() == [(0, 900, [0]), (900, 100, [])] and runs.runs.size == 4
}
