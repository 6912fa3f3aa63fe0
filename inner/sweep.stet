// Visits each run that any of some extents covers, once, in the order of their blocks.
part of runs

pub type Sweep {
  extents: List<Extent>,  // In order of their starts.
  ends: List<Int>,        // In order too.
  begun: Size = 0,
  ended: Size = 0,
  id: u32 = 0,  // The next run, if an extent goes on into it.
  pub readonly given: ProofOnly<List<Extent>>,
  pub readonly reached: Size = 0,  // Where the last visited run ends.
}

// A run, and how many of the extents cover it.
pub data Visit { holders: [Holder], size: Size, depth: Size }

pub spec fn Extent.covers(self, block: Int) -> Bool { @start <= block < @end() }

pub spec fn depth_at(extents: [Extent], block: Int) -> Int {
  opaque

  claim result >= 0

  extents.count(extent => extent.covers(block))
}

pub fn Runs.sweep(self, take extents: List<Extent>) -> Sweep {
  proved require @is_valid(), every extent in extents { @has_extent(extent) }
  claim result.is_over(self), result.given == extents, result.reached == 0

  spec given = extents
  extents.sort_by_int(extent => extent.start)
  prove every extent in extents { @has_extent(extent) and extent.end() <= @capacity }
  var ends = extents.map(extent => extent.start + extent.size)
  ends.sort_by_int(end => end)
  proof sweep_begins(self, given, extents, ends)
  Sweep { extents, ends, given: proof_only(given) }
}

// A loop over this says `decreases (1 << 56) - sweep.reached`. An app with `must terminate` needs
// that line, even if this project's proof doesn't.
pub inline fn Sweep.next(edit self, runs: Runs) -> Visit? {
  from runs
  proved require runs.is_valid(), @is_over(runs)
  claim @is_over(runs), @given == old @given, @reached <= runs.capacity
  claim if result is some(visit) {
    start = @reached - visit.size
    old @reached <= start < @reached
      and visit.depth > 0
      and (every block in old @reached..start { depth_at(@given, block) == 0 })
      and every block in start..@reached {
        depth_at(@given, block) == visit.depth and lists(visit.holders, runs.held, block)
      }
  } else {
    @reached == old @reached
      and every block in @reached..runs.capacity { depth_at(@given, block) == 0 }
  }

  proof sweep_steps(runs, self)
  if @ended == @ends.size { return none }

  // Jump over the runs that none of them covers.
  if @begun == @ended { @id = @extents[@begun].first }
  run = runs.runs[@id]
  while @begun < @extents.size and @extents[@begun].start == run.start {
    invariant old @begun <= @begun <= begun_by(@extents, run.start)

    @begun += 1
  }

  depth = @begun - @ended
  while @ended < @ends.size and @ends[@ended] == run.start + run.size {
    invariant old @ended <= @ended <= ended_by(@ends, run.end())

    @ended += 1
  }

  @id = run.next
  @reached += Stride(run.start + run.size - @reached)
  Visit { holders: run.holders, size: run.size, depth }
}
