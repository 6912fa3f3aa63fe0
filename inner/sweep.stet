// Visits each run that any of some extents covers, once, in the order of their blocks.
part of runs

pub type Sweep {
  pub readonly runs: read Runs,
  extents: List<Extent>,  // In order of their starts.
  ends: List<Int>,        // In order too.
  begun: Size = 0,
  ended: Size = 0,
  id: u32 = 0,  // The next run, if an extent goes on into it.
  pub readonly given: ProofOnly<List<Extent>>,
  reached: Size = 0,  // Where the last visited run ends.
  last: Size,         // Where the last run to visit ends.
}
  claim @runs.is_valid(), @is_over(@runs), @reached <= @runs.capacity
  claim @last == (@ends.last() else 0)

// The run at `start..end`, and how many of the extents cover it.
pub data Visit {
  holders: [Holder],
  start: Size,
  end: Size,
  depth: Size,

  // What the sweep had `passed` before this visit and after it. The extents cover nothing else
  // there.
  before: ProofOnly<Size>,
  after: ProofOnly<Size>,
}

pub fn Visit.size(self) -> Int { @end - @start }

// Takes a count past a visit. Nothing counts outside its run, where everything or nothing does.
pub proof fn Visit.adds_to_count(self, counts: Bool, f: fn(Int) -> Bool) {
  require @before <= @start <= @end <= @after
  require every block in @before..@after { f(block) == (counts and @start <= block < @end) }

  spec count = range_list(0, @after).count(f)
  claim count == range_list(0, @before).count(f) + if counts { @size() } else { 0 }, count <= @after

  holds.count_run(@before, @start, @end, counts, f)
  holds.count_run(@end, @after, @after, false, f)
}

// The blocks before this are dealt with. It's the volume's end once no run is left, so a loop's
// invariant about those blocks gives its answer for the whole volume.
pub spec fn Sweep.passed(self) -> Size {
  opaque

  if @ended == @ends.size { @runs.capacity } else { @reached }
}

pub spec fn Extent.covers(self, block: Int) -> Bool { @start <= block < @end() }

pub spec fn depth_at(extents: [Extent], block: Int) -> Int {
  opaque

  claim result >= 0

  extents.count(extent => extent.covers(block))
}

// This is inline, since a call would show in the time to sweep a small file.
pub inline fn Runs.sweep(self, take extents: List<Extent>) -> Sweep {
  proved require @is_valid(), every extent in extents { @has_extent(extent) }
  claim identical(result.runs, self), result.given == extents
  claim result.passed() == if extents.size == 0 { @capacity } else { 0 }

  spec given = extents
  extents.sort_by_int(extent => extent.start)
  prove every extent in extents { @has_extent(extent) and extent.end() <= @capacity }
  var ends = extents.map(extent => extent.start + extent.size)
  ends.sort_by_int(end => end)
  proof sweep_begins(self, given, extents, ends)
  last = ends.last() else 0
  Sweep { runs: self, extents, ends, last, given: proof_only(given) }
}

pub Sweep is Iterator {
  inline fn next(edit self) -> Visit? {
    claim identical(@runs, old @runs), @given == old @given
    claim if result is some(run) {
      (old self).passed() == run.before <= run.start < run.end <= run.after == @passed()
        and run.depth > 0
        and (every block in run.before..run.after {
          depth_at(@given, block) == if run.start <= block < run.end { run.depth } else { 0 }
        })
        and every block in run.start..run.end { lists(run.holders, @runs.held, block) }
    } else {
      (old self).passed() == @passed() == @runs.capacity
    }

    proof sweep_steps(@runs, self)

    // Testing `reached` lets the compiler see that any loop over a sweep ends, even in an app that
    // says `must terminate` and doesn't use this package's longer claims.
    if @reached >= @last { return none }

    // Jump over the runs that none of them covers.
    if @begun == @ended { @id = @extents[@begun].first }
    run = @runs.runs[@id]
    while @begun < @extents.size and @extents[@begun].start == run.start {
      invariant old @begun <= @begun <= begun_by(@extents, run.start)

      @begun += 1
    }

    depth = @begun - @ended
    while @ended < @ends.size and @ends[@ended] == run.start + run.size {
      invariant old @ended <= @ended <= ended_by(@ends, run.end())

      @ended += 1
    }

    @id = run.next
    @reached += Stride(run.start + run.size - @reached)
    prove every block in @reached..@passed() { depth_at(@given, block) == 0 } by {
      sweep_steps(@runs, self)
    }

    Visit {
      holders: run.holders,
      start: run.start,
      end: @reached,
      depth,
      before: proof_only(old @reached),
      after: proof_only(@passed()),
    }
  }
}
