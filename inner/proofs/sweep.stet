// The extents that cover a block are those that have begun by then, less those that have ended.
part of runs

spec fn begun_by(extents: [Extent], block: Int) -> Int {
  opaque

  claim 0 <= result <= extents.size

  extents.count(extent => extent.start <= block)
}

spec fn ended_by(ends: [Int], block: Int) -> Int {
  opaque

  claim 0 <= result <= ends.size

  ends.count(end => end <= block)
}

spec fn are_in_order(all: Runs, given: [Extent], extents: [Extent], ends: [Int]) -> Bool {
  extents.size == ends.size
    and (every extent in extents { all.has_extent(extent) })
    and (every end in ends {
      0 < end <= all.capacity and every run in all.runs { not run.start < end < run.end() }
    })
    and (every block: Int {
      every at, extent in extents { (at < begun_by(extents, block)) == (extent.start <= block) }
    })
    and (every block: Int {
      every at, end in ends { (at < ended_by(ends, block)) == (end <= block) }
    })
    and (every block: Int {
      depth_at(given, block) == begun_by(extents, block) - ended_by(ends, block)
    })
    and every block: Size { ended_by(ends, block) <= begun_by(extents, block - 1) }
}

pub spec fn Sweep.is_over(self, all: Runs) -> Bool {
  opaque

  are_in_order(all, @given, @extents, @ends)
    and @reached <= all.capacity
    and @begun == begun_by(@extents, @reached - 1)
    and @ended == ended_by(@ends, @reached)
    and (@begun == @ended or (is_live(all.runs, @id) and all.runs[@id].start == @reached))
}

// In a sorted list, the items up to a limit come first.
proof fn count_is_rank<T: Exact>(items: [T], key: fn(T) -> Int, limit: Int) {
  require items.sorted((a, b) => key(a) < key(b))
  decreases items.size
  claim every at, item in items {
    (at < items.count(each => key(each) <= limit)) == (key(item) <= limit)
  }

  if items.size > 0 { count_is_rank(items[..items.size - 1], key, limit) }
}

proof fn depth_is_difference(extents: [Extent], block: Int) {
  require every extent in extents { extent.size > 0 }
  claim extents.count(extent => extent.covers(block))
    == extents.count(extent => extent.start <= block)
      - extents.count(extent => extent.end() <= block)
  claim extents.count(extent => extent.end() <= block)
    <= extents.count(extent => extent.start <= block - 1)
}

proof fn sweep_begins(all: Runs, given: [Extent], extents: [Extent], ends: [Int]) {
  require all.is_valid(), every extent in extents { all.has_extent(extent) }
  require is_permutation(extents, given), extents.sorted((a, b) => a.start < b.start)
  require is_permutation(ends, extents.map(extent => extent.end())), ends.sorted((a, b) => a < b)
  claim are_in_order(all, given, extents, ends), begun_by(extents, -1) == 0, ended_by(ends, 0) == 0

  unfold all.is_valid()
  prove every end in ends {
    any extent in extents { extent.end() == end }
  }

  prove every block: Int {
    every at, extent in extents { (at < begun_by(extents, block)) == (extent.start <= block) }
  } by {
    count_is_rank(extents, each => each.start, block)
    unfold begun_by(extents, block)
  }

  prove every block: Int {
    every at, end in ends { (at < ended_by(ends, block)) == (end <= block) }
  } by {
    count_is_rank(ends, each => each, block)
    unfold ended_by(ends, block)
  }

  prove every block: Int {
    depth_at(given, block) == begun_by(extents, block) - ended_by(ends, block)
      and ended_by(ends, block) <= begun_by(extents, block - 1)
  } by {
    depth_is_difference(extents, block)
    prove ended_by(ends, block) == extents.count(extent => extent.end() <= block)
    prove depth_at(given, block) == extents.count(extent => extent.covers(block))
  }
}

// No extent begins or ends between where the sweep is and the end of its next run, but at that
// run's start.
proof fn sweep_steps(all: Runs, sweep: Sweep) {
  require all.is_valid(), sweep.is_over(all)

  spec extents = sweep.extents
  spec ends = sweep.ends
  claim are_in_order(all, sweep.given, extents, ends), sweep.ended <= sweep.begun <= extents.size
  claim if sweep.ended == ends.size {
    every block in sweep.reached..all.capacity { depth_at(sweep.given, block) == 0 }
  }

  claim if sweep.ended < ends.size {
    id = if sweep.begun == sweep.ended { extents[sweep.begun].first } else { sweep.id }
    id < all.runs.size and is_next_run(all, sweep, all.runs[id])
  }

  if sweep.ended < ends.size {
    run = all.runs[if sweep.begun == sweep.ended { extents[sweep.begun].first } else { sweep.id }]
    prove ends[sweep.ended] > sweep.reached

    prove ended_by(ends, run.start) == sweep.ended by {
      if sweep.ended > 0 { prove ends[sweep.ended - 1] <= run.start }
    }

    prove every extent in extents { not run.start < extent.start < run.end() }
    prove every block in run.start..run.end() {
      begun_by(extents, block) == begun_by(extents, run.start)
    }
  }
}

spec fn is_next_run(all: Runs, sweep: Sweep, run: Run) -> Bool {
  begun = begun_by(sweep.extents, run.start)
  sweep.reached <= run.start < run.end() <= all.capacity
    and is_live(all.runs, run.next)
    and all.runs[run.next].start == run.end()
    and sweep.begun == begun_by(sweep.extents, run.start - 1)
    and sweep.begun <= begun
    and sweep.ended < begun
    and begun == begun_by(sweep.extents, run.end() - 1)
    and sweep.ended == ended_by(sweep.ends, run.end() - 1)
    and sweep.ended <= ended_by(sweep.ends, run.end())
    and (every block in sweep.reached..run.start { depth_at(sweep.given, block) == 0 })
    and every block in run.start..run.end() {
      depth_at(sweep.given, block) == begun - sweep.ended and lists(run.holders, all.held, block)
    }
}
