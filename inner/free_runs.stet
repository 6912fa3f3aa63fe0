// Finds a free run for a request in constant time, by keeping the free runs in bins by size.

import ./numbers { narrow }

// Bin n has the runs of at least 2^n blocks and fewer than twice that.
pub type FreeRuns {
  bins: List<List<u32>>,
  filled_bins: u64 = 0,  // Bit n is set if bin n has any runs.
  positions: List<u32> = [],  // Where each free run is in its bin, by the run's id.
  sizes: ProofOnly<List<Size>> = proof_only([]),  // By id too. It's 0 for a run that isn't here.
}
  claim @bins.size == 64
  claim @sizes.size == @positions.size
  claim every bin in 0..64 { has_bit(@filled_bins, bin) == (@bins[bin].size > 0) }
  // The bins have each free run once, where `positions` says, and no other run.
  claim every bin, runs in @bins {
    every position, run in runs {
      run < @sizes.size and is_in_bin(@sizes[run], bin) and @positions[run] == position
    }
  }
  claim every run, size in @sizes {
    every bin in 0..64 {
      if is_in_bin(size, bin) {
        @positions[run] < @bins[bin].size and @bins[bin][@positions[run]] == run
      }
    }
  }

spec fn is_in_bin(size: Size, bin: Int) -> Bool { size > 0 and bin_of(size) == bin }

// A free run's size, or 0 if the run isn't free.
pub spec fn FreeRuns.size_of(self, run: Int) -> Int { @sizes.get(run) else 0 }

pub spec fn FreeRuns.total(self) -> Int { @sizes.sum() }

pub fn FreeRuns.new() -> FreeRuns {
  claim result.total() == 0, every run: u32 { result.size_of(run) == 0 }

  FreeRuns { bins: List.filled_by(64, _ => List<u32>()) }
}

pub fn FreeRuns.add(edit self, run: u32, size: Size) {
  proved require size > 0 and @size_of(run) == 0
  claim every id: u32 {
    @size_of(id) == if id == run { size } else { (old self).size_of(id) }
  }

  claim @total() == (old self).total() + size

  bin = bin_of(size)
  @positions.grow_to(Int(run) + 1, 0)
  @positions[run] = narrow(@bins[bin].size)
  @bins[bin].push(run)
  @filled_bins |= u64(1) << bin
  @sizes = proof_only(padded(@sizes, @positions.size).with_item_at(run, size))
}

pub fn FreeRuns.remove(edit self, run: u32, size: Size) {
  proved require size > 0 and @size_of(run) == size
  claim every id: u32 {
    @size_of(id) == if id == run { 0 } else { (old self).size_of(id) }
  }

  claim @total() == (old self).total() - size

  bin = bin_of(size)
  position = @positions[run]
  edit runs = @bins[bin]
  runs.swap_remove(position)
  if position < runs.size { @positions[runs[position]] = position }
  if runs.is_empty() { @filled_bins &= ~(u64(1) << bin) }
  @sizes = proof_only(@sizes.with_item_at(run, 0))
}

// Returns a run from the smallest bin whose runs are all large enough. If there's no such bin, it
// returns one of the largest runs, so that the request is met in few pieces.
pub fn FreeRuns.pick(self, wanted: Size) -> u32? {
  require wanted > 0
  claim if result is some(run) { @size_of(run) > 0 } else { @total() == 0 }

  if @filled_bins == 0 { return none }
  first_sure_bin = u64(wanted - 1).bit_width()
  sure_bins = @filled_bins >> first_sure_bin
  bin = if sure_bins != 0 {
    first_sure_bin + sure_bins.trailing_zeros()
  } else {
    @filled_bins.bit_width() - 1
  }

  @bins[bin].last()
}

fn bin_of(size: Size) -> Int {
  require size > 0
  claim 0 <= result <= 56

  u64(size).bit_width() - 1
}

spec fn padded(sizes: [Size], count: Int) -> List<Size> {
  decreases count
  claim result.size == max(sizes.size, count), result.sum() == sizes.sum()
  claim every run, size in result { size == (sizes.get(run) else 0) }

  if count <= sizes.size { sizes } else { padded(sizes, count - 1) + [0] }
}
