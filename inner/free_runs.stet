// Finds a free run for a request in constant time, by keeping the free runs in bins by size.

// Bin n has the runs of at least 2^n blocks and fewer than twice that.
pub type FreeRuns {
  bins: List<List<u32>>,
  filled_bins: u64 = 0,       // Bit n is set if bin n has any runs.
  positions: List<u32> = [],  // Where each free run is in its bin, by the run's id.
}

pub fn FreeRuns.new() -> FreeRuns { FreeRuns { bins: List.filled(64, List<u32>()) } }

pub fn FreeRuns.add(edit self, run: u32, size: Size) {
  bin = bin_of(size)
  @positions.grow_to(Int(run) + 1, 0)
  @positions[run] = u32(@bins[bin].size)
  @bins[bin].push(run)
  @filled_bins |= u64(1) << bin
}

// The size has to be the one that the run was added with.
pub fn FreeRuns.remove(edit self, run: u32, size: Size) {
  bin = bin_of(size)
  position = @positions[run]
  edit runs = @bins[bin]
  if runs.swap_remove(position) != run { panic("a free run is in the bin for its size") }
  if position < runs.size { @positions[runs[position]] = position }
  if runs.is_empty() { @filled_bins &= ~(u64(1) << bin) }
}

// Returns a run from the smallest bin whose runs are all large enough. If there's no such bin, it
// returns one of the largest runs, so that the request is met in few pieces.
pub fn FreeRuns.pick(self, wanted: Size) -> u32? {
  require wanted > 0

  if @filled_bins == 0 { return none }
  first_sure_bin = u64(wanted - 1).bit_width()
  sure_bins = @filled_bins >> first_sure_bin
  bin = if sure_bins != 0 {
    first_sure_bin + sure_bins.trailing_zeros()
  } else {
    @filled_bins.bit_width() - 1
  }

  @bins[bin].last()
}

fn bin_of(size: Size) -> Int {
  require size > 0

  u64(size).bit_width() - 1
}
