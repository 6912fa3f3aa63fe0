// Counts what sharing parts of some extents would add to a total. A sweep can't, since it takes
// whole extents, and a small part of one may lie among a great many runs.
part of runs

// Those of an extent's blocks that are in `start..end`, which may begin or end inside a run.
pub data Clip { extent: Extent, start: Size, end: Size }

// How many blocks are in any of the clips, and aren't held by anyone in the party.
pub fn Runs.count_new(self, take clips: List<Clip>, party: PartySlot, ledger: Ledger) -> Size {
  clips.sort_by_int(clip => clip.start)
  var count = 0, reached: Size = 0
  for clip in clips {
    if clip.end > reached {
      count += @count_new_in(Clip { ..clip, start: max(clip.start, reached) }, party, ledger)
      reached = clip.end
    }
  }

  count
}

fn Runs.count_new_in(self, clip: Clip, party: PartySlot, ledger: Ledger) -> Size {
  var count = 0, at = clip.start, id = @run_at(clip.extent, clip.start)
  while at < clip.end {
    decreases clip.end - at

    run = @runs[id]
    size = Stride(min(clip.end, run.start + run.size) - at)
    if not run.holders.any(holder => ledger.includes(party, holder.profile)) { count += size }
    at += size
    id = run.next
  }

  count
}
