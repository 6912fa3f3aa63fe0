// Counts what sharing parts of some extents would add to a total. A sweep can't, since it takes
// whole extents, and a small part of one may lie among a great many runs.
part of runs

// Those of an extent's blocks that are in `start..end`, which may begin or end inside a run.
pub data Clip { extent: Extent, start: Size, end: Size }

pub spec fn Clip.covers(self, block: Int) -> Bool { @start <= block < @end }

pub spec fn any_covers(clips: [Clip], block: Int) -> Bool {
  any clip in clips { clip.covers(block) }
}

pub spec fn Runs.has_clip(self, clip: Clip) -> Bool {
  @has_extent(clip.extent) and clip.extent.start <= clip.start < clip.end <= clip.extent.end()
}

// How many blocks are in any of the clips, and aren't held by anyone in the party.
pub fn Runs.count_new(self, take clips: List<Clip>, party: PartySlot, ledger: Ledger) -> Size {
  proved require @is_valid(), every clip in clips { @has_clip(clip) }
  claim result == range_list(0, @capacity)
    .count(block => any_covers(old clips, block) and not ledger.is_held_by(party, @held, block))

  spec given = clips
  clips.sort_by_int(clip => clip.start)
  proof @holds_fit()
  var count = 0, reached: Size = 0
  for done, clip in clips {
    invariant reached <= @capacity, every earlier in clips[..done] { earlier.end <= reached }
    invariant count == range_list(0, reached)
      .count(block => any_covers(given, block) and not ledger.is_held_by(party, @held, block))

    if clip.end > reached {
      start = max(clip.start, reached)

      // The earlier clips have all ended, and no later one starts before this one.
      prove every block in reached..clip.end { any_covers(clips, block) == (block >= start) }
      proof holds.count_after_gap(
        reached,
        start,
        clip.end,
        block => any_covers(given, block) and not ledger.is_held_by(party, @held, block),
        block => not ledger.is_held_by(party, @held, block),
      )
      count += @count_new_in(Clip { ..clip, start }, party, ledger)
      reached = clip.end
    }
  }

  proof holds.count_run(
    reached,
    @capacity,
    @capacity,
    false,
    block => any_covers(given, block) and not ledger.is_held_by(party, @held, block),
  )
  count
}

fn Runs.count_new_in(self, clip: Clip, party: PartySlot, ledger: Ledger) -> Size {
  proved require @is_valid(), @has_clip(clip)
  claim result
    == range_list(clip.start, clip.end).count(block => not ledger.is_held_by(party, @held, block))

  var count = 0, at = clip.start, id = @run_at(clip.extent, clip.start)
  while at < clip.end {
    invariant at == clip.end or (id < @runs.size and @runs[id].start <= at < @runs[id].end())
    decreases clip.end - at

    run = @runs[id]
    size = Stride(min(clip.end, run.start + run.size) - at)
    is_held = run.holders.any(holder => ledger.includes(party, holder.profile))
    prove every block in at..at + size { ledger.is_held_by(party, @held, block) == is_held } by {
      unfold lists(run.holders, @held, block)
    }

    proof holds.count_stretch(
      clip.start,
      at,
      at + size,
      not is_held,
      block => not ledger.is_held_by(party, @held, block),
    )
    if not is_held { count += size }
    at += size
    id = run.next
  }

  count
}
