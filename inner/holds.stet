// Says who holds which blocks, and what the totals are, a block at a time. The claims of the runs
// and the ledger are written in these terms. Only Holder exists when the program runs.
part proofs/holds

// A back reference: how many extents in this profile's files cover the run.
pub data Holder { profile: u32, references: u32 }

// An extent that a profile was given, and the run that it begins with. Releasing it empties it.
pub spec data Hold { profile: u32, start: Int, end: Int, first: u32 }

pub spec fn Hold.is_live(self) -> Bool { @start < @end }

pub spec fn Hold.covers(self, block: Int) -> Bool { @start <= block < @end }

pub spec fn Hold.from(self, start: Int) -> Hold { Hold { ..self, start } }

pub spec fn Hold.up_to(self, end: Int) -> Hold { Hold { ..self, end } }

pub spec fn Hold.released(self) -> Hold { @from(@end) }

// The front one takes over the blocks of the back one.
pub spec fn joined(holds: [Hold], front: Int, back: Int) -> List<Hold> {
  require 0 <= front < holds.size, 0 <= back < holds.size

  holds
    .with_item_at(front, holds[front].up_to(holds[back].end))
    .with_item_at(back, holds[back].released())
}

pub spec fn references(holds: [Hold], profile: u32, block: Int) -> Int {
  opaque

  claim result >= 0

  holds.count(hold => hold.profile == profile and hold.covers(block))
}

// How many extents begin or end just before this block.
pub spec fn edges_at(holds: [Hold], block: Int) -> Int {
  opaque

  claim result >= 0

  holds.count(hold => hold.has_edge(block))
}

pub spec fn Hold.has_edge(self, block: Int) -> Bool {
  @is_live() and (@start == block or @end == block)
}

// Whether `more` is `fewer` with one more reference by this profile to each block in the range.
pub spec fn adds(more: [Hold], fewer: [Hold], profile: u32, start: Int, end: Int) -> Bool {
  every who: u32 {
    every block: Int {
      references(more, who, block)
        == references(fewer, who, block) + Int(who == profile and start <= block < end)
    }
  }
}

// Whether these are the right back references for a block.
pub spec fn lists(holders: [Holder], holds: [Hold], block: Int) -> Bool {
  opaque

  holders.all_distinct(holder => holder.profile)
    and (every holder in holders {
      0 < holder.references == references(holds, holder.profile, block)
    })
    and every who: u32 {
      if references(holds, who, block) > 0 {
        any holder in holders { holder.profile == who }
      }
    }
}

pub spec fn is_used(holds: [Hold], block: Int) -> Bool {
  any who: u32 { references(holds, who, block) > 0 }
}

pub spec fn is_referenced(members: [u32], holds: [Hold], block: Int) -> Bool {
  any who in members { references(holds, who, block) > 0 }
}

pub spec fn is_exclusive(members: [u32], holds: [Hold], block: Int) -> Bool {
  is_referenced(members, holds, block) and every who: u32 {
    if references(holds, who, block) > 0 { members.has(who) }
  }
}

pub spec fn unused(holds: [Hold], capacity: Size) -> Int {
  opaque

  claim 0 <= result <= capacity

  range_list(0, capacity).count(block => not is_used(holds, block))
}

pub spec fn referenced(members: [u32], holds: [Hold], capacity: Size) -> Int {
  opaque

  claim 0 <= result <= capacity

  range_list(0, capacity).count(block => is_referenced(members, holds, block))
}

pub spec fn exclusive(members: [u32], holds: [Hold], capacity: Size) -> Int {
  opaque

  claim 0 <= result <= capacity

  range_list(0, capacity).count(block => is_exclusive(members, holds, block))
}

// A profile begins or stops holding the run at `start..end`. `more` has it, and `fewer` doesn't.
pub spec data Change { more: List<Hold>, fewer: List<Hold>, start: Int, end: Int, capacity: Size }

pub spec fn Change.is_by(self, profile: u32, others: [Holder]) -> Bool {
  0 <= @start < @end <= @capacity
    and adds(@more, @fewer, profile, @start, @end)
    and (every other in others { other.profile != profile })
    and every block in @start..@end { lists(others, @fewer, block) }
}
