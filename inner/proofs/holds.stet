// Lemmas about counting blocks.
part of holds

// Two tests that differ only in a range, and by the same step all through it.
pub proof fn count_steps(
  count: Int,
  start: Int,
  end: Int,
  step: Int,
  f: fn(Int) -> Bool,
  g: fn(Int) -> Bool,
) {
  require 0 <= start <= end, -1 <= step <= 1
  require every n in 0..count {
    Int(g(n)) == Int(f(n)) + if start <= n < end { step } else { 0 }
  }

  decreases count
  claim range_list(0, count).count(g)
    == range_list(0, count).count(f) + step * max(min(end, count) - start, 0)

  if count > 0 { count_steps(count - 1, start, end, step, f, g) }
}

pub proof fn count_parts<T: Exact>(
  items: [T],
  whole: fn(T) -> Bool,
  f: fn(T) -> Bool,
  g: fn(T) -> Bool,
) {
  require every item in items { Int(whole(item)) == Int(f(item)) + Int(g(item)) }
  claim items.count(whole) == items.count(f) + items.count(g)
}

pub spec fn has_any(members: [u32], holders: [Holder]) -> Bool {
  any holder in holders { members.has(holder.profile) }
}

pub spec fn has_all(members: [u32], holders: [Holder]) -> Bool {
  every holder in holders { members.has(holder.profile) }
}

// A block's back references say what it counts for.
pub proof fn read_holders(holders: [Holder], holds: [Hold], block: Int, members: [u32]) {
  require lists(holders, holds, block)
  claim is_used(holds, block) == (holders.size > 0)
  claim is_referenced(members, holds, block) == has_any(members, holders)
  claim is_exclusive(members, holds, block) == (holders.size > 0 and has_all(members, holders))
}

pub spec fn are_alike(a: [Hold], b: [Hold], block: Int) -> Bool {
  every who: u32 {
    (references(a, who, block) > 0) == (references(b, who, block) > 0)
  }
}

// What a change does to the totals of any set of profiles.
pub proof fn change_moves_totals(change: Change, profile: u32, others: [Holder], members: [u32]) {
  require change.is_by(profile, others)

  spec size = change.end - change.start
  spec adds_reference = members.has(profile) and not has_any(members, others)
  spec step = Int(has_all(members, others) and members.has(profile))
    - Int(has_all(members, others) and others.size > 0)
  claim referenced(members, change.more, change.capacity)
    == referenced(members, change.fewer, change.capacity) + size * Int(adds_reference)
  claim exclusive(members, change.more, change.capacity)
    == exclusive(members, change.fewer, change.capacity) + size * step

  prove every block in 0..change.capacity {
    Int(is_referenced(members, change.more, block))
        == Int(is_referenced(members, change.fewer, block))
          + (if change.start <= block < change.end { Int(adds_reference) } else { 0 })
      and Int(is_exclusive(members, change.more, block))
        == Int(is_exclusive(members, change.fewer, block))
          + (if change.start <= block < change.end { step } else { 0 })
  }

  count_steps(
    change.capacity,
    change.start,
    change.end,
    Int(adds_reference),
    block => is_referenced(members, change.fewer, block),
    block => is_referenced(members, change.more, block),
  )
  count_steps(
    change.capacity,
    change.start,
    change.end,
    step,
    block => is_exclusive(members, change.fewer, block),
    block => is_exclusive(members, change.more, block),
  )
}

pub proof fn change_moves_unused(change: Change, profile: u32, others: [Holder]) {
  require change.is_by(profile, others)
  claim unused(change.fewer, change.capacity)
    == unused(change.more, change.capacity)
      + if others.size == 0 { change.end - change.start } else { 0 }

  count_steps(
    change.capacity,
    change.start,
    change.end,
    Int(others.size == 0),
    block => not is_used(change.more, block),
    block => not is_used(change.fewer, block),
  )
}

// The totals depend on who holds each block, and not on how often.
pub proof fn alike_holds_count_alike(a: [Hold], b: [Hold], capacity: Size, members: [u32]) {
  require every block in 0..capacity { are_alike(a, b, block) }
  claim unused(a, capacity) == unused(b, capacity)
  claim referenced(members, a, capacity) == referenced(members, b, capacity)
  claim exclusive(members, a, capacity) == exclusive(members, b, capacity)

  prove every block in 0..capacity {
    is_used(a, block) == is_used(b, block)
      and is_referenced(members, a, block) == is_referenced(members, b, block)
      and is_exclusive(members, a, block) == is_exclusive(members, b, block)
  }
}

// Profiles that hold nothing make no difference to a set's totals.
pub proof fn alike_members_count_alike(a: [u32], b: [u32], holds: [Hold], capacity: Size) {
  require every who: u32 { a.has(who) == b.has(who) or holds_nothing(holds, who) }
  claim referenced(a, holds, capacity) == referenced(b, holds, capacity)
  claim exclusive(a, holds, capacity) == exclusive(b, holds, capacity)

  prove every block in 0..capacity {
    is_referenced(a, holds, block) == is_referenced(b, holds, block)
  }

  prove every block in 0..capacity {
    is_exclusive(a, holds, block) == is_exclusive(b, holds, block)
  }
}

pub proof fn idle_members_count_nothing(members: [u32], holds: [Hold], capacity: Size) {
  require every who in members { holds_nothing(holds, who) }
  claim referenced(members, holds, capacity) == 0, exclusive(members, holds, capacity) == 0
}

pub spec fn holds_nothing(holds: [Hold], profile: u32) -> Bool {
  every block: Int { references(holds, profile, block) == 0 }
}

pub spec fn have_same_references(a: [Hold], block: Int, b: [Hold], other_block: Int) -> Bool {
  every who: u32 { references(a, who, block) == references(b, who, other_block) }
}

pub proof fn no_edge_parts_references(holds: [Hold], before: Int, block: Int) {
  require edges_at(holds, block) == 0, before == block - 1
  claim have_same_references(holds, before, holds, block)
}

// Two blocks have the same back references exactly when the same extents cover them.
pub proof fn list_carries_over(
  holders: [Holder],
  a: [Hold],
  block: Int,
  b: [Hold],
  other_block: Int,
) {
  require lists(holders, a, block)
  claim lists(holders, b, other_block) == have_same_references(a, block, b, other_block)
}

pub proof fn add_hold(holds: [Hold], hold: Hold) {
  claim adds(holds + [hold], holds, hold.profile, hold.start, hold.end)
  claim every block: Int {
    edges_at(holds + [hold], block) == edges_at(holds, block) + Int(hold.has_edge(block))
  }
}

pub proof fn lengthen_hold(holds: [Hold], hold: Hold, end: Int, new_end: Int) {
  require hold.start <= end <= new_end

  spec before = if end == hold.start { holds } else { holds + [hold.up_to(end)] }
  claim adds(holds + [hold.up_to(new_end)], before, hold.profile, end, new_end)
}

pub proof fn replace_hold(holds: [Hold], at: Int, hold: Hold) {
  require 0 <= at < holds.size

  spec after = holds.with_item_at(at, hold)
  claim every who: u32 {
    every block: Int {
      references(after, who, block)
        == references(holds, who, block)
          + Int(hold.profile == who and hold.covers(block))
          - Int(holds[at].profile == who and holds[at].covers(block))
    }
  }

  claim every block: Int {
    edges_at(after, block)
      == edges_at(holds, block) + Int(hold.has_edge(block)) - Int(holds[at].has_edge(block))
  }
}

pub proof fn join_holds(holds: [Hold], front: Int, back: Int) {
  require 0 <= front < holds.size, 0 <= back < holds.size
  require holds[front].is_live(),
    holds[back].is_live(),
    holds[front].end == holds[back].start,
    holds[front].profile == holds[back].profile
  claim every block: Int {
    have_same_references(holds, block, joined(holds, front, back), block)
  }

  claim every block: Int {
    edges_at(joined(holds, front, back), block)
      == edges_at(holds, block) - 2 * Int(block == holds[back].start)
  }
}

pub proof fn find_references(holds: [Hold], profile: u32, block: Int) {
  claim (references(holds, profile, block) > 0)
    == any hold in holds { hold.profile == profile and hold.covers(block) }
}

pub spec fn Change.adds(self, profile: u32) -> Bool {
  0 <= @start < @end <= @capacity and adds(@more, @fewer, profile, @start, @end)
}

pub spec fn lists_all(holders: [Holder], holds: [Hold], start: Int, end: Int) -> Bool {
  every block in start..end { lists(holders, holds, block) }
}

pub proof fn first_reference(change: Change, profile: u32, others: [Holder]) {
  require change.is_by(profile, others)

  spec holders = others + [Holder { profile, references: 1 }]
  claim lists_all(holders, change.more, change.start, change.end)
}

// A profile that refers to a run twice holds it just as one that refers to it once does.
pub proof fn repeat_reference(
  change: Change,
  profile: u32,
  more: [Holder],
  fewer: [Holder],
  at: Int,
) {
  require change.adds(profile), 0 <= at < fewer.size, more.size == fewer.size
  require every n, holder in more {
    holder.profile == fewer[n].profile and holder.references == fewer[n].references + Int(n == at)
  }

  require fewer[at].profile == profile
  require lists_all(fewer, change.fewer, change.start, change.end)
    or (lists_all(more, change.more, change.start, change.end) and fewer[at].references > 0)
  claim lists_all(fewer, change.fewer, change.start, change.end),
    lists_all(more, change.more, change.start, change.end)
  claim every block: Int {
    are_alike(change.fewer, change.more, block) and are_alike(change.more, change.fewer, block)
  }
}

// Takes a count past a gap in which nothing counts, and a run in which everything or nothing does.
pub proof fn count_run(from: Int, start: Int, end: Int, counts: Bool, f: fn(Int) -> Bool) {
  require 0 <= from <= start <= end, every n in from..end { f(n) == (counts and n >= start) }
  decreases end - from
  claim range_list(0, end).count(f)
    == range_list(0, from).count(f) + if counts { end - start } else { 0 }
  claim range_list(0, end).count(f) <= end

  if from < end { count_run(from, min(start, end - 1), end - 1, counts, f) }
}

// Takes a count past a stretch in which everything or nothing counts.
pub proof fn count_stretch(first: Int, start: Int, end: Int, counts: Bool, f: fn(Int) -> Bool) {
  require first <= start <= end, every n in start..end { f(n) == counts }
  decreases end - start
  claim range_list(first, end).count(f)
    == range_list(first, start).count(f) + if counts { end - start } else { 0 }

  if start < end { count_stretch(first, start, end - 1, counts, f) }
}

// Takes a count past a gap in which nothing counts, and a stretch in which what `g` picks does.
pub proof fn count_after_gap(
  from: Int,
  start: Int,
  end: Int,
  f: fn(Int) -> Bool,
  g: fn(Int) -> Bool,
) {
  require 0 <= from <= start <= end, every n in from..end { f(n) == (n >= start and g(n)) }
  decreases end - from
  claim range_list(0, end).count(f)
    == range_list(0, from).count(f) + range_list(start, end).count(g)

  if from < end { count_after_gap(from, min(start, end - 1), end - 1, f, g) }
}
