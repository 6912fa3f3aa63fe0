// Keeps the totals up to date, one changed run at a time. It knows profiles and groups by the
// numbers of their slots.

part proofs/ledger

import bitset { BitSet }
import ./holds { Change, Hold, Holder, references }

// Both totals count blocks, and count each block once.
pub data Usage {
  referenced: Size = 0,  // The blocks that the files refer to.
  exclusive: Size = 0,   // Those of them that nobody else refers to.
}

// Whose files count. What `everyone` would lose is what the volume would free.
pub type PartySlot = profile(u32) | group(u32) | everyone

type Account { usage: Usage = Usage {}, groups: BitSet = BitSet.new() }

pub type Ledger { profiles: List<Account> = [], groups: List<Usage> = [] }

// Whether every total is what counting the blocks one at a time would give.
pub spec fn Ledger.agrees(self, held: [Hold], capacity: Size) -> Bool {
  opaque

  @is_tidy()
    and (every who: u32 {
      every block: Int { references(held, who, block) == 0 or @has_profile(who) }
    })
    and (every who: u32 {
      if @has_profile(who) { @profiles[who].usage.counts([who], held, capacity) }
    })
    and every group, usage in @groups { usage.counts(@members(group), held, capacity) }
}

spec fn Usage.counts(self, members: [u32], held: [Hold], capacity: Size) -> Bool {
  @referenced == holds.referenced(members, held, capacity)
    and @exclusive == holds.exclusive(members, held, capacity)
}

pub spec fn Ledger.has_profile(self, profile: u32) -> Bool { profile < @profiles.size }

pub spec fn Ledger.has_group(self, group: Int) -> Bool { 0 <= group < @groups.size }

spec fn Ledger.is_tidy(self) -> Bool {
  every who: u32 {
    every group: Int {
      if @is_in(group, who) { @has_group(group) }
    }
  }
}

pub spec fn Ledger.members(self, group: Int) -> List<u32> {
  opaque

  claim every who: u32 { result.has(who) == @is_in(group, who) }

  @members_below(group, min(@profiles.size, 1 << 32))
}

pub fn Ledger.new() -> Ledger { Ledger {} }

pub fn Ledger.add_profile(edit self, profile: u32) {
  @profiles.grow_to(Int(profile) + 1, Account {})
}

pub fn Ledger.remove_profile(edit self, profile: u32) {
  proved require @has_profile(profile)

  @profiles[profile].groups.clear()
}

pub fn Ledger.profile_usage(self, profile: u32) -> Usage {
  require profile < @profiles.size

  @profiles[profile].usage
}

pub fn Ledger.add_group(edit self, group: u32) { @groups.grow_to(Int(group) + 1, Usage {}) }

pub fn Ledger.remove_group(edit self, group: u32) {
  proved require @has_group(group)
  claim @profiles.size == old @profiles.size, @groups == (old @groups).with_item_at(group, Usage {})
  claim every slot, account in @profiles { account.usage == (old @profiles)[slot].usage }
  claim every who: u32 {
    every other: Int {
      @is_in(other, who) == (other != group and (old self).is_in(other, who))
    }
  }

  for edit account in @profiles { account.groups.remove(group) }
  @groups[group] = Usage {}
}

pub fn Ledger.group_usage(self, group: u32) -> Usage {
  require group < @groups.size

  @groups[group]
}

pub fn Ledger.is_member(self, group: u32, profile: u32) -> Bool {
  require profile < @profiles.size

  @profiles[profile].groups.has(group)
}

// Whether a profile's files count in a party's totals.
pub fn Ledger.includes(self, party: PartySlot, profile: u32) -> Bool {
  match party {
    :profile(slot) => slot == profile
    :group(slot) => profile < @profiles.size and @is_member(slot, profile)
    :everyone => true
  }
}

// How many of the references to a run are from a party's files.
pub fn Ledger.references_by(self, party: PartySlot, holders: [Holder]) -> i128 {
  claim result == @sum_by(party, holders)

  holders.sum(holder => if @includes(party, holder.profile) { i128(holder.references) } else { 0 })
}

// The first group that a profile is in, among those numbered `from` or more.
pub fn Ledger.first_group(self, profile: u32, from: Int) -> u32? {
  proved require @has_profile(profile)
  claim if result is some(group) { group >= from and @is_in(group, profile) }
  claim every group: u32 {
    if group >= from and @is_in(group, profile) { result is some(first) and first <= group }
  }

  u32.of(try @profiles[profile].groups.first_from(from))
}

// What one of a profile's runs adds to a group's totals when the profile is a member, beyond what
// it adds when the profile isn't.
pub fn Ledger.contribution(self, group: u32, profile: u32, holders: [Holder], size: Size) -> Usage {
  proved require every holder in holders { @has_profile(holder.profile) }
  proved require holders.all_distinct(holder => holder.profile),
    any holder in holders { holder.profile == profile }
  claim result.referenced
    == if every holder in holders {
      holder.profile == profile or not @is_in(group, holder.profile)
    } {
      size
    } else {
      0
    }

  claim result.exclusive
    == if every holder in holders { holder.profile == profile or @is_in(group, holder.profile) } {
      size
    } else {
      0
    }

  others_inside =
    holders.count(holder => holder.profile != profile and @is_member(group, holder.profile))
  Usage {
    referenced: if others_inside == 0 { size } else { 0 },
    exclusive: if others_inside == holders.size - 1 { size } else { 0 },
  }
}

// `total` is the contribution of all of the profile's runs.
pub fn Ledger.set_member(
  edit self,
  group: u32,
  profile: u32,
  is_member: Bool,
  total: Usage,
  held: ProofOnly<List<Hold>>,
  capacity: ProofOnly<Size>,
) {
  proved require @agrees(held, capacity),
    @has_group(group),
    @has_profile(profile),
    is_member != @is_in(group, profile)
  proved require total.referenced
    == range_list(0, capacity).count(block => @adds_reference(group, profile, held, block))
  proved require total.exclusive
    == range_list(0, capacity).count(block => @adds_exclusive(group, profile, held, block))
  claim @agrees(held, capacity), @has_slots_of(old self)
  claim every who: u32 {
    every other: Int {
      @is_in(other, who)
        == if other == group and who == profile { is_member } else { (old self).is_in(other, who) }
    }
  }

  proof member_moves_totals(self, group, profile, held, capacity)
  edit groups = @profiles[profile].groups
  if is_member { groups.add(group) } else { groups.remove(group) }
  sign = if is_member { 1 } else { -1 }
  @groups[group].referenced += sign * total.referenced
  @groups[group].exclusive += sign * total.exclusive
  proof agrees_after_joining(old self, self, group, profile, held, capacity)
}

// Records that a profile has begun to hold a run of this many blocks, or has stopped if `blocks` is
// negative. `others` are the rest of the run's holders.
pub fn Ledger.record(
  edit self,
  profile: u32,
  others: [Holder],
  blocks: Int,
  change: ProofOnly<Change>,
) {
  proved require change.is_by(profile, others), blocks.abs() == change.end - change.start
  proved require @has_profile(profile),
    @agrees(if blocks > 0 { change.fewer } else { change.more }, change.capacity)
  claim @agrees(if blocks > 0 { change.more } else { change.fewer }, change.capacity)
  claim @has_groups_of(old self)

  proof change_fits(self, change, profile, others, blocks)
  @move_totals(profile, others, blocks)
  proof agrees_after_change(old self, self, change, profile, others, blocks)
}

fn Ledger.move_totals(edit self, profile: u32, others: [Holder], blocks: Int) {
  proved require @can_move(profile, others, blocks)
  claim every slot, account in @profiles {
    slot < old @profiles.size and identical(account.groups, (old @profiles)[slot].groups)
  }

  claim @groups.size == old @groups.size
  claim every group, usage in @groups {
    (old self).is_recorded(group, usage, profile, others, blocks)
  }

  // A profile counts like a group of one. A run lists each of its holders once.
  claim @profiles.size == old @profiles.size
  claim if others.all(other => other.profile != profile)
      and (others.size < 2 or others[0].profile != others[1].profile) {
    every slot, account in @profiles {
      has_all = others.all(other => other.profile == slot)
      exclusive = Int(has_all and slot == profile) - Int(has_all and others.size > 0)
      has_grown(
        (old @profiles)[slot].usage,
        account.usage,
        blocks * Int(slot == profile),
        blocks * exclusive,
      )
    }
  }

  // Only this profile's groups can change, and those that all the other holders are in.
  var words = @profiles[profile].groups.key().size
  if others.first() is some(other) {
    words = max(words, @profiles[other.profile].groups.key().size)
  }

  // The groups past those words have neither this profile nor the first of the others.
  prove every group in 64 * words..@groups.size {
    not @is_in(group, profile) and (others.size == 0 or not @is_in(group, others[0].profile))
  }

  for word in 0..words {
    invariant every group, usage in @groups {
      if group < 64 * word {
        (old self).is_recorded(group, usage, profile, others, blocks)
      } else {
        usage == (old @groups)[group]
      }
    }

    own = @group_bits(profile, word)
    (with_any, with_all) = @groups_with(others, word)
    add_to_each(edit @groups, word, own & ~with_any, referenced: blocks)
    if others.is_empty() {
      add_to_each(edit @groups, word, own, exclusive: blocks)
    } else {
      add_to_each(edit @groups, word, with_all & ~own, exclusive: -blocks)
    }
  }

  @profiles[profile].usage.referenced += blocks
  match others {
    [] => @profiles[profile].usage.exclusive += blocks
    [only] => @profiles[only.profile].usage.exclusive -= blocks
    else => {}
  }
}

// Bit n says whether the profile is in group 64 * word + n.
fn Ledger.group_bits(self, profile: u32, word: Size) -> u64 {
  proved require @has_profile(profile)
  claim every n in 0..64 { has_bit(result, n) == @is_in(64 * word + n, profile) }

  @profiles[profile].groups.key().get(word) else 0  // A set doesn't store its empty last words.
}

// Returns the bits of the groups that have any of the holders, and of those that have them all.
fn Ledger.groups_with(self, holders: [Holder], word: Size) -> (u64, u64) {
  proved require every holder in holders { @has_profile(holder.profile) }
  claim every n in 0..64 { has_bit(result.0, n) == @has_any(64 * word + n, holders) }
  claim every n in 0..64 { has_bit(result.1, n) == @has_all(64 * word + n, holders) }

  var with_any: u64 = 0, with_all = u64.max_value()
  for holder in holders {
    bits = @group_bits(holder.profile, word)
    with_any |= bits
    with_all &= bits
  }

  (with_any, with_all)
}

// Adds to the totals of each group whose bit is set.
inline fn add_to_each(
  edit groups: [Usage],
  word: Size,
  bits: u64,
  referenced: Int = 0,
  exclusive: Int = 0,
) {
  proved require every n in 0..64 {
    if has_bit(bits, n) {
      64 * word + n < groups.size and can_grow(groups[64 * word + n], referenced, exclusive)
    }
  }

  claim every group, usage in groups {
    times = Int(selects(word, bits, group))
    has_grown((old groups)[group], usage, times * referenced, times * exclusive)
  }

  var left = bits
  while left != 0 {
    invariant every n in 0..64 {
      if has_bit(left, n) { has_bit(bits, n) }
    }

    invariant every group, usage in groups {
      times = Int(selects(word, bits, group) and not selects(word, left, group))
      has_grown((old groups)[group], usage, times * referenced, times * exclusive)
    }

    edit totals = groups[64 * word + left.trailing_zeros()]
    totals.referenced += referenced
    totals.exclusive += exclusive
    left &= left - 1
  }
}

// The claims above are written in these terms.

// A run is referenced by a group if any of its holders is a member, and exclusive to the group if
// it has holders and they all are. `after` has gained what the run counts for with the profile
// among them, less what it counts for without.
spec fn Ledger.is_recorded(
  self,
  group: Int,
  after: Usage,
  profile: u32,
  others: [Holder],
  blocks: Int,
) -> Bool {
  referenced_without = @has_any(group, others)
  referenced_with = @has_any(group, others) or @is_in(group, profile)
  exclusive_without = others.size > 0 and @has_all(group, others)
  exclusive_with = @has_all(group, others) and @is_in(group, profile)
  0 <= group < @groups.size
    and has_grown(
      @groups[group],
      after,
      blocks * (Int(referenced_with) - Int(referenced_without)),
      blocks * (Int(exclusive_with) - Int(exclusive_without)),
    )
}

spec fn has_grown(before: Usage, after: Usage, referenced: Int, exclusive: Int) -> Bool {
  after.referenced == before.referenced + referenced
    and after.exclusive == before.exclusive + exclusive
}

pub spec fn Ledger.is_in(self, group: Int, profile: u32) -> Bool {
  profile < @profiles.size and 0 <= group <= 1 << 56 and @profiles[profile].groups.has(group)
}

spec fn Ledger.has_any(self, group: Int, holders: [Holder]) -> Bool {
  any holder in holders { @is_in(group, holder.profile) }
}

spec fn Ledger.has_all(self, group: Int, holders: [Holder]) -> Bool {
  every holder in holders { @is_in(group, holder.profile) }
}

spec fn selects(word: Int, bits: u64, group: Int) -> Bool {
  group / 64 == word and has_bit(bits, group % 64)
}

pub spec fn Ledger.is_held_by(self, party: PartySlot, held: [Hold], block: Int) -> Bool {
  any who: u32 { @includes(party, who) and references(held, who, block) > 0 }
}

pub spec fn Ledger.sum_by(self, party: PartySlot, holders: [Holder]) -> Int {
  holders.sum(holder => if @includes(party, holder.profile) { Int(holder.references) } else { 0 })
}

// How many of the extents that cover a block are a party's.
pub spec fn Ledger.holds_by(self, party: PartySlot, held: [Hold], block: Int) -> Int {
  opaque

  held.count(hold => hold.covers(block) and @includes(party, hold.profile))
}

// Whether only the profile's being in a group makes the group refer to this block.
pub spec fn Ledger.adds_reference(
  self,
  group: Int,
  profile: u32,
  held: [Hold],
  block: Int,
) -> Bool {
  references(held, profile, block) > 0 and every who: u32 {
    if who != profile and references(held, who, block) > 0 { not @is_in(group, who) }
  }
}

// Whether only that makes the block exclusive to the group.
pub spec fn Ledger.adds_exclusive(
  self,
  group: Int,
  profile: u32,
  held: [Hold],
  block: Int,
) -> Bool {
  references(held, profile, block) > 0 and every who: u32 {
    if who != profile and references(held, who, block) > 0 { @is_in(group, who) }
  }
}

pub spec fn Ledger.has_slots_of(self, before: Ledger) -> Bool {
  @profiles.size == before.profiles.size and @groups.size == before.groups.size
}

// Whether the two differ only in their totals.
pub spec fn Ledger.has_groups_of(self, before: Ledger) -> Bool {
  @has_slots_of(before) and every who: u32 {
    every group: Int { @is_in(group, who) == before.is_in(group, who) }
  }
}
