// Lemmas that tie the ledger's small steps to whole counts of blocks.
part of ledger

spec fn Ledger.members_below(self, group: Int, limit: Int) -> List<u32> {
  require limit <= 1 << 32
  decreases limit
  claim every who: u32 { result.has(who) == (who < limit and @is_in(group, who)) }

  if limit <= 0 { return [] }
  last = u32(limit - 1)
  @members_below(group, limit - 1) + if @is_in(group, last) { [last] } else { [] }
}

spec fn can_grow(usage: Usage, referenced: Int, exclusive: Int) -> Bool {
  0 <= usage.referenced + referenced <= 1 << 56 and 0 <= usage.exclusive + exclusive <= 1 << 56
}

// How a change moves the totals of a set that has any of the others, all of them, or the profile.
spec fn referenced_step(has_any: Bool, has_profile: Bool, blocks: Int) -> Int {
  if has_profile and not has_any { blocks } else { 0 }
}

spec fn exclusive_step(has_all: Bool, has_profile: Bool, others: Int, blocks: Int) -> Int {
  if has_all and has_profile and others == 0 {
    blocks
  } else if has_all and not has_profile and others > 0 {
    -blocks
  } else {
    0
  }
}

// Whether every total is still a Size after the change.
spec fn Ledger.can_move(self, profile: u32, others: [Holder], blocks: Int) -> Bool {
  -(1 << 56) <= blocks <= 1 << 56
    and @is_tidy()
    and @has_profile(profile)
    and (every other in others { other.profile != profile and @has_profile(other.profile) })
    and can_grow(@profiles[profile].usage, blocks, if others.size == 0 { blocks } else { 0 })
    and (others.size != 1 or can_grow(@profiles[others[0].profile].usage, 0, -blocks))
    and every group, usage in @groups {
      can_grow(
        usage,
        referenced_step(@has_any(group, others), @is_in(group, profile), blocks),
        exclusive_step(@has_all(group, others), @is_in(group, profile), others.size, blocks),
      )
    }
}

proof fn totals_move(change: Change, profile: u32, others: [Holder], blocks: Int, members: [u32]) {
  require change.is_by(profile, others), blocks.abs() == change.end - change.start

  spec before = if blocks > 0 { change.fewer } else { change.more }
  spec after = if blocks > 0 { change.more } else { change.fewer }
  claim holds.referenced(members, after, change.capacity)
    == holds.referenced(members, before, change.capacity)
      + referenced_step(holds.has_any(members, others), members.has(profile), blocks)
  claim holds.exclusive(members, after, change.capacity)
    == holds.exclusive(members, before, change.capacity)
      + exclusive_step(holds.has_all(members, others), members.has(profile), others.size, blocks)

  holds.change_moves_totals(change, profile, others, members)
}

proof fn members_are_in(ledger: Ledger, group: Int, holders: [Holder]) {
  claim holds.has_any(ledger.members(group), holders) == ledger.has_any(group, holders)
  claim holds.has_all(ledger.members(group), holders) == ledger.has_all(group, holders)
}

proof fn change_fits(ledger: Ledger, change: Change, profile: u32, others: [Holder], blocks: Int) {
  require change.is_by(profile, others), blocks.abs() == change.end - change.start
  require ledger.has_profile(profile),
    ledger.agrees(if blocks > 0 { change.fewer } else { change.more }, change.capacity)
  claim ledger.can_move(profile, others, blocks), others.all_distinct(other => other.profile)

  unfold holds.lists(others, change.fewer, change.start)

  totals_move(change, profile, others, blocks, [profile])
  if others.size == 1 {
    totals_move(change, profile, others, blocks, [others[0].profile])
  }

  prove every group, usage in ledger.groups {
    can_grow(
      usage,
      referenced_step(ledger.has_any(group, others), ledger.is_in(group, profile), blocks),
      exclusive_step(
        ledger.has_all(group, others),
        ledger.is_in(group, profile),
        others.size,
        blocks,
      ),
    )
  } by {
    totals_move(change, profile, others, blocks, ledger.members(group))
  }
}

proof fn agrees_after_change(
  ledger: Ledger,
  moved: Ledger,
  change: Change,
  profile: u32,
  others: [Holder],
  blocks: Int,
) {
  spec before = if blocks > 0 { change.fewer } else { change.more }
  spec after = if blocks > 0 { change.more } else { change.fewer }

  require change.is_by(profile, others), blocks.abs() == change.end - change.start
  require ledger.has_profile(profile),
    ledger.agrees(before, change.capacity),
    moved.has_groups_of(ledger)
  require every group, usage in moved.groups {
    ledger.is_recorded(group, usage, profile, others, blocks)
  }

  require every slot, account in moved.profiles {
    has_all = others.all(other => other.profile == slot)
    exclusive = Int(has_all and slot == profile) - Int(has_all and others.size > 0)
    has_grown(
      ledger.profiles[slot].usage,
      account.usage,
      blocks * Int(slot == profile),
      blocks * exclusive,
    )
  }

  claim moved.agrees(after, change.capacity)

  prove every who: u32 {
    if moved.has_profile(who) {
      moved.profiles[who].usage.counts([who], after, change.capacity)
    }
  } by {
    totals_move(change, profile, others, blocks, [who])
  }

  prove every group, usage in moved.groups {
    usage.counts(moved.members(group), after, change.capacity)
  } by {
    members_are_in(ledger, group, others)
    totals_move(change, profile, others, blocks, ledger.members(group))
    holds.alike_members_count_alike(
      ledger.members(group),
      moved.members(group),
      after,
      change.capacity,
    )
  }
}

pub proof fn agrees_with_alike(ledger: Ledger, a: [Hold], b: [Hold], capacity: Size) {
  require ledger.agrees(a, capacity), every block: Int { holds.are_alike(a, b, block) }
  claim ledger.agrees(b, capacity)

  prove every who: u32 {
    if ledger.has_profile(who) { ledger.profiles[who].usage.counts([who], b, capacity) }
  } by {
    holds.alike_holds_count_alike(a, b, capacity, [who])
  }

  prove every group, usage in ledger.groups {
    usage.counts(ledger.members(group), b, capacity)
  } by {
    holds.alike_holds_count_alike(a, b, capacity, ledger.members(group))
  }
}

// Covers adding or removing a profile that holds nothing, or a group that then has no members.
pub proof fn agrees_after_edit(ledger: Ledger, edited: Ledger, held: [Hold], capacity: Size) {
  require ledger.agrees(held, capacity), edited.is_harmless_edit(ledger, held)
  claim edited.agrees(held, capacity)

  prove every group, usage in edited.groups {
    usage.counts(edited.members(group), held, capacity)
  } by {
    if edited.is_empty_group(group) {
      holds.idle_members_count_nothing(edited.members(group), held, capacity)
    } else {
      holds.alike_members_count_alike(ledger.members(group), edited.members(group), held, capacity)
    }
  }
}

spec fn Ledger.is_empty_group(self, group: Int) -> Bool {
  @groups.get(group) == Usage {} and every who: u32 { not @is_in(group, who) }
}

pub spec fn Ledger.is_harmless_edit(self, before: Ledger, held: [Hold]) -> Bool {
  @profiles.size >= before.profiles.size
    and @groups.size >= before.groups.size
    and (every who: u32 {
      every group: Int {
        if @is_in(group, who) { before.is_in(group, who) }
      }
    })
    and (every slot, account in @profiles {
      account.usage == (before.profiles.get(slot)?.usage else Usage {})
    })
    and every group, usage in @groups {
      @is_empty_group(group)
        or (before.groups.get(group) == usage and every who: u32 {
          @is_in(group, who) == before.is_in(group, who) or holds.holds_nothing(held, who)
        })
    }
}

// What `agrees` says, for other modules.
pub proof fn Ledger.read_totals(self, held: [Hold], capacity: Size) {
  require @agrees(held, capacity)
  claim @is_tidy()
  claim every who: u32 {
    if @has_profile(who) { @profile_usage(who).counts([who], held, capacity) }
  }

  claim every group: u32 {
    if @has_group(group) { @group_usage(group).counts(@members(group), held, capacity) }
  }

  claim every who: u32 {
    every block: Int { references(held, who, block) == 0 or @has_profile(who) }
  }
}

spec fn Ledger.members_but(self, group: Int, profile: u32) -> List<u32> {
  opaque

  claim every who: u32 { result.has(who) == (who != profile and @is_in(group, who)) }

  @members(group).filter(who => who != profile)
}

spec fn Ledger.members_and(self, group: Int, profile: u32) -> List<u32> {
  opaque

  claim every who: u32 { result.has(who) == (who == profile or @is_in(group, who)) }

  @members(group) + [profile]
}

// A group's totals with a profile are those without it, plus the profile's contribution.
proof fn member_moves_totals(
  ledger: Ledger,
  group: u32,
  profile: u32,
  held: [Hold],
  capacity: Size,
) {
  require ledger.agrees(held, capacity), ledger.has_group(group)

  spec more = ledger.members_and(group, profile)
  spec fewer = ledger.members_but(group, profile)
  claim ledger.groups[group].counts(
    if ledger.is_in(group, profile) { more } else { fewer },
    held,
    capacity,
  )
  claim holds.referenced(more, held, capacity)
    == holds.referenced(fewer, held, capacity)
      + range_list(0, capacity).count(block => ledger.adds_reference(group, profile, held, block))
  claim holds.exclusive(more, held, capacity)
    == holds.exclusive(fewer, held, capacity)
      + range_list(0, capacity).count(block => ledger.adds_exclusive(group, profile, held, block))

  holds.alike_members_count_alike(
    ledger.members(group),
    if ledger.is_in(group, profile) { more } else { fewer },
    held,
    capacity,
  )
  prove every block in 0..capacity {
    Int(holds.is_referenced(more, held, block))
        == Int(holds.is_referenced(fewer, held, block))
          + Int(ledger.adds_reference(group, profile, held, block))
      and Int(holds.is_exclusive(more, held, block))
        == Int(holds.is_exclusive(fewer, held, block))
          + Int(ledger.adds_exclusive(group, profile, held, block))
  } by {
    member_adds_block(ledger, group, profile, held, block, more, fewer)
  }

  holds.count_parts(
    range_list(0, capacity),
    block => holds.is_referenced(more, held, block),
    block => holds.is_referenced(fewer, held, block),
    block => ledger.adds_reference(group, profile, held, block),
  )
  holds.count_parts(
    range_list(0, capacity),
    block => holds.is_exclusive(more, held, block),
    block => holds.is_exclusive(fewer, held, block),
    block => ledger.adds_exclusive(group, profile, held, block),
  )
}

proof fn member_adds_block(
  ledger: Ledger,
  group: u32,
  profile: u32,
  held: [Hold],
  block: Int,
  more: [u32],
  fewer: [u32],
) {
  require every who: u32 {
    more.has(who) == (who == profile or ledger.is_in(group, who))
  }

  require every who: u32 {
    fewer.has(who) == (who != profile and ledger.is_in(group, who))
  }

  claim Int(holds.is_referenced(more, held, block))
    == Int(holds.is_referenced(fewer, held, block))
      + Int(ledger.adds_reference(group, profile, held, block))
  claim Int(holds.is_exclusive(more, held, block))
    == Int(holds.is_exclusive(fewer, held, block))
      + Int(ledger.adds_exclusive(group, profile, held, block))

  prove more.has(profile) and not fewer.has(profile)
}

proof fn agrees_after_joining(
  ledger: Ledger,
  edited: Ledger,
  group: u32,
  profile: u32,
  held: [Hold],
  capacity: Size,
) {
  spec members = if ledger.is_in(group, profile) {
    ledger.members_but(group, profile)
  } else {
    ledger.members_and(group, profile)
  }

  require ledger.agrees(held, capacity), ledger.has_group(group), edited.has_slots_of(ledger)
  require every who: u32 {
    every other: Int {
      (edited.is_in(other, who) != ledger.is_in(other, who)) == (other == group and who == profile)
    }
  }

  require every slot, account in edited.profiles { account.usage == ledger.profiles[slot].usage }
  require every other, usage in edited.groups { other == group or usage == ledger.groups[other] }
  require edited.groups[group].counts(members, held, capacity)

  claim edited.agrees(held, capacity)

  prove every other, usage in edited.groups {
    usage.counts(edited.members(other), held, capacity)
  } by {
    holds.alike_members_count_alike(
      if other == group { members } else { ledger.members(other) },
      edited.members(other),
      held,
      capacity,
    )
  }
}

// A run's back references say what each of its blocks adds to a group.
pub proof fn Ledger.read_run(
  self,
  held: [Hold],
  capacity: Size,
  group: u32,
  profile: u32,
  holders: [Holder],
  start: Int,
  end: Int,
) {
  require @agrees(held, capacity),
    0 <= start < end <= capacity,
    holds.lists_all(holders, held, start, end)
  require every block in start..end { references(held, profile, block) > 0 }
  claim every holder in holders { @has_profile(holder.profile) }
  claim holders.all_distinct(holder => holder.profile),
    any holder in holders { holder.profile == profile }
  claim every block in start..end {
    @adds_reference(group, profile, held, block) == (every holder in holders {
      holder.profile == profile or not @is_in(group, holder.profile)
    })
      and @adds_exclusive(group, profile, held, block)
        == every holder in holders { holder.profile == profile or @is_in(group, holder.profile) }
  }
}

proof fn add_up_holders(
  ledger: Ledger,
  party: PartySlot,
  holders: [Holder],
  held: [Hold],
  block: Int,
) {
  require holders.all_distinct(holder => holder.profile)
  require every holder in holders { holder.references == references(held, holder.profile, block) }
  decreases holders.size
  claim ledger.sum_by(party, holders) == held.count(
    hold => hold.covers(block)
      and ledger.includes(party, hold.profile)
      and holds.has_any([hold.profile], holders)
  )

  if holders.size > 0 {
    add_up_holders(ledger, party, holders[..holders.size - 1], held, block)
  }
}

pub proof fn Ledger.add_up_party(
  self,
  party: PartySlot,
  holders: [Holder],
  held: [Hold],
  start: Int,
  end: Int,
) {
  require holds.lists_all(holders, held, start, end)
  claim every block in start..end { @sum_by(party, holders) == @holds_by(party, held, block) } by {
    add_up_holders(self, party, holders, held, block)
    prove every hold in held {
      if hold.covers(block) { holds.has_any([hold.profile], holders) }
    } by {
      holds.find_references(held, hold.profile, block)
    }
  }
}
