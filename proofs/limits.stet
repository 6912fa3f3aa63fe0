// Lemmas about limits: which apply to a call, and how much the call would add to their totals.
part of space

spec fn are_unlimited(profiles: Slots<Profile>, groups: Slots<Group>) -> Bool {
  (every id: ProfileId { profiles.get(id)?.limit is none })
    and every id: GroupId { groups.get(id)?.limit is none }
}

// Whether a call is one that could raise this party's total.
spec fn Volume.is_checked(self, request: Request, party: Party) -> Bool {
  match request {
    :download(file, _) | :share(file, _) | :share_part(file, _, _, _) => @counts_for(file, party)
    :join(group, profile) => party == :group(group) and not @is_member(group, profile)
    :give_file(file, profile) => @includes(party, profile) and not @counts_for(file, party)
  }
}

// The ledger sees the same blocks as a party's as the files do.
proof fn party_is_held(volume: Volume, party: Party, block: Int) {
  require volume.has_party(party)
  claim volume.party_refers_to(party, block)
    == volume.ledger.is_held_by(party.slot(), volume.runs.held, block)

  holders_are_owners(volume, block)
}

proof fn clips_are_counted(volume: Volume, party: Party, clips: [Clip], blocks: [Int]) {
  require volume.has_party(party),
    every block: Int { any_covers(clips, block) == blocks.has(block) }

  spec held = volume.runs.held
  claim volume.new_to(party, blocks) == range_list(0, volume.capacity).count(
    block => any_covers(clips, block) and not volume.ledger.is_held_by(party.slot(), held, block)
  )

  prove every block in 0..volume.capacity {
    volume.party_refers_to(party, block) == volume.ledger.is_held_by(party.slot(), held, block)
  } by {
    party_is_held(volume, party, block)
  }
}

proof fn contribution_is_gain(volume: Volume, group: GroupId, profile: ProfileId) {
  require volume.groups.has(group),
    volume.profiles.has(profile),
    not volume.is_member(group, profile)

  spec held = volume.runs.held
  claim volume.new_to_group(group, profile) == range_list(0, volume.capacity)
    .count(block => volume.ledger.adds_reference(group.slot, profile.slot, held, block))

  prove every block in 0..volume.capacity {
    volume.ledger.adds_reference(group.slot, profile.slot, held, block)
      == (volume.refers_to(profile, block) and not volume.group_refers_to(group, block))
  } by {
    holders_are_owners(volume, block)
  }
}

// No call could take a total past the volume's size.
proof fn gain_fits(volume: Volume, request: Request, party: Party) {
  require volume.is_possible(request)
  claim volume.total(party) + volume.gain(request, party) <= volume.capacity

  all = volume.all_blocks()
  match request {
    :download(_, _) => counts_overlap(
      all,
      block => volume.party_refers_to(party, block),
      block => not volume.is_in_use(block),
    )
    :share(_, source) | :give_file(source, _) =>
      new_blocks_fit(volume, party, volume.blocks_of(source))
    :share_part(_, source, offset, blocks) =>
      new_blocks_fit(volume, party, volume.part_of(source, offset, blocks))
    :join(group, profile) => counts_overlap(
      all,
      block => volume.party_refers_to(party, block),
      block => volume.refers_to(profile, block) and not volume.group_refers_to(group, block),
    )
  }
}

proof fn new_blocks_fit(volume: Volume, party: Party, blocks: [Int]) {
  claim volume.total(party) + volume.new_to(party, blocks) <= volume.capacity
}

// Covers any call that gives no file a block, and gives no member to a group that has a limit.
proof fn no_total_rises(before: Volume, after: Volume) {
  require after.capacity == before.capacity
  require every file: FileId {
    after.keeps_file(before, file) or after.blocks_of(file).size == 0
  }

  require every group: GroupId {
    every profile: ProfileId {
      if after.is_member(group, profile) {
        before.is_member(group, profile) or after.limit(:group(group)) is none
      }
    }
  }

  claim after.keeps_to_limits(before)

  prove every party: Party {
    after.limit(party) is none or after.total(party) <= before.total(party)
  } by {
    if after.limit(party) is not none {
      prove every block in 0..after.capacity {
        if after.party_refers_to(party, block) { before.party_refers_to(party, block) }
      }
    }
  }
}
