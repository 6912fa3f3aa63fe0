// Lemmas about what the runs of some files say, for machinery/counting.stet.
part of space

// Whether these are the extents of some files, and of the first pieces of one more, each once.
spec fn Volume.are_extents_up_to(
  self,
  extents: [Extent],
  files: [FileId],
  next: FileId,
  pieces: Int,
) -> Bool {
  extents.all_distinct(extent => extent.ticket.at)
    and (every extent in extents { @runs.has_extent(extent) })
    and every ticket, place in @places {
      if @runs.held[ticket].is_live() {
        (any extent in extents { extent.ticket.at == ticket })
          == (files.has(place.file) or (place.file == next and place.piece < pieces))
      }
    }
}

spec fn Volume.are_extents_of(self, extents: [Extent], files: [FileId]) -> Bool {
  extents.all_distinct(extent => extent.ticket.at)
    and (every extent in extents { @runs.has_extent(extent) })
    and every ticket, place in @places {
      if @runs.held[ticket].is_live() {
        (any extent in extents { extent.ticket.at == ticket }) == files.has(place.file)
      }
    }
}

proof fn folder_covers_holds(volume: Volume, profile: ProfileId, extents: [Extent]) {
  require volume.profiles.get(profile) is some(found)
    and volume.are_extents_of(extents, found.folder)

  spec held = volume.runs.held
  claim every block: Int {
    (depth_at(extents, block) > 0) == (references(held, profile.slot, block) > 0)
  }

  prove every ticket, hold in held {
    if hold.is_live() {
      (hold.profile == profile.slot)
        == volume.profiles.at(profile).folder.has(volume.places[ticket].file)
    }
  }

  prove every block: Int {
    (depth_at(extents, block) > 0) == (references(held, profile.slot, block) > 0)
  } by {
    holds.find_references(held, profile.slot, block)
  }
}

spec fn Volume.is_held_in(self, file: FileId, who: u32, block: Int) -> Bool {
  @has_block(file, block) and references(@runs.held, who, block) > 0
}

// How many of a file's blocks before `end` the profile in this slot holds.
spec fn Volume.blocks_held(self, file: FileId, who: u32, end: Int) -> Int {
  opaque

  claim 0 <= result <= max(end, 0)

  range_list(0, end).count(block => @is_held_in(file, who, block))
}

spec fn is_tally(tally: Size?, count: Int) -> Bool {
  if tally is some(blocks) { 0 < blocks == count } else { count == 0 }
}

spec fn Volume.tallies(self, shared: Map<u32, Size>, file: FileId, end: Int) -> Bool {
  every who: u32 { is_tally(shared.get(who), @blocks_held(file, who, end)) }
}

proof fn extents_cover_file(volume: Volume, file: FileId, extents: [Extent]) {
  require volume.are_extents_of(extents, [file])
  claim every block: Int {
    (depth_at(extents, block) > 0) == volume.has_block(file, block)
  } by {
    file_is_held(volume, file, block)
  }
}

proof fn run_adds_to_tallies(volume: Volume, file: FileId, run: Visit) {
  require run.before <= run.start < run.end <= run.after,
    holds.lists_all(run.holders, volume.runs.held, run.start, run.end)
  require every block in run.before..run.after {
    volume.has_block(file, block) == (run.start <= block < run.end)
  }

  claim run.holders.all_distinct(holder => holder.profile)
  claim every who: u32 {
    is_holder = any holder in run.holders { holder.profile == who }
    volume.blocks_held(file, who, run.after)
      == volume.blocks_held(file, who, run.before) + if is_holder { run.size() } else { 0 }
  } by {
    is_holder = any holder in run.holders { holder.profile == who }
    run.adds_to_count(is_holder, block => volume.is_held_in(file, who, block))
  }
}

proof fn holders_are_sharers(volume: Volume, file: FileId) {
  claim every profile: ProfileId {
    volume.blocks_shared(file, profile)
      == if volume.profiles.has(profile) {
        volume.blocks_held(file, profile.slot, volume.capacity)
      } else {
        0
      }
  } by {
    prove every block in 0..volume.capacity {
      volume.refers_to(profile, block)
        == (volume.profiles.has(profile) and references(volume.runs.held, profile.slot, block) > 0)
    } by {
      holders_are_owners(volume, block)
    }
  }

  claim every who: u32 {
    volume.profiles.is_filled(who) or volume.blocks_held(file, who, volume.capacity) == 0
  } by {
    prove every block in 0..volume.capacity { not volume.is_held_in(file, who, block) }
  }
}

// Some extents are all of a block's references exactly when they're as many.
proof fn extents_are_among_holds(extents: [Extent], held: [Hold], block: Int) {
  require extents.all_distinct(extent => extent.ticket.at)
  require every extent in extents {
    0 <= extent.ticket.at < held.size
      and held[extent.ticket.at].covers(block) == extent.covers(block)
  }

  decreases extents.size

  spec depth = extents.count(extent => extent.covers(block))
  spec all = held.count(hold => hold.covers(block))
  claim depth <= all
  claim (depth == all) == every ticket, hold in held {
    if hold.covers(block) {
      any extent in extents { extent.ticket.at == ticket }
    }
  }

  if extents.size > 0 {
    at = extents[extents.size - 1].ticket.at
    extents_are_among_holds(
      extents[..extents.size - 1],
      held.with_item_at(at, held[at].released()),
      block,
    )
  }
}

// Whether these files have a block, and no other file of the party's does.
spec fn Volume.has_only_in(self, party: PartySlot, files: [FileId], block: Int) -> Bool {
  (any file in files { @has_block(file, block) }) and every file: FileId {
    if @counts_in(file, party) and @has_block(file, block) { files.has(file) }
  }
}

spec fn Volume.counts_in(self, file: FileId, party: PartySlot) -> Bool {
  @owner_of(file) is some(owner) and @ledger.includes(party, owner.slot)
}

proof fn depth_says_who_loses(
  volume: Volume,
  party: PartySlot,
  files: [FileId],
  extents: [Extent],
) {
  require volume.are_extents_of(extents, files),
    every file in files { volume.counts_in(file, party) }

  spec held = volume.runs.held
  claim every block: Int {
    volume.has_only_in(party, files, block)
      == (0 < depth_at(extents, block) == volume.ledger.holds_by(party, held, block))
  } by {
    // With the extents from outside the party emptied, all that are left are the party's.
    theirs = held.map(hold => if volume.ledger.includes(party, hold.profile) {
      hold
    } else {
      hold.released()
    })

    prove every ticket, hold in held {
      theirs[ticket].covers(block)
        == (hold.covers(block) and volume.counts_in(volume.places[ticket].file, party))
    }

    prove theirs.count(hold => hold.covers(block)) == volume.ledger.holds_by(party, held, block)
    extents_are_among_holds(extents, theirs, block)
    prove every file: FileId {
      volume.has_block(file, block)
        == any ticket, hold in held { volume.places[ticket].file == file and hold.covers(block) }
    } by {
      file_is_held(volume, file, block)
    }

    prove every ticket, hold in held {
      if hold.covers(block) { volume.has_block(volume.places[ticket].file, block) }
    }
  }
}
