// Answers questions about some files by visiting their runs. None of this changes the volume.
part of space

// Visits each run that any of the files has, once.
inline fn Volume.runs_of(self, files: [FileId]) -> Sweep {
  from self
  proved require files.all_distinct(file => file), every file in files { @files.has(file) }
  claim identical(result.runs, @runs), @are_extents_of(result.given, files)
  claim result.passed() == if result.given.size == 0 { @capacity } else { 0 }

  @runs.sweep(@extents_of(files))
}

fn Volume.extents_of(self, files: [FileId]) -> List<Extent> {
  proved require files.all_distinct(file => file), every file in files { @files.has(file) }
  claim @are_extents_of(result, files)

  var extents = List<Extent>()
  for done, file in files {
    for at, piece in @files.at(file).pieces {
      invariant @are_extents_up_to(extents, files[..done], file, at)

      extents.push(piece.extent)
    }
  }

  extents
}

// What a profile adds to a group's totals by being a member.
fn Volume.contribution(self, group: GroupId, profile: ProfileId) -> Usage {
  proved require @profiles.has(profile)
  spec held = @runs.held
  claim result.referenced == range_list(0, @capacity)
    .count(block => @ledger.adds_reference(group.slot, profile.slot, held, block))
  claim result.exclusive == range_list(0, @capacity)
    .count(block => @ledger.adds_exclusive(group.slot, profile.slot, held, block))

  var total = Usage {}
  sweep = @runs_of(@profiles.at(profile).folder)
  proof folder_covers_holds(self, profile, sweep.given)
  for run in sweep {
    invariant total.referenced == range_list(0, _rest.passed())
      .count(block => @ledger.adds_reference(group.slot, profile.slot, held, block))
    invariant total.exclusive == range_list(0, _rest.passed())
      .count(block => @ledger.adds_exclusive(group.slot, profile.slot, held, block))

    proof @ledger.read_run(
      held, @capacity, group.slot, profile.slot, run.holders, run.start, run.end,
    )
    part = @ledger.contribution(group.slot, profile.slot, run.holders, run.size())
    proof run.adds_to_count(
      part.referenced > 0,
      block => @ledger.adds_reference(group.slot, profile.slot, held, block),
    )
    proof run.adds_to_count(
      part.exclusive > 0,
      block => @ledger.adds_exclusive(group.slot, profile.slot, held, block),
    )
    total.referenced += part.referenced
    total.exclusive += part.exclusive
  }

  total
}

// How many of a file's blocks each profile holds, by its slot.
fn Volume.blocks_by_holder(self, file: FileId) -> Map<u32, Size> {
  proved require @files.has(file)
  claim @tallies(result, file, @capacity)

  var shared = Map<u32, Size>()
  sweep = @runs_of([file])
  proof extents_cover_file(self, file, sweep.given)
  for run in sweep {
    invariant @tallies(shared, file, _rest.passed())

    proof run_adds_to_tallies(self, file, run)
    for done, holder in run.holders {
      invariant every slot: u32 {
        is_done = any earlier in run.holders[..done] { earlier.profile == slot }
        is_tally(
          shared.get(slot),
          @blocks_held(file, slot, if is_done { run.after } else { run.before }),
        )
      }

      shared.get_or_insert(holder.profile, 0) += run.size()
    }
  }

  shared
}

// A party loses a run with the swept files if they account for all of its references to the run.
inline fn Volume.is_lost(self, party: PartySlot, run: Visit) -> Bool {
  proved require holds.lists_all(run.holders, @runs.held, run.start, run.end)
  claim every block in run.start..run.end {
    result == (run.depth == @ledger.holds_by(party, @runs.held, block))
  }

  proof @ledger.add_up_party(party, run.holders, @runs.held, run.start, run.end)
  run.depth == @ledger.references_by(party, run.holders)
}

// The blocks that everyone would lose if these files were deleted.
fn Volume.would_free(self, files: [FileId]) -> BlockSet {
  proved require files.all_distinct(file => file), every file in files { @files.has(file) }
  claim result.size == @freed_by(files), @frees_just(files, result)

  proof blocks_are_on_volume(self)
  var freed = BlockSet.new()
  sweep = @runs_of(files)
  prove every block: Int {
    @is_only_in(files, block)
      == (0 < depth_at(sweep.given, block) == @ledger.holds_by(:everyone, @runs.held, block))
  } by {
    depth_says_who_loses(self, :everyone, files, sweep.given)
  }

  for run in sweep {
    invariant freed.size == range_list(0, _rest.passed()).count(block => @is_only_in(files, block))
    invariant freed.end() <= _rest.passed(),
      every block: Int {
        freed.has(block) == (block < _rest.passed() and @is_only_in(files, block))
      }

    is_freed = @is_lost(:everyone, run)
    proof run.adds_to_count(is_freed, block => @is_only_in(files, block))
    if is_freed { freed.push(run.start, run.end) }
  }

  freed
}

// How many blocks one party would lose. This has a loop of its own, since sharing `would_free`'s
// would build a set of blocks just to read its size.
fn Volume.would_lose(self, party: Party, files: [FileId]) -> Size {
  proved require @has_party(party),
    files.all_distinct(file => file),
    every file in files { @files.has(file) }
  claim result == @all_blocks().count(block => @loses(party, files, block))

  slot = party.slot()
  var own = List<FileId>()
  for done, file in files {
    invariant every each: FileId {
      own.has(each) == (files[..done].has(each) and @counts_for(each, party))
    }

    if @ledger.includes(slot, @files.at(file).owner.slot) { own.push(file) }
  }

  var lost = 0
  sweep = @runs_of(own)
  prove every block: Int {
    @loses(party, files, block)
      == (0 < depth_at(sweep.given, block) == @ledger.holds_by(slot, @runs.held, block))
  } by {
    prove every file: FileId { @counts_for(file, party) == @counts_in(file, slot) }
    depth_says_who_loses(self, slot, own, sweep.given)
    party_has_files(self, party, block)
    prove @loses(party, files, block) == @has_only_in(slot, own, block)
  }

  for run in sweep {
    invariant lost == range_list(0, _rest.passed()).count(block => @loses(party, files, block))

    is_lost = @is_lost(slot, run)
    proof run.adds_to_count(is_lost, block => @loses(party, files, block))
    if is_lost { lost += run.size() }
  }

  lost
}

// How many different blocks in this part of a file the party doesn't yet refer to.
fn Volume.blocks_new_to(self, party: Party, file: FileId, offset: Size, blocks: Size) -> Size {
  proved require @has_party(party), @files.has(file) and offset + blocks <= @files.at(file).size
  claim result == @new_to(party, @part_of(file, offset, blocks))

  clips = @files.at(file).clips(offset, offset + blocks)
  proof clips_are_counted(self, party, clips, @part_of(file, offset, blocks))
  @runs.count_new(clips, party.slot(), @ledger)
}
