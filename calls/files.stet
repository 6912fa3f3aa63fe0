// The calls on files. A file starts empty, and only ever gains blocks, at its end.
part of space

pub data BlockRange { start: Size, size: Size }

// Another profile that refers to some of a file's blocks, and how many of them.
pub data Sharer { profile: ProfileId, blocks: Size }

// Makes an empty file in a profile's folder.
pub fn Volume.add_file(edit self, owner: ProfileId) -> FileId fails Problem {
  claim if succeeds {
    not (old @files).has_used(result) and @files.has_used(result)
  }

  claim succeeds == (old @profiles).has(owner)
  claim if succeeds {
    not (old @files).has(result)
      and @owner_of(result) == owner
      and @blocks_of(result) == []
      and every other: FileId { other == result or @keeps_file(old self, other) }
  }

  @check_profile(owner)
  edit folder = @profiles.at(owner).folder
  file = @files.add(File { owner, position: folder.size })
  folder.push(file)
  proof no_total_rises(old self, self)
  file
}

// Adds new blocks to the end of a file. They needn't lie together, so any free block will do.
pub fn Volume.download(edit self, file: FileId, blocks: Size) fails Problem {
  // Free space is never too scattered to use.
  spec request = Request.download(file, blocks)
  claim succeeds == (old self).allows(request)
  claim fails :over_limit == (old self).is_over_limit(request)
  claim if succeeds { @has_gained(old self, request) }
  claim if succeeds { @free_blocks() == (old self).free_blocks() - blocks }

  // The file keeps its blocks, and gets as many more as were asked for. No file had any of them.
  claim if succeeds {
    @changes_only(old self, file) and @has_new_blocks(old self, file, blocks)
  }

  @check_request(:download(file, blocks))

  var left = blocks
  while left > 0 {
    invariant @has_lengthened(old self, file),
      left <= blocks,
      @free_blocks() == (old self).free_blocks() - (blocks - left)
    decreases left

    spec before = self
    extent = @download_extent(file, left)
    proof new_blocks_add_up(old self, before, self, file, blocks - left, extent)
    left -= Stride(extent.size)
  }

  proof download_gains(old self, self, file, blocks)
}

// Adds all of `source` to the end of a file, without using any more space.
pub fn Volume.share(edit self, file: FileId, source: FileId) fails Problem {
  spec request = Request.share(file, source)
  claim @free_blocks() == (old self).free_blocks()
  claim succeeds == (old self).allows(request)
  claim fails :over_limit == (old self).is_over_limit(request)
  claim if succeeds { @has_gained(old self, request) }
  claim if succeeds {
    @changes_only(old self, file)
      and @blocks_of(file) == (old self).blocks_of(file) + (old self).blocks_of(source)
  }

  @check_file(source)
  @share_part(file, source, 0, @files.at(source).size)
}

// The same, for `blocks` of the source's blocks from `offset` on. A file can be its own source.
pub fn Volume.share_part(edit self, file: FileId, source: FileId, offset: Size, blocks: Size)
    fails Problem {
  spec wanted = (old self).blocks_of(source)
  spec request = Request.share_part(file, source, offset, blocks)
  claim @free_blocks() == (old self).free_blocks()
  claim succeeds == (old self).allows(request)
  claim fails :over_limit == (old self).is_over_limit(request)
  claim if succeeds { @has_gained(old self, request) }
  claim if succeeds {
    @changes_only(old self, file)
      and offset + blocks <= wanted.size
      and @blocks_of(file) == (old self).blocks_of(file) + wanted[offset..offset + blocks]
  }

  @check_request(:share_part(file, source, offset, blocks))

  end = offset + blocks
  var walk = @files.at(source).walk(offset, end)
  while walk.at < end {
    invariant @has_lengthened(old self, file), @free_blocks() == (old self).free_blocks()
    invariant walk.is_in(@files.at(source)), offset <= walk.at, walk.end == end
    invariant @files.at(file).size == (old @files).at(file).size + walk.at - offset
    invariant @blocks_of(file) == (old self).blocks_of(file) + wanted[offset..walk.at]
    decreases end - walk.at

    spec at = walk.at
    clip = walk.next(@files.at(source))

    // Even if the source is this file, these blocks are still those that it had.
    prove @blocks_of(source)[at..walk.at] == wanted[at..walk.at]
    _ = @share_clip(file, clip)
  }

  proof file_gains(old self, self, file, wanted[offset..end])
}

// Makes a profile a file's owner. The file keeps its id and its blocks, and no space is used. It
// has to fit under the limits of the new owner and of their groups.
pub fn Volume.give_file(edit self, file: FileId, profile: ProfileId) fails Problem {
  spec request = Request.give_file(file, profile)
  claim succeeds == (old self).allows(request)
  claim fails :over_limit == (old self).is_over_limit(request)
  claim fails :unknown_file == not (old @files).has(file)
  claim fails :unknown_profile == ((old @files).has(file) and not (old @profiles).has(profile))
  claim if succeeds { @has_given(old self, file, profile) }
  claim if (old self).owner_of(file) == profile { succeeds and identical(self, old self) }

  // No file's blocks change, and nor does the free space.
  claim every each: FileId { @blocks_of(each) == (old self).blocks_of(each) }
  claim @free_blocks() == (old self).free_blocks()

  claim if succeeds {
    every party: Party {
      @total(party) == (old self).total_after_gift(file, profile, party)
    }
  }

  @check_request(:give_file(file, profile))
  if @files.at(file).owner != profile { @change_owner(file, profile) }
  proof gift_moves_totals(old self, self, file, profile)
}

// Deletes a file, and returns how many blocks that freed.
pub fn Volume.remove_file(edit self, file: FileId) -> Size fails Problem {
  claim succeeds == (old @files).has(file)
  claim if succeeds {
    @deletes_only(old self, [file]) and result == (old self).freed_by([file])
  }

  claim if succeeds { @free_blocks() == (old self).free_blocks() + result }

  @check_file(file)
  @delete_files([file])
}

// A file's length, in which a block that it has twice counts twice.
pub fn Volume.file_size(self, file: FileId) -> Size fails Problem {
  claim succeeds == @files.has(file)
  claim if succeeds { result == @blocks_of(file).size }

  @check_file(file)
  @files.at(file).size
}

// Says where a file's blocks are on the volume, in the file's order.
pub fn Volume.layout(self, file: FileId) -> List<BlockRange> fails Problem {
  claim succeeds == @files.has(file)
  claim if succeeds {
    result.flat_map(range => range_list(range.start, range.start + range.size)) == @blocks_of(file)
  }

  @check_file(file)
  found = @files.at(file)
  ranges =
    found.pieces.map(piece => BlockRange { start: piece.extent.start, size: piece.extent.size })
  proof ranges_have_blocks(ranges, found.pieces)  // The search is slow without this.
  ranges
}

// Says who besides its owner refers to a file's blocks, starting with whoever shares the most.
pub fn Volume.sharers_of(self, file: FileId) -> List<Sharer> fails Problem {
  claim succeeds == @files.has(file)
  claim if succeeds {
    every sharer in result {
      @owner_of(file) != sharer.profile
        and 0 < sharer.blocks == @blocks_shared(file, sharer.profile)
    }
  }

  claim if succeeds {
    every profile: ProfileId {
      if @owner_of(file) != profile and @blocks_shared(file, profile) > 0 {
        any sharer in result { sharer.profile == profile }
      }
    }
  }

  @check_file(file)
  owner = @files.at(file).owner
  shared = @blocks_by_holder(file)
  proof holders_are_sharers(self, file)
  var sharers = List<Sharer>()
  for slot, blocks in shared {
    invariant every profile: ProfileId {
      if profile != owner and @blocks_shared(file, profile) > 0 and not _rest.has(profile.slot) {
        any sharer in sharers { sharer.profile == profile }
      }
    }

    if slot != owner.slot {
      sharers.push(Sharer { profile: @profiles.id_at(slot) else never, blocks })
    }
  }

  sharers.sorted_by(sharer => -sharer.blocks)
}
