// Keeps a file's blocks as a list of pieces, and keeps the runs in step with it.
part of space

pub type File {
  owner: ProfileId,
  position: Size,  // Where it is in its owner's folder.
  size: Size = 0,
  pieces: List<Piece> = [],
}
  claim are_end_to_end(@pieces), @size == size_of(@pieces)

// An extent, and where it begins in its file.
type Piece { offset: Size, extent: Extent }

fn Piece.end(self) -> Int { @offset + @extent.size }

// A walk over a file's blocks at `at..end`, a piece at a time. It's handed the file at each step
// and doesn't borrow it, since a file that shares its own blocks grows during the walk.
type Walk { at: Size, end: Size, piece: Size }

spec fn Walk.is_in(self, file: File) -> Bool {
  @at <= @end <= file.size
    and (@at == @end
      or (file.pieces.get(@piece) is some(piece) and piece.offset <= @at < piece.end()))
}

fn File.walk(self, offset: Size, end: Size) -> Walk {
  proved require offset <= end <= @size
  claim result.is_in(self), result.at == offset, result.end == end

  Walk { at: offset, end, piece: @pieces.partition_point(piece => piece.end() <= offset) }
}

// This is inline so that an app with `must terminate` can see that `at` moves.
inline fn Walk.next(edit self, file: File) -> Clip {
  proved require @is_in(file), @at < @end
  proved require every piece in file.pieces { piece.extent.end() <= 1 << 56 }
  claim @is_in(file), @end == old @end, file.has_clip(result)
  claim @at == old @at + result.end - result.start
  claim file.blocks()[old @at..@at] == range_list(result.start, result.end)

  piece = file.pieces[@piece]
  size = Stride(min(@end, piece.end()) - @at)
  start = piece.extent.start + @at - piece.offset
  proof piece_has_blocks(file.pieces, @piece, @at, size)
  @at += size
  @piece += 1
  Clip { extent: piece.extent, start, end: start + size }
}

// Where the blocks are that a file has in `offset..end`.
fn File.clips(self, offset: Size, end: Size) -> List<Clip> {
  proved require offset <= end <= @size
  proved require every piece in @pieces { piece.extent.end() <= 1 << 56 }
  claim every clip in result { @has_clip(clip) }
  claim every block: Int {
    any_covers(result, block) == @blocks()[offset..end].has(block)
  }

  var clips = List<Clip>(), walk = @walk(offset, end)
  while walk.at < end {
    decreases end - walk.at

    spec at = walk.at
    clip = walk.next(self)
    proof slice_gains_range(@blocks(), offset, at, walk.at - at, clip.start)
    clips.push(clip)
  }

  clips
}

// Adds up to `wanted` new blocks that lie together, and at least one.
fn Volume.download_extent(edit self, file: FileId, wanted: Size) -> Extent {
  proved require @files.has(file) and @files.at(file).size + wanted <= 1 << 56,
    0 < wanted <= @free_blocks()
  claim @has_appended(old self, file, result), result.size <= wanted
  claim @free_blocks() == (old self).free_blocks() - result.size
  claim every block in result.start..result.end() {
    block < @capacity and not (old self).is_in_use(block)
  }

  proof files_are_held(self)
  extent = @runs.allocate(@files.at(file).owner.slot, wanted, edit @ledger)
  place(edit @files, file, extent, edit @runs, edit @places, proof_only(@ledger))
  extent
}

fn Volume.share_clip(edit self, file: FileId, clip: Clip) -> Extent {
  proved require @files.has(file) and @files.at(file).size + clip.end - clip.start <= 1 << 56
  proved require @runs.has_clip(clip)
  claim @has_appended(old self, file, result), result.start == clip.start, result.end() == clip.end
  claim @free_blocks() == (old self).free_blocks()

  [skip, size] = [clip.start - clip.extent.start, clip.end - clip.start]
  extent = @runs.share(@files.at(file).owner.slot, clip.extent, skip, size, edit @ledger)
  place(edit @files, file, extent, edit @runs, edit @places, proof_only(@ledger))
  extent
}

// Puts an extent that its owner has just been given at the end of a file.
fn place(
  edit files: Slots<File>,
  id: FileId,
  extent: Extent,
  edit volume_runs: Runs,
  edit places: ProofOnly<List<Place>>,
  totals: ProofOnly<Ledger>,
) {
  proved require volume_runs.is_counted_by(totals),
    volume_runs.held.size == places.size + 1,
    extent.ticket.at == places.size
  proved require are_placed(files, volume_runs.held[..places.size], places)
  proved require files.get(id) is some(file)
    and volume_runs.has(file.owner.slot, extent)
    and file.size + extent.size <= 1 << 56
  claim volume_runs.is_counted_by(totals), are_placed(files, volume_runs.held, places)
  claim volume_runs.capacity == old volume_runs.capacity,
    volume_runs.free_blocks == old volume_runs.free_blocks
  claim files.differs_only_at(old files, id), files.keeps_ids_used(old files)
  claim files.get(id) is some(file) and file.is_longer_by((old files).at(id), extent)

  places = proof_only(places + [Place { file: id, piece: files.at(id).pieces.size }])
  files.at(id).append(extent, edit volume_runs)
  proof ledger.agrees_with_alike(
    totals,
    old volume_runs.held,
    volume_runs.held,
    volume_runs.capacity,
  )
}

fn File.append(edit self, extent: Extent, edit volume_runs: Runs) {
  proved require volume_runs.is_valid(),
    volume_runs.has(@owner.slot, extent),
    @size + extent.size <= 1 << 56
  proved require every piece in @pieces { volume_runs.has(@owner.slot, piece.extent) }
  claim volume_runs.is_valid(),
    volume_runs.capacity == old volume_runs.capacity,
    volume_runs.free_blocks == old volume_runs.free_blocks
  claim every block: Int {
    holds.are_alike(old volume_runs.held, volume_runs.held, block)
  }

  claim @is_longer_by(old self, extent)
  claim if (old @pieces).last() is some(last) and last.extent.end() == extent.start {
    @has_joined(old self, extent)
      and volume_runs.has(@owner.slot, @pieces[@pieces.size - 1].extent)
      and volume_runs.held
        == holds.joined(old volume_runs.held, last.extent.ticket.at, extent.ticket.at)
  } else {
    @pieces == old @pieces + [Piece { offset: old @size, extent }]
      and volume_runs.held == old volume_runs.held
  }

  if edit @pieces.last() is some(last) and last.extent.start + last.extent.size == extent.start {
    proof holds.join_holds(volume_runs.held, last.extent.ticket.at, extent.ticket.at)
    last.extent = volume_runs.join(last.extent, extent)
  } else {
    @pieces.push(Piece { offset: @size, extent })
  }

  @size += extent.size
  proof blocks_grow(old @pieces, @pieces, extent)
}

// Moves each of a file's references from its owner to another profile.
fn File.hand_over(edit self, owner: ProfileId, edit volume_runs: Runs, edit totals: Ledger) {
  proved require volume_runs.is_counted_by(totals), totals.has_profile(owner.slot)
  proved require every piece in @pieces { volume_runs.has(@owner.slot, piece.extent) }
  proved require @pieces.all_distinct(piece => piece.extent.ticket.at)
  claim volume_runs.is_counted_by(totals),
    totals.has_groups_of(old totals),
    volume_runs.capacity == old volume_runs.capacity
  claim @owner == owner, @position == old @position, @blocks() == (old self).blocks()
  claim are_held_anew(
    @pieces,
    old @pieces,
    @pieces.size,
    owner.slot,
    volume_runs.held,
    old volume_runs.held,
  )

  // The new reference comes first, so that no run is ever free.
  for at in 0..@pieces.size {
    invariant volume_runs.is_counted_by(totals),
      totals.has_groups_of(old totals),
      volume_runs.capacity == old volume_runs.capacity
    invariant are_held_anew(
      @pieces,
      old @pieces,
      at,
      owner.slot,
      volume_runs.held,
      old volume_runs.held,
    )

    was = @pieces[at].extent
    @pieces[at].extent = volume_runs.share(owner.slot, was, 0, was.size, edit totals)
    volume_runs.release(@owner.slot, was, edit totals)
  }

  @owner = owner
  proof same_ranges_have_same_blocks(@pieces, old @pieces)
}
