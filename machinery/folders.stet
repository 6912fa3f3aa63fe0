// Takes files out of their folders, to delete them or to give them to another profile.
part of space

fn Volume.change_owner(edit self, id: FileId, owner: ProfileId) {
  proved require @files.has(id), @profiles.has(owner)
  claim @differs_only_in_files(old self), @has_given(old self, id, owner)

  unlist(edit @profiles.at(@files.at(id).owner).folder, @files.at(id).position, edit @files)
  edit file = @files.at(id)
  edit folder = @profiles.at(owner).folder
  file.position = folder.size
  folder.push(id)
  file.hand_over(owner, edit @runs, edit @ledger)
  @places = proof_only(@places + places_in(id, file.pieces.size))
}

fn Volume.delete_files(edit self, files: [FileId]) -> Size {
  proved require files.all_distinct(file => file), every file in files { @files.has(file) }
  claim result == (old self).freed_by(files), @deletes_only(old self, files)
  claim @has_deleted(old self, files), @free_blocks() == (old self).free_blocks() + result
  claim @keeps_to_limits(old self)

  free_before = @free_blocks()
  for done, file in files {
    invariant @has_deleted(old self, files[..done]), @free_blocks() >= free_before

    @delete_file(file)
  }

  proof deleting_frees(old self, self, files)
  proof no_total_rises(old self, self)
  @free_blocks() - free_before
}

fn Volume.delete_file(edit self, id: FileId) {
  proved require @files.has(id)
  claim @has_deleted(old self, [id]), @free_blocks() >= (old self).free_blocks()

  file = @files.remove(id)
  unlist(edit @profiles.at(file.owner).folder, file.position, edit @files)
  prove have_same_contents(@files, old @files, [id])
  for done, piece in file.pieces {
    invariant @runs.is_counted_by(@ledger),
      @runs.capacity == @capacity,
      @ledger.has_groups_of(old @ledger)
    invariant @runs.free_blocks >= old @runs.free_blocks, @runs.held.size == old @runs.held.size
    invariant every at, hold in @runs.held {
      if @places[at].file == id and @places[at].piece < done {
        not hold.is_live()
      } else {
        hold == (old @runs.held)[at]
      }
    }

    @runs.release(file.owner.slot, piece.extent, edit @ledger)
  }
}

// Takes a file out of a folder. The folder's last file fills the gap.
fn unlist(edit folder: List<FileId>, position: Size, edit files: Slots<File>) {
  proved require position < folder.size,
    position == folder.size - 1 or files.has(folder[folder.size - 1])

  folder.swap_remove(position)
  if folder.get(position) is some(moved) { files.at(moved).position = position }
}
