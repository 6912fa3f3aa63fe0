// Tracks the shared and exclusive space of profiles on a simulated volume.
//
// All sizes are in blocks, and a call that fails changes nothing. This file has the volume and the
// rules that every call keeps. The rest of the module is in these parts:
// - calls/ has the other public calls, with a file for each subject.
// - refusals.stet has every check that can refuse a call.
// - machinery/ has the private code that the calls are made of, which builds on inner/.
// - meaning.stet defines the words of the calls' claims, and proofs/ has the lemmas.
// proved.stet is a module of its own, with the rules about several calls.
//
// `stet doc space.stet` lists everything that an app can use.

pub module

must only panic explicitly
must terminate

part calls/profiles, calls/groups, calls/files, calls/cleanups, calls/limits
part refusals, machinery/counting, machinery/folders, machinery/parties, machinery/pieces
part meaning, proofs/space, proofs/counting, proofs/gifts, proofs/limits, proofs/totals

import ./inner/block_set { BlockSet }
import ./inner/holds { Hold, Holder, references }
import ./inner/ledger { Ledger, PartySlot }
import ./inner/numbers { Stride }
import ./inner/runs { Clip, Extent, Runs, Sweep, Visit, any_covers, depth_at }
import ./inner/slots { Id, Slots }

pub type Usage = ledger.Usage

// An id belongs to the volume that gave it out. Once what it names is removed, it's refused. Ids of
// one kind can be compared and used as keys, and are equal only if they name the same thing. An
// id's `slot` is reused, so it names nothing by itself.
pub type ProfileId = Id<Profile>
pub type GroupId = Id<Group>
pub type FileId = Id<File>

pub type Profile { folder: List<FileId> = [], limit: Size? = none }
pub type Group { limit: Size? = none }

// Whoever has totals, and may have a limit.
pub type Party = profile(ProfileId) | group(GroupId)

pub type Volume {
  pub readonly capacity: Size,
  runs: Runs,
  ledger: Ledger = Ledger.new(),
  profiles: Slots<Profile> = Slots.new(),
  groups: Slots<Group> = Slots.new(),
  files: Slots<File> = Slots.new(),
  has_had_limits: Bool = false,                     // Until it has, no call needs to look for any.
  places: ProofOnly<List<Place>> = proof_only([]),  // Which piece has each extent, by its ticket.
}
  // The runs count exactly the files' pieces, and the ledger's totals are those of the runs.
  claim @runs.is_counted_by(@ledger), @runs.capacity == @capacity
  claim are_placed(@files, @runs.held, @places)
  claim are_filed(@files, @profiles)
  claim are_numbered(@ledger, @profiles, @groups)
  claim @has_had_limits or are_unlimited(@profiles, @groups)
  // A call that's refused changes nothing.
  claim every pub method {
    if fails { identical(self, old self) }
  }
  // No call raises a referenced total and leaves it above its limit.
  claim every pub method { @keeps_to_limits(old self) }
  // An id stays used. Each new id was unused until then, so it equals no earlier one.
  claim every pub method {
    @profiles.keeps_ids_used(old @profiles)
      and @groups.keeps_ids_used(old @groups)
      and @files.keeps_ids_used(old @files)
  }
  // Only the calls that are listed add, remove or change each kind of thing.
  claim every pub method { @capacity == old @capacity }
  claim every pub method except [add_profile, remove_profile] {
    every profile: ProfileId { @profiles.has(profile) == (old @profiles).has(profile) }
  }
  claim every pub method except [add_group, disband] {
    every group: GroupId { @groups.has(group) == (old @groups).has(group) }
  }
  claim every pub method except [add_group, disband, join, leave, remove_profile] {
    every group: GroupId { @keeps_members(old self, group) }
  }
  claim every pub method except [
    add_file,
    download,
    share,
    share_part,
    give_file,
    remove_file,
    remove_profile,
    clean_up,
  ] { identical(@files, old @files) }
  // What doesn't exist has no limit, so a new profile or group starts with none.
  claim every pub method except [set_limit, clear_limit, remove_profile, disband] {
    every party: Party { @limit(party) == (old self).limit(party) }
  }

// Memory depends on the number of runs, and not on the capacity.
pub fn Volume.new(capacity: Size) -> Volume {
  claim result.capacity == capacity, result.free_blocks() == capacity
  claim every target: Target { not result.has_target(target) }

  Volume { capacity, runs: Runs.new(capacity) }
}

pub fn Volume.free_blocks(self) -> Size {
  // Every block is either free or in some file.
  claim result == @all_blocks().count(block => not @is_in_use(block))

  proof free_blocks_are_counted(self)
  @runs.free_blocks
}
