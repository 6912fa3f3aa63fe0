// The family that most of the tests start from, and helpers that several files use.
import space { Excess, FileId, GroupId, Party, ProfileId, Volume }

pub data Family {
  ann: ProfileId,
  bo: ProfileId,
  cy: ProfileId,
  english: FileId,  // Bo's.
  french: FileId,   // Cy's.
  children: GroupId,
}

// Bo and Cy are the children. They have the same 3000 blocks of picture, and then 200 blocks each
// of their own audio. Ann has no files, so 4600 of the 8000 blocks are free.
pub fn new_family() -> (Volume, Family) {
  var volume = Volume.new(8000)
  [ann, bo, cy] = [volume.add_profile(), volume.add_profile(), volume.add_profile()]
  [english, french] = [add_download(edit volume, bo, 3200), volume.add_file(cy)]
  volume.share_part(french, english, 0, 3000)
  volume.download(french, 200)
  children = volume.add_group([bo, cy])
  (volume, Family { ann, bo, cy, english, french, children })
}

pub fn add_download(edit volume: Volume, owner: ProfileId, blocks: Size) -> FileId {
  file = volume.add_file(owner)
  volume.download(file, blocks)
  file
}

// Returns the referenced total and the exclusive one.
pub fn totals(volume: Volume, party: Party) -> (Int, Int) {
  usage = match party {
    :profile(profile) => volume.profile_usage(profile)
    :group(group) => volume.group_usage(group)
  }

  (usage.referenced, usage.exclusive)
}

pub fn over(party: Party, blocks: Size) -> Excess { Excess { party, blocks } }
