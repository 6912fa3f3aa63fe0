// A volume with a few small things to update, among many that the updates have no reason to touch.
// test/work.sh counts each call's work on it.
import space { FileId, GroupId, Plan, ProfileId, Volume }

const spare_room = 10

pub data Crowded {
  volume: Volume,
  ann: ProfileId,  // Ann and Bo own the crowd.
  bo: ProfileId,
  cy: ProfileId,     // Cy has just `cartoon` and `clip`.
  family: GroupId,   // Everyone.
  parents: GroupId,  // Ann and Bo.
  film: FileId,      // One of Ann's many.
  epic: FileId,      // Ann's too. It's one extent, which Bo's clips cut into many runs.
  scenes: FileId,    // Those clips, as one file of many extents.
  cartoon: FileId,
  clip: FileId,
  middle: Size,      // A block in the middle of `scenes`, and well inside `epic`.
  early_plan: Plan,  // For Ann and the family, made when they had one file between them.
}

// `idle` is how many more profiles and groups it has, which have nothing to do with the rest.
// With `has_limits`, every profile and group has a limit that leaves it `spare_room`.
pub fn crowded(count: Int, idle: Int = 0, has_limits: Bool = false) -> Crowded {
  var volume = Volume.new(100 * count)
  [ann, bo, cy] = [volume.add_profile(), volume.add_profile(), volume.add_profile()]
  [family, parents] = [volume.add_group([ann, bo, cy]), volume.add_group([ann, bo])]
  volume.download(volume.add_file(bo), 6)
  early_plan = volume.plan_cleanup([:profile(ann), :group(family)])
  for _ in 0..idle {
    profile = volume.add_profile()
    group = volume.add_group([profile])
    if has_limits {
      volume.set_limit(:profile(profile), spare_room)
      volume.set_limit(:group(group), spare_room)
    }
  }

  [epic, scenes] = [volume.add_file(ann), volume.add_file(bo)]
  volume.download(epic, 10 * count)
  for scene in 0..count { volume.share_part(scenes, epic, 10 * scene, 4) }

  // Every other film is deleted, so that the free space is in many runs too.
  films = List.filled_by(2 * count, _ => volume.add_file(ann))
  for film in films { volume.download(film, 10) }
  for n in 0..count {
    volume.share_part(volume.add_file(bo), films[2 * n], 2, 5)
    _ = volume.remove_file(films[2 * n + 1])
  }

  [cartoon, clip] = [volume.add_file(cy), volume.add_file(cy)]
  volume.download(cartoon, 8)
  volume.share_part(clip, epic, 5 * count + 1, 12)

  // A list takes time for all of its items when it grows, so give each one some room first.
  spare = volume.add_profile()
  for _ in 0..2 * count { volume.download(volume.add_file(spare), 3) }
  _ = volume.remove_profile(spare)
  if has_limits {
    for profile in [ann, bo, cy] {
      volume.set_limit(:profile(profile), volume.profile_usage(profile).referenced + spare_room)
    }

    for group in [family, parents] {
      volume.set_limit(:group(group), volume.group_usage(group).referenced + spare_room)
    }
  }

  Crowded {
    volume,
    ann,
    bo,
    cy,
    family,
    parents,
    film: films[count / 2 * 2],
    epic,
    scenes,
    cartoon,
    clip,
    middle: 2 * count + 1,
    early_plan,
  }
}

// Bo and Cy have the same film in two languages, among `idle` profiles that have no files.
pub data TwoChildren { volume: Volume, english: FileId, french: FileId }

pub fn two_children(idle: Int) -> TwoChildren {
  var volume = Volume.new(8000)
  [bo, cy] = [volume.add_profile(), volume.add_profile()]
  [english, french] = [volume.add_file(bo), volume.add_file(cy)]
  volume.download(english, 3200)
  volume.share_part(french, english, 0, 3000)
  volume.download(french, 200)
  _ = volume.add_group([bo, cy])
  for _ in 0..idle { _ = volume.add_profile() }
  TwoChildren { volume, english, french }
}
