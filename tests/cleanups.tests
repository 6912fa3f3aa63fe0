import space { FileId, ProfileId, Usage, Volume }

// Bo and Cy have the same 100 blocks of picture, and 10 and 20 blocks of their own audio.
data Family { volume: Volume, bo: ProfileId, cy: ProfileId, english: FileId, french: FileId }

fn new_family() -> Family {
  var volume = Volume.new(1000)
  [bo, cy] = [volume.add_profile(), volume.add_profile()]
  [english, french] = [volume.add_file(bo), volume.add_file(cy)]
  volume.download(english, 110)
  volume.share_part(french, english, 0, 100)
  volume.download(french, 20)
  Family { volume, bo, cy, english, french }
}

test "a cleanup frees more than its parts would, and counts a repeated target once" {
  var family = new_family()
  edit volume = family.volume
  children = volume.add_group([family.bo, family.cy])
  expect volume.plan_cleanup([]).frees == 0
  expect volume.plan_cleanup([:file(family.english), :file(family.english)]).frees == 10
  expect volume.plan_cleanup([:file(family.french), :profile(family.cy)]).frees == 20
  expect volume.plan_cleanup([:file(family.french), :profile(family.bo)]).frees == 130

  plan = volume.plan_cleanup([:group(children), :profile(family.bo), :file(family.english)])
  expect plan.frees == 130 and volume.free_blocks() == 870
  expect volume.clean_up(plan) == 130 and volume.free_blocks() == 1000
  expect volume.group_usage(children) == Usage {} and volume.members_of(children).size == 2
  expect volume.clean_up(plan) fails :stale_plan
}

test "a plan is refused if it would now free less" {
  var family = new_family()
  edit volume = family.volume
  plan = volume.plan_cleanup([:profile(family.bo)])
  volume.share_part(family.french, family.english, 109, 1)
  expect volume.clean_up(plan) fails :stale_plan
  expect volume.file_size(family.english) == 110
}

test "a plan is refused if it would now take the last copy of a film" {
  var family = new_family()
  edit volume = family.volume
  plan = volume.plan_cleanup([:profile(family.bo)])
  _ = volume.remove_file(family.french)
  expect volume.clean_up(plan) fails :stale_plan
}

test "a later download neither spoils a plan nor is deleted by it" {
  var family = new_family()
  edit volume = family.volume
  plan = volume.plan_cleanup([:profile(family.bo)])
  cartoon = volume.add_file(family.bo)
  volume.download(cartoon, 50)
  expect volume.clean_up(plan) == 10 and volume.files_of(family.bo) == [cartoon]
}

test "a target that has gone is refused" {
  var family = new_family()
  edit volume = family.volume
  group = volume.add_group([])
  volume.disband(group)
  _ = volume.remove_profile(family.bo)
  expect volume.plan_cleanup([:group(group)]) fails :unknown_group
  expect volume.plan_cleanup([:profile(family.bo)]) fails :unknown_profile
  expect volume.plan_cleanup([:file(family.french), :file(family.english)]) fails :unknown_file
}

test "a plan is refused if it would free as much as it promised, but of other blocks" {
  var family = new_family()
  edit volume = family.volume
  plan = volume.plan_cleanup([:profile(family.bo)])
  _ = volume.remove_file(family.french)
  kept = volume.add_file(family.cy)
  volume.share_part(kept, family.english, 10, 100)

  // Bo's audio was to go. What would go now is the last copy of the picture's first 10 blocks.
  expect volume.clean_up(plan) fails :stale_plan
  expect volume.free_blocks() == 890
  expect volume.profile_usage(family.cy) == Usage { referenced: 100, exclusive: 0 }
}

test "a group's plan doesn't delete the files of a member who has since left" {
  var family = new_family()
  edit volume = family.volume
  children = volume.add_group([family.bo, family.cy])
  plan = volume.plan_cleanup([:group(children)])
  volume.leave(children, family.cy)
  expect volume.clean_up(plan) fails :stale_plan
  expect volume.files_of(family.cy) == [family.french]
}
