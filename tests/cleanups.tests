import space { Usage }
import ./family { Family, new_family }

test "a cleanup frees more than its parts would, and counts a repeated target once" {
  var (volume, family) = new_family()
  Family { bo, cy, english, french, children, .. } = family
  volume.download(french, 100)  // Now the two files would free different amounts.
  expect volume.plan_cleanup([]).frees == 0
  expect volume.plan_cleanup([:file(english), :file(english)]).frees == 200
  expect volume.plan_cleanup([:file(french), :profile(cy)]).frees == 300
  expect volume.plan_cleanup([:file(french), :profile(bo)]).frees == 3500

  plan = volume.plan_cleanup([:group(children), :profile(bo), :file(english)])
  expect plan.frees == 3500 and volume.free_blocks() == 4500
  expect volume.clean_up(plan) == 3500 and volume.free_blocks() == 8000
  expect volume.group_usage(children) == Usage {} and volume.members_of(children).size == 2
  expect volume.clean_up(plan) fails :stale_plan
}

test "a plan is refused if it would now free less" {
  var (volume, family) = new_family()
  Family { bo, english, french, .. } = family
  plan = volume.plan_cleanup([:profile(bo)])
  volume.share_part(french, english, 3199, 1)
  expect volume.clean_up(plan) fails :stale_plan
  expect volume.file_size(english) == 3200
}

test "a plan is refused if it would now take the last copy of a film" {
  var (volume, family) = new_family()
  Family { bo, french, .. } = family
  plan = volume.plan_cleanup([:profile(bo)])
  _ = volume.remove_file(french)
  expect volume.clean_up(plan) fails :stale_plan
}

test "a later download neither spoils a plan nor is deleted by it" {
  var (volume, family) = new_family()
  Family { bo, .. } = family
  plan = volume.plan_cleanup([:profile(bo)])
  cartoon = volume.add_file(bo)
  volume.download(cartoon, 50)
  expect volume.clean_up(plan) == 200 and volume.files_of(bo) == [cartoon]
}

test "a target that has gone is refused" {
  var (volume, family) = new_family()
  Family { bo, english, french, .. } = family
  group = volume.add_group([])
  volume.disband(group)
  _ = volume.remove_profile(bo)
  expect volume.plan_cleanup([:group(group)]) fails :unknown_group
  expect volume.plan_cleanup([:profile(bo)]) fails :unknown_profile
  expect volume.plan_cleanup([:file(french), :file(english)]) fails :unknown_file
}

test "a plan is refused if it would free as much as it promised, but of other blocks" {
  var (volume, family) = new_family()
  Family { bo, cy, english, french, .. } = family
  plan = volume.plan_cleanup([:profile(bo)])
  _ = volume.remove_file(french)
  kept = volume.add_file(cy)
  volume.share_part(kept, english, 200, 3000)

  // Bo's audio was to go. What would go now is the last copy of the picture's first 200 blocks.
  expect volume.clean_up(plan) fails :stale_plan
  expect volume.free_blocks() == 4800
  expect volume.profile_usage(cy) == Usage { referenced: 3000, exclusive: 0 }
}

test "a group's plan doesn't delete the files of a member who has since left" {
  var (volume, family) = new_family()
  Family { bo, cy, french, children, .. } = family
  plan = volume.plan_cleanup([:group(children)])
  volume.leave(children, cy)
  expect volume.clean_up(plan) fails :stale_plan
  expect volume.files_of(cy) == [french]
}
