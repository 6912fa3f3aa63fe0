// Making a plan, asking what it would leave, and carrying it out. Plans that have to wait are in
// stale_plans.tests.
import space { Party, Sharer, Usage }
import ./family { Family, new_family, totals }

// Making a plan and carrying it out

test "a cleanup frees more than its parts would, and counts a repeated target once" {
  var (volume, family) = new_family()
  Family { bo, cy, english, french, children, .. } = family
  volume.download(french, 100)  // Now the two files would free different amounts.
  expect volume.plan_cleanup([]).frees == 0
  expect volume.plan_cleanup([:file(english), :file(english)]).frees == 200
  expect volume.plan_cleanup([:file(french), :profile(cy)]).frees == 300
  expect volume.plan_cleanup([:file(french), :profile(bo)]).frees == 3500

  plan = volume.plan_cleanup([:group(children), :profile(bo), :file(english)])
  expect plan.frees == 3500 and volume.free_blocks() == 4500
  expect volume.clean_up(plan) == 3500 and volume.free_blocks() == 8000
  expect volume.group_usage(children) == Usage {} and volume.members_of(children).size == 2
  expect volume.clean_up(plan) fails :stale_plan
}

test "a target that has gone is refused" {
  var (volume, family) = new_family()
  Family { bo, english, french, .. } = family
  group = volume.add_group([])
  volume.disband(group)
  _ = volume.remove_profile(bo)
  expect volume.plan_cleanup([:group(group)]) fails :unknown_group
  expect volume.plan_cleanup([:profile(bo)]) fails :unknown_profile
  expect volume.plan_cleanup([:file(french), :file(english)]) fails :unknown_file
}

test "a plan of no files returns 0 each time, even once its target has been given a file" {
  var (volume, family) = new_family()
  Family { ann, english, .. } = family
  plan = volume.plan_cleanup([:profile(ann)])
  expect plan.frees == 0
  volume.give_file(english, ann)
  expect volume.referenced_after(plan, :profile(ann)) == 3200
  for _ in 0..2 { expect volume.clean_up(plan) == 0 }
  expect volume.files_of(ann) == [english] and volume.free_blocks() == 4600
}

test "plans are equal only with the same targets in the same order, whatever else has changed" {
  var (volume, family) = new_family()
  Family { bo, cy, english, french, .. } = family
  bo_first = volume.plan_cleanup([:profile(bo), :profile(cy)])
  cy_first = volume.plan_cleanup([:profile(cy), :profile(bo)])
  expect bo_first.frees == 3400 and cy_first.frees == 3400 and bo_first != cy_first
  for_bo = volume.plan_cleanup([:profile(bo)])
  for_english = volume.plan_cleanup([:file(english)])
  expect for_bo.frees == 200 and for_english.frees == 200 and for_bo != for_english

  volume.set_limit(:profile(bo), 0)
  volume.download(french, 10)
  expect volume.plan_cleanup([:profile(bo)]) == for_bo
}

// What a plan would leave

test "a plan may take far more off a total than it frees, and a new limit doesn't spoil it" {
  var (volume, family) = new_family()
  Family { bo, cy, english, children, .. } = family
  volume.share_part(volume.add_file(bo), english, 0, 500)
  plan = volume.plan_cleanup([:file(english)])
  expect plan.frees == 200
  parties = [Party.profile(bo), :profile(cy), :group(children)]
  expect parties.map(party => volume.referenced_after(plan, party)) == [500, 3200, 3200]

  volume.set_limit(:profile(bo), 0)
  expect volume.clean_up(plan) == 200
  expect volume.profile_usage(bo).referenced == 500
  expect volume.profile_usage(cy).referenced == 3200
  expect volume.group_usage(children).referenced == 3200
  expect volume.referenced_after(plan, :profile(bo)) fails :stale_plan
}

test "a plan for files that overlap counts each block once, for the volume and for each total" {
  var (volume, family) = new_family()
  Family { ann, bo, cy, english, children, .. } = family
  clips = volume.add_file(ann)
  volume.share_part(clips, english, 2950, 100)
  volume.share_part(clips, english, 3000, 100)
  volume.download(clips, 40)
  expect volume.file_size(clips) == 240
  expect volume.sharers_of(clips)
    == [Sharer { profile: bo, blocks: 150 }, Sharer { profile: cy, blocks: 50 }]
  expect totals(volume, :profile(ann)) == (190, 40)
  expect totals(volume, :group(children)) == (3400, 3250)

  plan = volume.plan_cleanup([:file(clips), :file(english)])
  expect plan.frees == 240
  expect volume.referenced_after(plan, :profile(ann)) == 0
  expect volume.referenced_after(plan, :group(children)) == 3200
  volume.join(children, ann)
  expect totals(volume, :group(children)) == (3440, 3440)
  expect volume.clean_up(plan) == 240 and volume.free_blocks() == 4800
}

test "what a plan would leave follows changes that don't make it stale" {
  var (volume, family) = new_family()
  Family { bo, english, french, .. } = family
  plan = volume.plan_cleanup([:file(english)])
  expect volume.referenced_after(plan, :profile(bo)) == 0
  volume.share_part(volume.add_file(bo), french, 2990, 30)
  expect volume.referenced_after(plan, :profile(bo)) == 30
  expect volume.referenced_after(plan, :group(volume.add_group([bo]))) == 30
}

test "an id that names nothing is refused before a stale plan is" {
  var (volume, family) = new_family()
  Family { bo, cy, children, .. } = family
  plan = volume.plan_cleanup([:group(children)])
  _ = volume.remove_profile(bo)
  volume.disband(children)
  expect volume.referenced_after(plan, :profile(bo)) fails :unknown_profile
  expect volume.referenced_after(plan, :group(children)) fails :unknown_group
  expect volume.referenced_after(plan, :profile(cy)) fails :stale_plan
}
