// An app shows a plan, and a parent confirms it later. By then it may not mean what it did. The
// tests are grouped by the README's four conditions, each with what breaks it and then what
// doesn't.
import space { Target, Usage, Volume }
import ./family { Family, add_download, new_family }

// 1. Each file still exists, and has the same owner.

test "a plan is refused while one of its files has another owner, even one that it covers" {
  var (volume, family) = new_family()
  Family { ann, bo, cy, english, children, .. } = family
  plan = volume.plan_cleanup([each(Target.file(english), :profile(bo), :group(children))])
  volume.give_file(english, each(ann, cy))
  expect volume.clean_up(plan) fails :stale_plan
  expect volume.referenced_after(plan, :profile(bo)) fails :stale_plan
  expect volume.file_size(english) == 3200

  volume.give_file(english, bo)
  expect volume.clean_up(plan) == plan.frees
}

test "after going back to a saved copy, a plan doesn't delete someone else's file" {
  var volume = Volume.new(8000)
  [bo, cy] = [volume.add_profile(), volume.add_profile()]
  saved = copy volume
  film = add_download(edit volume, bo, 500)
  plans = [volume.plan_cleanup([:file(film)]), volume.plan_cleanup([:profile(bo)])]

  volume = saved
  cartoon = add_download(edit volume, cy, 500)
  for plan in plans {
    expect volume.clean_up(plan) fails :stale_plan
    expect volume.files_of(cy) == [cartoon] and volume.free_blocks() == 7500
  }
}

test "a file's owner has to be the same, even if the plan's group has both" {
  var volume = Volume.new(8000)
  [bo, cy] = [volume.add_profile(), volume.add_profile()]
  children = volume.add_group([bo, cy])
  saved = copy volume
  _ = add_download(edit volume, bo, 500)
  plan = volume.plan_cleanup([:group(children)])

  volume = saved
  _ = add_download(edit volume, cy, 500)
  expect volume.clean_up(plan) fails :stale_plan
}

test "a file that's given away and back spoils a plan only if it grew meanwhile" {
  var (volume, family) = new_family()
  Family { bo, cy, english, french, .. } = family
  plan = volume.plan_cleanup([:profile(bo)])
  expect plan.frees == 200
  grows = each(true, false)
  volume.give_file(english, cy)
  if grows { volume.share_part(english, french, 3000, 10) }
  volume.give_file(english, bo)
  if grows {
    expect volume.clean_up(plan) fails :stale_plan
    expect volume.free_blocks() == 4600
  } else {
    expect volume.clean_up(plan) == 200
  }
}

// 2. Each file is still covered by a target.

test "a group's plan doesn't delete the files of a member who has since left" {
  var (volume, family) = new_family()
  Family { bo, cy, french, children, .. } = family
  plan = volume.plan_cleanup([:group(children)])
  volume.leave(children, cy)
  expect volume.clean_up(plan) fails :stale_plan
  expect volume.files_of(cy) == [french]
}

test "a group's plan is refused while a member is out of the group" {
  var (volume, family) = new_family()
  Family { bo, cy, english, french, children, .. } = family
  plan = volume.plan_cleanup([:group(children)])
  expect plan.frees == 3400
  volume.leave(children, cy)
  expect volume.clean_up(plan) fails :stale_plan
  expect volume.files_of(bo) == [english]
  expect volume.files_of(cy) == [french] and volume.free_blocks() == 4600

  volume.join(children, cy)
  expect volume.clean_up(plan) == 3400 and volume.free_blocks() == 8000
}

test "a disbanded group covers nothing, even once a new group has the same members" {
  var (volume, family) = new_family()
  Family { bo, cy, children, .. } = family
  plan = volume.plan_cleanup([:group(children)])
  volume.disband(children)
  expect volume.clean_up(plan) fails :stale_plan
  _ = volume.add_group([bo, cy])
  expect volume.clean_up(plan) fails :stale_plan
}

test "any one of a plan's targets is enough to cover a file" {
  var (volume, family) = new_family()
  Family { cy, french, children, .. } = family
  learners = volume.add_group([])
  other = each(Target.profile(cy), :file(french), :group(learners))
  plan = volume.plan_cleanup([:group(children), other])
  volume.leave(children, cy)
  volume.join(learners, cy)
  expect volume.clean_up(plan) == 3400
}

test "targets and members with no file in a plan may go" {
  var (volume, family) = new_family()
  Family { ann, children, .. } = family
  parents = volume.add_group([ann])
  volume.join(children, ann)
  empty = volume.plan_cleanup([:profile(ann), :group(parents)])
  plan = volume.plan_cleanup([:profile(ann), :group(parents), :group(children)])
  volume.disband(parents)
  _ = volume.remove_profile(ann)
  expect volume.clean_up(empty) == 0 and volume.free_blocks() == 4600
  expect volume.clean_up(plan) == 3400
}

test "a new member neither spoils a group's plan nor loses a file to it" {
  var (volume, family) = new_family()
  Family { ann, children, .. } = family
  plan = volume.plan_cleanup([:group(children)])
  expect plan.frees == 3400
  cartoon = add_download(edit volume, ann, 70)
  volume.join(children, ann)
  expect volume.clean_up(plan) == 3400
  expect volume.files_of(ann) == [cartoon] and volume.free_blocks() == 7930
}

test "a file that's given to a plan's target neither spoils the plan nor goes with it" {
  var (volume, family) = new_family()
  Family { bo, french, .. } = family
  plan = volume.plan_cleanup([:profile(bo)])
  volume.give_file(french, bo)
  expect volume.referenced_after(plan, :profile(bo)) == 3200
  expect volume.clean_up(plan) == 200 and volume.files_of(bo) == [french]
}

// 3. Each file is as long as it was.

test "a plan is refused once a film has been shared into one of its files" {
  var volume = Volume.new(8000)
  [bo, cy] = [volume.add_profile(), volume.add_profile()]
  [film, watching] = [add_download(edit volume, cy, 3000), volume.add_file(bo)]
  plan = volume.plan_cleanup([:profile(bo)])
  expect plan.frees == 0
  volume.share(watching, film)
  expect volume.clean_up(plan) fails :stale_plan
  expect volume.files_of(bo) == [watching] and volume.free_blocks() == 5000
  expect volume.profile_usage(bo) == Usage { referenced: 3000, exclusive: 0 }

  fresh = volume.plan_cleanup([:profile(bo)])
  expect fresh.frees == 0 and volume.clean_up(fresh) == 0
  expect volume.files_of(bo).is_empty()
  expect volume.files_of(cy) == [film] and volume.file_size(film) == 3000
}

test "a stale plan is explained in words that fit one that would still free what it promised" {
  var volume = Volume.new(8000)
  [bo, cy] = [volume.add_profile(), volume.add_profile()]
  [film, watching] = [add_download(edit volume, cy, 3000), volume.add_file(bo)]
  plan = volume.plan_cleanup([:profile(bo)])
  volume.share(watching, film)
  shown = "{volume.clean_up(plan)}" catch problem { "{problem}" }
  expect shown == "the volume has changed, so the plan no longer means what it did"
}

test "a plan is refused once a file has shared someone else's blocks, and so is asking about it" {
  var (volume, family) = new_family()
  Family { bo, english, french, children, .. } = family
  plan = volume.plan_cleanup([:profile(bo)])
  expect plan.frees == 200
  volume.share_part(english, french, 3000, 200)
  expect volume.profile_usage(bo) == Usage { referenced: 3400, exclusive: 200 }
  expect volume.referenced_after(plan, :profile(bo)) fails :stale_plan
  expect volume.referenced_after(plan, :group(children)) fails :stale_plan
  expect volume.clean_up(plan) fails :stale_plan
  expect volume.file_size(english) == 3400 and volume.free_blocks() == 4600
}

test "a plan is refused once a file has shared a block that it or the plan already had" {
  var (volume, family) = new_family()
  Family { bo, cy, english, french, children, .. } = family
  plan = volume.plan_cleanup([:group(children)])
  expect plan.frees == 3400
  volume.share_part(french, each(french, english), each(0, 3050), 1)
  expect volume.clean_up(plan) fails :stale_plan
  expect volume.files_of(bo) == [english]
  expect volume.files_of(cy) == [french]

  fresh = volume.plan_cleanup([:group(children)])
  expect fresh != plan
  expect fresh.frees == 3400 and volume.clean_up(fresh) == 3400 and volume.free_blocks() == 8000
}

test "a plan is refused once a file has grown, even if it's still in one piece" {
  var volume = Volume.new(8000)
  bo = volume.add_profile()
  [film, spare] = [add_download(edit volume, bo, 100), volume.add_file(bo)]
  volume.share_part(spare, film, 0, 40)
  plan = volume.plan_cleanup([:profile(bo)])
  volume.share_part(spare, film, 40, 60)
  expect volume.layout(spare).size == 1
  expect volume.clean_up(plan) fails :stale_plan
}

test "a plan is refused once a file has grown, even if it would free as much as it promised" {
  var (volume, family) = new_family()
  Family { bo, english, french, .. } = family
  plan = volume.plan_cleanup([:profile(bo)])
  expect plan.frees == 200
  volume.share_part(french, english, 3000, 50)
  volume.download(english, 50)
  expect volume.profile_usage(bo).exclusive == 200
  expect volume.clean_up(plan) fails :stale_plan
  expect volume.free_blocks() == 4550
}

test "after going back to a saved copy, a plan doesn't delete a longer file" {
  var volume = Volume.new(8000)
  [bo, cy] = [volume.add_profile(), volume.add_profile()]
  film = add_download(edit volume, cy, 3000)
  saved = copy volume
  plan = volume.plan_cleanup([:file(add_download(edit volume, bo, 200))])
  expect plan.frees == 200

  volume = saved
  dubbed = volume.add_file(bo)
  volume.share(dubbed, film)
  volume.download(dubbed, 200)
  expect volume.clean_up(plan) fails :stale_plan
  expect volume.files_of(bo) == [dubbed] and volume.file_size(dubbed) == 3200
  expect volume.free_blocks() == 4800
}

test "after going back to a saved copy, a plan is refused if a file is shorter than it was" {
  var (volume, family) = new_family()
  Family { english, french, children, .. } = family
  saved = copy volume
  volume.share_part(english, english, 0, 10)
  plan = volume.plan_cleanup([:group(children)])

  // It's refused even if another of its files makes up the difference.
  volume = saved
  volume.share_part(french, french, 0, each(0, 10))
  expect volume.clean_up(plan) fails :stale_plan
}

test "adding no blocks doesn't spoil a plan, and nor does a call that's refused" {
  var (volume, family) = new_family()
  Family { bo, english, french, .. } = family
  volume.set_limit(:profile(bo), 3200)
  plan = volume.plan_cleanup([:profile(bo)])
  expect plan.frees == 200
  volume.download(english, 0)
  volume.share_part(english, french, 0, 0)
  expect volume.share_part(english, french, 3000, 200) fails :over_limit
  expect volume.download(english, 5000) fails :no_room
  expect volume.clean_up(plan) == 200 and volume.free_blocks() == 4800
}

test "a later download neither spoils a plan nor is deleted by it" {
  var (volume, family) = new_family()
  Family { bo, .. } = family
  plan = volume.plan_cleanup([:profile(bo)])
  cartoon = volume.add_file(bo)
  volume.download(cartoon, 50)
  expect volume.clean_up(plan) == 200 and volume.files_of(bo) == [cartoon]
}

test "files outside a plan may grow" {
  var (volume, family) = new_family()
  Family { bo, cy, english, french, .. } = family
  plan = volume.plan_cleanup([:profile(bo)])
  expect plan.frees == 200
  volume.share_part(french, english, 0, 100)
  volume.download(french, 30)
  clip = volume.add_file(cy)
  volume.share_part(clip, english, 3020, 40)
  _ = volume.remove_file(clip)
  dubbed = volume.add_file(bo)
  volume.share(dubbed, french)
  expect volume.clean_up(plan) == 200
  expect volume.files_of(bo) == [dubbed] and volume.file_size(dubbed) == 3330
  expect volume.free_blocks() == 4770
}

// 4. Deleting the files would free the very same blocks.

test "a plan is refused if it would now free less" {
  var (volume, family) = new_family()
  Family { bo, english, french, .. } = family
  plan = volume.plan_cleanup([:profile(bo)])
  volume.share_part(french, english, 3199, 1)
  expect volume.clean_up(plan) fails :stale_plan
  expect volume.file_size(english) == 3200
}

test "a plan is refused if it would now take the last copy of a film" {
  var (volume, family) = new_family()
  Family { bo, french, .. } = family
  plan = volume.plan_cleanup([:profile(bo)])
  _ = volume.remove_file(french)
  expect volume.clean_up(plan) fails :stale_plan
}

test "a plan is refused if it would free as much as it promised, but of other blocks" {
  var (volume, family) = new_family()
  Family { bo, cy, english, french, .. } = family
  plan = volume.plan_cleanup([:profile(bo)])
  _ = volume.remove_file(french)
  kept = volume.add_file(cy)
  volume.share_part(kept, english, 200, 3000)

  // Bo's audio was to go. What would go now is the last copy of the picture's first 200 blocks.
  expect volume.clean_up(plan) fails :stale_plan
  expect volume.free_blocks() == 4800
  expect volume.profile_usage(cy) == Usage { referenced: 3000, exclusive: 0 }
}

test "a plan is refused if it would now take the last copy of another episode" {
  var volume = Volume.new(8000)
  [bo, cy] = [volume.add_profile(), volume.add_profile()]
  [first, second] = [add_download(edit volume, bo, 100), add_download(edit volume, bo, 100)]
  watching = volume.add_file(cy)
  volume.share(watching, first)
  plan = volume.plan_cleanup([:profile(bo)])
  expect plan.frees == 100
  _ = volume.remove_file(watching)
  volume.share(volume.add_file(cy), second)
  expect volume.clean_up(plan) fails :stale_plan
  expect volume.free_blocks() == 7800

  fresh = volume.plan_cleanup([:profile(bo)])
  expect fresh.frees == 100 and volume.clean_up(fresh) == 100 and volume.free_blocks() == 7900
}

test "a plan goes ahead after its blocks are cut into other runs and joined again" {
  var (volume, family) = new_family()
  Family { bo, cy, english, .. } = family
  plan = volume.plan_cleanup([:profile(bo)])
  expect plan.frees == 200
  clip = volume.add_file(cy)
  volume.share_part(clip, english, 3020, 40)
  _ = volume.remove_file(clip)
  cartoon = add_download(edit volume, bo, 50)
  expect volume.clean_up(plan) == 200
  expect volume.files_of(bo) == [cartoon] and volume.free_blocks() == 4750
}

// A plan's own files decide where the runs that it frees are cut, so this takes two copies.
test "a plan goes ahead however its blocks are cut into runs" {
  var first = Volume.new(8000)
  bo = first.add_profile()
  [film, spare] = [add_download(edit first, bo, 100), first.add_file(bo)]
  var second = copy first
  [first_cut, second_cut] = [each(0, 40), each(0, 40, 70)]
  first.share_part(spare, film, 0, first_cut)
  first.share_part(spare, film, 0, 100 - first_cut)
  second.share_part(spare, film, 0, second_cut)
  second.share_part(spare, film, 0, 100 - second_cut)
  expect second.clean_up(first.plan_cleanup([:profile(bo)])) == 100
}
