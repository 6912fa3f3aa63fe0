// An app shows a plan, and a parent confirms it later. By then it may not mean what it did.
import space { FileId, GroupId, ProfileId, Target, Volume }

// Bo and Cy have the same 3000 blocks of picture, and 200 blocks each of their own audio.
data Family {
  volume: Volume,
  bo: ProfileId,
  cy: ProfileId,
  english: FileId,
  french: FileId,
  children: GroupId,
}

fn new_family() -> Family {
  var volume = Volume.new(8000)
  [bo, cy] = [volume.add_profile(), volume.add_profile()]
  [english, french] = [volume.add_file(bo), volume.add_file(cy)]
  volume.download(english, 3200)
  volume.share_part(french, english, 0, 3000)
  volume.download(french, 200)
  children = volume.add_group([bo, cy])
  Family { volume, bo, cy, english, french, children }
}

fn add_download(edit volume: Volume, owner: ProfileId, blocks: Size) -> FileId {
  file = volume.add_file(owner)
  volume.download(file, blocks)
  file
}

test "a group's plan is refused while a member is out of the group" {
  var family = new_family()
  edit volume = family.volume
  plan = volume.plan_cleanup([:group(family.children)])
  expect plan.frees == 3400
  volume.leave(family.children, family.cy)
  expect volume.clean_up(plan) fails :stale_plan
  expect volume.files_of(family.bo) == [family.english]
  expect volume.files_of(family.cy) == [family.french] and volume.free_blocks() == 4600

  volume.join(family.children, family.cy)
  expect volume.clean_up(plan) == 3400 and volume.free_blocks() == 8000
}

test "a disbanded group covers nothing, even once a new group has the same members" {
  var family = new_family()
  edit volume = family.volume
  plan = volume.plan_cleanup([:group(family.children)])
  volume.disband(family.children)
  expect volume.clean_up(plan) fails :stale_plan
  _ = volume.add_group([family.bo, family.cy])
  expect volume.clean_up(plan) fails :stale_plan
}

test "any one of a plan's targets is enough to cover a file" {
  var family = new_family()
  edit volume = family.volume
  learners = volume.add_group([])
  other = each(Target.profile(family.cy), :file(family.french), :group(learners))
  plan = volume.plan_cleanup([:group(family.children), other])
  volume.leave(family.children, family.cy)
  volume.join(learners, family.cy)
  expect volume.clean_up(plan) == 3400
}

test "a new member neither spoils a group's plan nor loses a file to it" {
  var family = new_family()
  edit volume = family.volume
  plan = volume.plan_cleanup([:group(family.children)])
  expect plan.frees == 3400
  ann = volume.add_profile()
  cartoon = add_download(edit volume, ann, 70)
  volume.join(family.children, ann)
  expect volume.clean_up(plan) == 3400
  expect volume.files_of(ann) == [cartoon] and volume.free_blocks() == 7930
}

test "targets and members with no file in a plan may go" {
  var family = new_family()
  edit volume = family.volume
  ann = volume.add_profile()
  parents = volume.add_group([ann])
  volume.join(family.children, ann)
  empty = volume.plan_cleanup([:profile(ann), :group(parents)])
  plan = volume.plan_cleanup([:profile(ann), :group(parents), :group(family.children)])
  volume.disband(parents)
  _ = volume.remove_profile(ann)
  expect volume.clean_up(empty) == 0 and volume.free_blocks() == 4600
  expect volume.clean_up(plan) == 3400
}
