// Makes each of the package's calls. An app's proof covers only the code that the app reaches, so
// slow/importer.sh proves this one as an app, and checks that no call is missing from it.
must only panic explicitly
must terminate

import space { Usage, Volume }

data WrongAnswer { what: Text }

fn check(what: Str, is_right: Bool) {
  if not is_right { fail WrongAnswer { what } }
}

fn main() {
  var volume = Volume.new(100)
  [bo, cy] = [volume.add_profile(), volume.add_profile()]
  [film, spare, clip] = [volume.add_file(bo), volume.add_file(bo), volume.add_file(cy)]
  volume.download(film, 60)
  volume.share(spare, film)
  volume.share_part(clip, film, 10, 20)
  check("the clip's size", volume.file_size(clip) == 20 and volume.layout(clip).size == 1)
  check("the film's sharers", volume.sharers_of(film).map(sharer => sharer.profile) == [cy])
  check("Bo's totals", volume.profile_usage(bo) == Usage { referenced: 60, exclusive: 40 })
  check("the spare copy", volume.remove_file(spare) == 0 and volume.files_of(bo) == [film])
  volume.give_file(clip, bo)
  check("the gift", volume.files_of(cy).is_empty() and volume.sharers_of(film).is_empty())
  volume.give_file(clip, cy)

  group = volume.add_group([bo])
  volume.join(group, cy)
  volume.leave(group, bo)
  check("the members", volume.members_of(group) == [cy])
  check("their totals", volume.group_usage(group) == Usage { referenced: 20, exclusive: 0 })

  volume.set_limit(:group(group), 25)
  check("their limit", volume.limit_of(:group(group)) == 25)
  check("Cy's room", volume.room_for(cy) == 5)
  check("what's in her way", volume.limits_broken_by(:download(clip, 6)).size == 1)
  volume.clear_limit(:group(group))
  volume.disband(group)

  plan = volume.plan_cleanup([:profile(bo)])
  check("what Bo would have left", volume.referenced_after(plan, :profile(bo)) == 0)
  check("the cleanup", volume.clean_up(plan) == 40)
  check("the rest", volume.remove_profile(cy) == 20 and volume.free_blocks() == 100)
}
