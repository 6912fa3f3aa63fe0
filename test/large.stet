// Times each kind of call on a small volume and on one of over a million runs, and checks the
// answers. If an update did work for the runs that it doesn't affect, it would pass its time limit.
import random
import space { Excess, FileId, ProfileId, Target, Usage, Volume }
import tasks

const picture = 1000
const audio = 50

data WrongAnswer { what: Text }

fn check(what: Str, is_right: Bool) {
  if not is_right { fail WrongAnswer { what } }
}

fn report(what: Str, count: Int, start: MonotonicTime) {
  nanoseconds = (Clock.monotonic() - start).micros() * 1000 / count
  Console.print("  {what.pad_end(42)}{nanoseconds.with_commas().pad_start(7)} ns")
}

// Eight profiles in twelve groups. Each film has a second copy with other audio, and a clip.
fn many_films(count: Int) {
  Console.print("{count.with_commas()} films, in {(3 * count).with_commas()} files")
  capacity = count * (picture + 2 * audio)
  var volume = Volume.new(capacity), rng = random.new(1)
  profiles = List.filled_by(8, _ => volume.add_profile())
  groups = List.filled_by(12, n => volume.add_group(rng.sample(profiles, 2 + n % 5)))

  var start = Clock.monotonic(), films = List<FileId>()
  for _ in 0..count {
    film = volume.add_file(profiles[rng.below(8)])
    volume.download(film, picture + audio)
    films.push(film)
  }

  report("download a film", count, start)
  rng.shuffle(edit films)
  start = Clock.monotonic()
  for film in films {
    dubbed = volume.add_file(profiles[rng.below(8)])
    volume.share_part(dubbed, film, 0, picture)
    volume.download(dubbed, audio)
  }

  report("share its picture, and download audio", count, start)
  check("the volume is full", volume.free_blocks() == 0)
  rng.shuffle(edit films)
  start = Clock.monotonic()
  for film in films {
    volume.share_part(volume.add_file(profiles[rng.below(8)]), film, rng.below(900), 100)
  }

  report("share a clip of it", count, start)
  start = Clock.monotonic()
  everyone = volume.add_group(profiles)
  report("make a group of everyone, for each file", 3 * count, start)
  check(
    "a block counts once",
    volume.group_usage(everyone) == Usage { referenced: capacity, exclusive: capacity },
  )

  rng.shuffle(edit films)
  start = Clock.monotonic()
  for film in films { volume.give_file(film, profiles[rng.below(8)]) }
  report("give a film to another profile", count, start)
  check("a gift frees nothing", volume.free_blocks() == 0)

  rng.shuffle(edit films)
  start = Clock.monotonic()
  for film in films[..count / 2] {
    plan = volume.plan_cleanup([:file(film)])
    check("a file frees what was promised", volume.clean_up(plan) == plan.frees)
  }

  report("plan and delete one file", count / 2, start)
  start = Clock.monotonic()
  plan = volume.plan_cleanup([:group(groups[3])])
  report("plan a group's cleanup, for each file", plan.files.size, start)
  check(
    "a group is promised its exclusive space",
    plan.frees == volume.group_usage(groups[3]).exclusive,
  )
  start = Clock.monotonic()
  check("a group frees what was promised", volume.clean_up(plan) == plan.frees)
  report("do that cleanup, for each file", plan.files.size, start)

  for profile in profiles { check_removal(edit volume, profile) }
  check("all of the space comes back", volume.free_blocks() == capacity)
}

// One extent is cut into many runs, and each clip has to find its place among them.
fn many_clips(count: Int) {
  Console.print("{count.with_commas()} clips of one film")
  var volume = Volume.new(10 * count), rng = random.new(2)
  [ann, bo] = [volume.add_profile(), volume.add_profile()]
  [film, clips] = [volume.add_file(ann), volume.add_file(bo)]
  volume.download(film, 10 * count)
  var scenes = List.filled_by(count, n => n)
  rng.shuffle(edit scenes)

  var start = Clock.monotonic()
  for scene in scenes { volume.share_part(clips, film, 10 * scene + 2, 3) }
  report("share a clip", count, start)
  check("the rest is the owner's", volume.profile_usage(ann).exclusive == 7 * count)
  start = Clock.monotonic()
  volume.give_file(clips, ann)
  check("the clips go with their file", volume.profile_usage(ann).exclusive == 10 * count)
  volume.give_file(film, bo)
  check("so does the film", volume.profile_usage(bo).exclusive == 7 * count)
  report("give both files away, for each clip", count, start)
  start = Clock.monotonic()
  check_removal(edit volume, ann)
  check_removal(edit volume, bo)
  report("delete everything, for each clip", count, start)
}

// A plan has a target for each of its files, and none of the blocks that it would free lie
// together.
fn many_targets(count: Int) {
  Console.print("{count.with_commas()} files, each a target of one plan")
  var volume = Volume.new(20 * count), targets = List<Target>()
  [ann, bo] = [volume.add_profile(), volume.add_profile()]
  for _ in 0..count {
    film = volume.add_file(ann)
    volume.download(film, 20)
    volume.share_part(volume.add_file(bo), film, 0, 10)
    targets.push(:file(film))
  }

  start = Clock.monotonic()
  check(
    "the files free their own halves",
    volume.clean_up(volume.plan_cleanup(targets)) == 10 * count,
  )
  report("plan and delete them, for each file", count, start)
}

// Ann's montage has each of her films twice, in no order. Bo and his four groups all have limits.
fn under_limits(count: Int) {
  Console.print("{count.with_commas()} films, under five limits")
  var volume = Volume.new(30 * count), rng = random.new(3), films = List<FileId>()
  [ann, bo] = [volume.add_profile(), volume.add_profile()]
  groups = List.filled_by(4, _ => volume.add_group([bo]))
  volume.set_limit(:profile(bo), 20 * count)
  for group in groups { volume.set_limit(:group(group), 20 * count + 1) }

  [montage, kept] = [volume.add_file(ann), volume.add_file(bo)]
  for _ in 0..count {
    films.push(volume.add_file(ann))
    volume.download(films[films.size - 1], 20)
  }

  for _ in 0..2 {
    rng.shuffle(edit films)
    for film in films { volume.share(montage, film) }
  }

  var start = Clock.monotonic()
  for _ in 0..count { volume.download(volume.add_file(bo), 1) }
  report("download a film", count, start)
  start = Clock.monotonic()
  for film in films { volume.share_part(kept, film, 5, 10) }
  report("share a clip", count, start)
  check("the rest of the limit is room", volume.room_for(bo) == 9 * count)

  start = Clock.monotonic()
  broken = volume.limits_broken_by(:share(kept, montage))
  report("ask about sharing them all, for each film", count, start)
  check(
    "each block counts once against each limit",
    broken.size == 5 and broken[0] == Excess { party: :profile(bo), blocks: count },
  )
  start = Clock.monotonic()
  broken_by_ann = volume.limits_broken_by(:join(groups[0], ann))
  report("ask about a join, for each film", count, start)
  check("so it does in a join", broken_by_ann.map(excess => excess.blocks) == [count - 1])
  start = Clock.monotonic()
  broken_by_gift = volume.limits_broken_by(:give_file(montage, bo))
  report("ask about giving them all, for each film", count, start)
  check("and in a gift", broken_by_gift == broken)

  plan = volume.plan_cleanup([:profile(ann), :file(kept)])
  start = Clock.monotonic()
  left = volume.referenced_after(plan, :group(groups[0]))
  report("ask what a cleanup leaves, for each film", count, start)
  _ = volume.clean_up(plan)
  check("a cleanup leaves what was said", left == count == volume.group_usage(groups[0]).referenced)
}

fn check_removal(edit volume: Volume, profile: ProfileId) {
  exclusive = volume.profile_usage(profile).exclusive
  check("a profile frees its exclusive space", volume.remove_profile(profile) == exclusive)
}

// Each volume takes under 3 s. The limit is on CPU time, so that a busy machine doesn't fail it.
const limits = tasks.Limits { cpu: :total(30s) }

fn main() {
  for count in [3000, 300_000] { tasks.isolated(limits: limits, () => many_films(count)) }
  for count in [5000, 500_000] { tasks.isolated(limits: limits, () => many_clips(count)) }
  for count in [5000, 500_000] { tasks.isolated(limits: limits, () => many_targets(count)) }
  for count in [3000, 300_000] { tasks.isolated(limits: limits, () => under_limits(count)) }
}
