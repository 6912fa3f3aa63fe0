// Runs the package beside a plain model, which numbers every block that's ever downloaded and works
// out each answer from nothing, in the spec's words.
import random
import space { FileId, GroupId, Party, Plan, ProfileId, Request, Target, Usage, Volume }

data PlainFile { id: FileId, owner: ProfileId, blocks: List<Int> = [] }
data PlainGroup { id: GroupId, members: List<ProfileId> }

type Model {
  capacity: Size,
  downloaded: Int = 0,
  profiles: List<ProfileId> = [],
  groups: List<PlainGroup> = [],
  files: List<PlainFile> = [],
  limits: Map<Party, Int> = Map(),  // A removed one's limit stays here, where no new id finds it.
}

fn blocks_in(files: [PlainFile]) -> Set<Int> { Set.of(files.flat_map(file => copy file.blocks)) }

fn Model.free_blocks(self) -> Int { @capacity - blocks_in(@files).size }

fn Model.usage(self, members: [ProfileId]) -> Usage {
  inside = blocks_in(@files.filter(file => members.has(file.owner)))
  outside = blocks_in(@files.filter(file => not members.has(file.owner)))
  Usage { referenced: inside.size, exclusive: inside.count(block => not outside.has(block)) }
}

fn Model.parties(self) -> List<Party> {
  @profiles.map(id => Party.profile(id)) + @groups.map(group => Party.group(group.id))
}

fn Model.members(self, party: Party) -> List<ProfileId> {
  match party {
    :profile(id) => [id]
    :group(id) => @groups.filter(group => group.id == id).flat_map(group => copy group.members)
  }
}

fn Model.referenced(self, party: Party) -> Int {
  members = @members(party)
  blocks_in(@files.filter(file => members.has(file.owner))).size
}

// The limits that would be broken if things became as they are in `after`, and by how much.
fn Model.excesses(self, after: Model) -> Map<Party, Int> {
  var excesses = Map<Party, Int>()
  for party, limit in @limits {
    total = after.referenced(party)
    if total > @referenced(party) and total > limit { excesses[party] = total - limit }
  }

  excesses
}

fn Model.room(self, profile: ProfileId) -> Int {
  var room = @free_blocks()
  for party, limit in @limits {
    if @members(party).has(profile) { room = min(room, limit - @referenced(party)) }
  }

  max(room, 0)
}

// Deletes the files that match, and returns how much more is free.
fn Model.delete(edit self, matches: fn(PlainFile) -> Bool) -> Int {
  before = @free_blocks()
  @files.retain(file => not matches(file))
  @free_blocks() - before
}

fn Model.is_target(self, file: PlainFile, target: Target) -> Bool {
  match target {
    :file(id) => file.id == id
    :profile(id) => file.owner == id
    :group(id) => @groups.any(group => group.id == id and group.members.has(file.owner))
  }
}

fn Model.covered_by(self, targets: [Target]) -> List<PlainFile> {
  @files.filter(file => targets.any(target => @is_target(file, target)))
}

// Finds out by doing it to a copy.
fn Model.would_free(self, files: [FileId]) -> Set<Int> {
  var trial = copy self
  _ = trial.delete(file => files.has(file.id))
  blocks_in(@files).difference(blocks_in(trial.files))
}

// A plan, and what the model knew when it was made.
data Planned { plan: Plan, targets: List<Target>, files: List<PlainFile>, blocks: Set<Int> }

fn Model.allows(self, planned: Planned) -> Bool {
  covered = @covered_by(planned.targets)
  are_files_unchanged = planned.files.all(was => covered.any(file => {
    file.id == was.id and file.owner == was.owner and file.blocks.size == was.blocks.size
  }))

  are_files_unchanged and @would_free(planned.plan.files) == planned.blocks
}

// A pick chooses among the things that exist, so that most steps do something.
type Pick = Int where 0 <= it < 16

type Step =
  | add_profile
  | remove_profile(Pick)
  | add_group(Pick, Pick)
  | disband(Pick)
  | join(Pick, Pick)
  | leave(Pick, Pick)
  | add_file(Pick)
  | download(Pick, Pick)
  | share(Pick, Pick)
  | share_part(Pick, Pick, Pick, Pick)
  | give_file(Pick, Pick)
  | remove_file(Pick)
  | plan(List<Pick>)
  | clean_up
  | set_limit(Pick, Pick)
  | clear_limit(Pick)

type Pair {
  volume: Volume,
  model: Model,
  planned: Planned? = none,
  issued: Set<Target> = Set(),  // Every id so far, even if what it names has been removed.
}

// Starts with three profiles that each have a file, and two groups that overlap.
fn Pair.new(capacity: Size) -> Pair {
  var pair = Pair { volume: Volume.new(capacity), model: Model { capacity } }
  for n in 0..3 {
    pair.step(:add_profile)
    pair.step(:add_file(n))
    pair.step(:download(n, 6))
  }

  pair.step(:add_group(0, 1))
  pair.step(:add_group(1, 2))
  pair
}

fn position<T: Any>(items: [T], pick: Pick) -> Int? {
  if items.is_empty() { none } else { pick % items.size }
}

// The model knows things by the volume's ids, so it wouldn't notice by itself if two were equal.
fn Pair.expect_new(edit self, id: Target) {
  expect not @issued.has(id) and @issued.all(earlier => earlier != id)
  @issued.add(id)
}

fn make_call(edit volume: Volume, request: Request) {
  match request {
    :download(file, blocks) => volume.download(file, blocks)
    :share(file, source) => volume.share(file, source)
    :share_part(file, source, offset, blocks) => volume.share_part(file, source, offset, blocks)
    :join(group, profile) => volume.join(group, profile)
    :give_file(file, profile) => volume.give_file(file, profile)
  }
}

// Asks what's in a call's way, and then makes it. `after` is the model as the call would leave it.
fn Pair.attempt(edit self, request: Request, take after: Model) {
  expected = @model.excesses(after)
  broken = @volume.limits_broken_by(request)
  expect Map.of(broken, each => (each.party, Int(each.blocks))) == expected
  expect broken.map(each => Int(each.blocks)) == expected.values().sorted().reversed()
  if expected.is_empty() {
    make_call(edit @volume, request)
    @model = after
  } else {
    expect make_call(edit @volume, request) fails :over_limit
  }
}

// Each step makes a call on both the volume and the model, or does nothing if there's nothing to
// pick.
fn Pair.step(edit self, step: Step) {
  match step {
    :add_profile => @add_profile()
    :remove_profile(profile) => @remove_profile(profile)
    :add_group(member, other_member) => @add_group([member, other_member])
    :disband(group) => @disband(group)
    :join(group, profile) => @join(group, profile)
    :leave(group, profile) => @leave(group, profile)
    :add_file(owner) => @add_file(owner)
    :download(file, blocks) => @download(file, blocks)
    :share(file, source) => @share(file, source)
    :share_part(file, source, offset, blocks) => @share_part(file, source, offset, blocks)
    :give_file(file, profile) => @give_file(file, profile)
    :remove_file(file) => @remove_file(file)
    :plan(targets) => @plan(targets)
    :clean_up => @clean_up()
    :set_limit(party, size) => @set_limit(party, size)
    :clear_limit(party) => @clear_limit(party)
  }
}

fn Pair.add_profile(edit self) {
  id = @volume.add_profile()
  @expect_new(:profile(id))
  @model.profiles.push(id)
}

fn Pair.remove_profile(edit self, pick: Pick) {
  profile = @model.profiles.remove(position(@model.profiles, pick) else return)
  expect @volume.remove_profile(profile) == @model.delete(file => file.owner == profile)
  for edit group in @model.groups { group.members.retain(member => member != profile) }
}

fn Pair.add_group(edit self, picks: [Pick]) {
  members = picks.filter_map(pick => @model.profile(pick))
  id = @volume.add_group(members)
  @expect_new(:group(id))
  @model.groups.push(PlainGroup { id, members })
}

fn Pair.disband(edit self, pick: Pick) {
  group = @model.groups.remove(position(@model.groups, pick) else return)
  @volume.disband(group.id)
}

fn Pair.join(edit self, pick: Pick, profile_pick: Pick) {
  profile = @model.profile(profile_pick) else return
  at = position(@model.groups, pick) else return
  var after = copy @model
  after.groups[at].members.push(profile)
  @attempt(:join(after.groups[at].id, profile), after)
}

fn Pair.leave(edit self, pick: Pick, profile_pick: Pick) {
  profile = @model.profile(profile_pick) else return
  edit group = @model.groups[position(@model.groups, pick) else return]
  @volume.leave(group.id, profile)
  group.members.retain(member => member != profile)
}

fn Pair.add_file(edit self, pick: Pick) {
  owner = @model.profile(pick) else return
  id = @volume.add_file(owner)
  @expect_new(:file(id))
  @model.files.push(PlainFile { id, owner })
}

fn Pair.download(edit self, pick: Pick, blocks: Size) {
  to = position(@model.files, pick) else return
  request = Request.download(@model.files[to].id, blocks)
  if blocks > @model.free_blocks() {
    expect @volume.limits_broken_by(request) fails :no_room
    expect make_call(edit @volume, request) fails :no_room
    return
  }

  var after = copy @model
  after.files[to].blocks.append(List.filled_by(blocks, n => @model.downloaded + n))
  after.downloaded += blocks
  @attempt(request, after)
}

fn Pair.share(edit self, pick: Pick, source_pick: Pick) {
  to = position(@model.files, pick) else return
  source = copy @model.files[source_pick % @model.files.size]
  if source.blocks.size > 60 { return }  // Files would double until the model couldn't keep up.
  var after = copy @model
  after.files[to].blocks.extend(source.blocks)
  @attempt(:share(after.files[to].id, source.id), after)
}

fn Pair.share_part(edit self, pick: Pick, source_pick: Pick, offset_pick: Pick, blocks: Size) {
  to = position(@model.files, pick) else return
  source = copy @model.files[source_pick % @model.files.size]
  offset = offset_pick * source.blocks.size / 15
  request = Request.share_part(@model.files[to].id, source.id, offset, blocks)
  if offset + blocks > source.blocks.size {
    expect @volume.limits_broken_by(request) fails :outside_file
    expect make_call(edit @volume, request) fails :outside_file
    return
  }

  var after = copy @model
  after.files[to].blocks.extend(source.blocks[offset..offset + blocks])
  @attempt(request, after)
}

fn Pair.give_file(edit self, pick: Pick, profile_pick: Pick) {
  at = position(@model.files, pick) else return
  profile = @model.profiles[profile_pick % @model.profiles.size]
  var after = copy @model
  after.files[at].owner = profile
  layouts = @model.files.map(file => @volume.layout(file.id))
  @attempt(:give_file(after.files[at].id, profile), after)
  expect @model.files.map(file => @volume.layout(file.id)) == layouts
}

fn Pair.remove_file(edit self, pick: Pick) {
  id = @model.files[position(@model.files, pick) else return].id
  expect @volume.remove_file(id) == @model.delete(file => file.id == id)
}

fn Pair.plan(edit self, picks: [Pick]) {
  targets = picks.filter_map(pick => @model.target(pick))
  plan = @volume.plan_cleanup(targets)
  doomed = @model.covered_by(targets)
  expect Set.of(plan.files) == Set.of(doomed.map(file => file.id))
  blocks = @model.would_free(plan.files)
  expect plan.files.size == doomed.size and plan.frees == blocks.size
  @planned = Planned { plan, targets, files: doomed, blocks }
}

// Any steps may have come since the plan, including this one.
fn Pair.clean_up(edit self) {
  planned = @planned else return
  plan = planned.plan
  if @model.allows(planned) {
    foretold = @model.parties().map(party => Int(@volume.referenced_after(plan, party)))
    expect @volume.clean_up(plan) == @model.delete(file => plan.files.has(file.id))
    expect foretold == @model.parties().map(party => @model.referenced(party))
  } else {
    for party in @model.parties() {
      expect @volume.referenced_after(plan, party) fails :stale_plan
    }

    expect @volume.clean_up(plan) fails :stale_plan
  }
}

// The limit is near the present total, on either side of it, so that it's likely to matter.
fn Pair.set_limit(edit self, pick: Pick, size_pick: Pick) {
  party = @model.party(pick) else return
  limit = max(@model.referenced(party) + size_pick - 4, 0)
  @volume.set_limit(party, limit)
  @model.limits[party] = limit
}

fn Pair.clear_limit(edit self, pick: Pick) {
  party = @model.party(pick) else return
  @volume.clear_limit(party)
  _ = @model.limits.swap_remove(party)
}

fn Model.profile(self, pick: Pick) -> ProfileId? { @profiles[try position(@profiles, pick)] }

fn Model.target(self, pick: Pick) -> Target? {
  match pick {
    0..=9 => :file(@files[try position(@files, pick)].id)
    10..=12 => :profile(try @profile(pick))
    else => :group(@groups[try position(@groups, pick)].id)
  }
}

fn Model.party(self, pick: Pick) -> Party? {
  if pick < 8 {
    :profile(try @profile(pick))
  } else {
    :group(@groups[@groups.size - 1 - try position(@groups, pick)].id)
  }
}

fn Pair.expect_agreement(self) {
  expect @volume.free_blocks() == @model.free_blocks()
  for party in @model.parties() { expect @volume.limit_of(party) == @model.limits.get(party) }
  for profile in @model.profiles {
    expect @volume.profile_usage(profile) == @model.usage([profile])
    expect @volume.plan_cleanup([:profile(profile)]).frees == @model.usage([profile]).exclusive
    expect @volume.room_for(profile) == @model.room(profile)
    owned = @model.files.filter(file => file.owner == profile).map(file => file.id)
    expect Set.of(@volume.files_of(profile)) == Set.of(owned)
  }

  for group in @model.groups {
    expect @volume.group_usage(group.id) == @model.usage(group.members)
    expect @volume.plan_cleanup([:group(group.id)]).frees == @model.usage(group.members).exclusive
    expect Set.of(@volume.members_of(group.id)) == Set.of(group.members)
    expect @volume.members_of(group.id).size == Set.of(group.members).size
  }

  if @model.files.last() is some(file) {
    var expected = Map<ProfileId, Int>()
    for other in @model.profiles {
      theirs = blocks_in(@model.files.filter(each => each.owner == other))
      blocks = Set.of(file.blocks).count(block => theirs.has(block))
      if other != file.owner and blocks > 0 { expected[other] = blocks }
    }

    sharers = @volume.sharers_of(file.id)
    expect Map.of(sharers, each => (each.profile, Int(each.blocks))) == expected
    expect sharers.map(each => Int(each.blocks)) == expected.values().sorted().reversed()
  }

  // Each downloaded block has one place on the volume, which no other block has.
  var places = Map<Int, Int>()
  for file in @model.files {
    layout =
      @volume.layout(file.id).flat_map(range => List.filled_by(range.size, n => range.start + n))
    expect layout.size == file.blocks.size and @volume.file_size(file.id) == file.blocks.size
    for at, block in file.blocks {
      expect places.get_or_insert(block, layout[at]) == layout[at] and layout[at] < @model.capacity
    }
  }

  expect Set.of(places.values()).size == places.size
}

test "the volume agrees with the model after any steps" (steps: List<Step>) {
  var pair = Pair.new(40)
  for step in steps {
    pair.step(step)
    pair.expect_agreement()
  }
}

fn random_step(edit rng: random.Rng) -> Step {
  [a, b, c, d]: [Pick; 4] = [rng.below(16), rng.below(16), rng.below(16), rng.below(16)]
  match rng.below(62) {
    0..=1 => :add_profile
    2 => :remove_profile(a)
    3..=9 => :add_file(a)
    10..=17 => :download(a, b)
    18..=21 => :share(a, b)
    22..=34 => :share_part(a, b, c, d / 2)
    35..=36 => :add_group(a, b)
    37 => :disband(a)
    38..=42 => :join(a, b)
    43..=44 => :leave(a, b)
    45..=48 => :plan(copy [a, b, c][..1 + d % 3])
    49..=50 => :clean_up
    51..=56 => :give_file(a, b)
    else => :remove_file(a)
  }
}

// Generated lists are short, and a volume takes a while to get full and fragmented.
test "the volume agrees with the model through a long history" (seed: u32) {
  set_time_limit(120s)
  var pair = Pair.new(80), rng = random.new(seed)
  for _ in 0..250 {
    pair.step(random_step(edit rng))
    pair.expect_agreement()
  }

  // Nothing has leaked, and the free space is in one piece again.
  for profile in pair.model.profiles { _ = pair.volume.remove_profile(profile) }
  file = pair.volume.add_file(pair.volume.add_profile())
  pair.volume.download(file, 80)
  expect pair.volume.layout(file).size == 1
}

// The histories above set few limits or none, so that their volumes fill up.
fn random_limit_step(edit rng: random.Rng) -> Step {
  [a, b]: [Pick; 2] = [rng.below(16), rng.below(16)]
  match rng.below(8) {
    0..=1 => :set_limit(a, b)
    2 => :clear_limit(a)
    else => random_step(edit rng)
  }
}

test "the volume agrees with the model while limits come and go" (seed: u32) {
  set_time_limit(120s)
  var pair = Pair.new(80), rng = random.new(seed)
  for _ in 0..200 {
    pair.step(random_limit_step(edit rng))
    pair.expect_agreement()
  }
}

// A history seldom tries a plan that has only just gone stale, or only just come right again.
test "a waiting plan is refused exactly when the model says, after each change" (seed: u32) {
  set_time_limit(120s)
  var pair = Pair.new(40), rng = random.new(seed)
  for _ in 0..20 {
    pair.step(:plan(List.filled_by(rng.between(1, 3), _ => Pick(rng.below(16)))))
    for _ in 0..8 {
      pair.step(random_step(edit rng))
      var trial = copy pair
      trial.step(:clean_up)
      expect trial.volume.free_blocks() == trial.model.free_blocks()
    }
  }
}

// This doesn't ask the model, which would share any mistake in the conditions for a plan.
test "a cleanup deletes only files that hold just what they did when it was planned" (seed: u32) {
  set_time_limit(120s)
  var pair = Pair.new(40), rng = random.new(seed)
  for _ in 0..20 {
    then = copy pair.volume
    plan = then.plan_cleanup(pair.model.target(rng.below(16)).map(target => [target]) else continue)
    for _ in 0..8 {
      step = random_step(edit rng)
      if step != :clean_up { pair.step(step) }
      var after = copy pair.volume
      _ = after.clean_up(plan) catch :stale_plan { continue }
      for file in pair.model.files {
        if not after.files_of(file.owner).has(file.id) {
          expect pair.volume.layout(file.id) == then.layout(file.id)
        }
      }
    }
  }
}

// Random changes seldom cancel out, so here one clip of a file is swapped for another of its size.
test "a plan notices which blocks are shared, and not only how many" {
  var pair = Pair.new(40)
  size = each(1..=3)
  pair.step(:add_file(1))
  pair.step(:share_part(3, 0, each(0, 3, 5, 8), size))
  pair.step(:plan([0]))
  pair.step(:remove_file(3))
  pair.step(:share_part(each(0..3), 0, each(0, 3, 5, 8), size))
  pair.step(:clean_up)
  pair.expect_agreement()
}

// Both copies give out the same new ids and blocks, but perhaps to different profiles.
test "a plan from a copy of the volume is refused exactly when the model says" {
  var first = Pair.new(40), second = copy first
  first.step(:add_file(each(0..3)))
  second.step(:add_file(each(0..3)))
  blocks = each(0, 5)
  first.step(:download(3, blocks))
  second.step(:download(3, blocks))
  first.step(:plan([each(3, 10, 11, 12, 13, 14)]))
  second.planned = first.planned
  second.step(:clean_up)
  second.expect_agreement()
}

// A profile's groups are bits, 64 to a word, and profiles differ in how many words they have.
test "the volume agrees with the model when there are many groups" (seed: u32) {
  set_time_limit(120s)
  var pair = Pair.new(40), rng = random.new(seed)
  for n in 0..140 { pair.step(:add_group(n / 64, rng.between(n / 64, 2))) }
  for _ in 0..30 {
    pair.step(random_step(edit rng))
    pair.expect_agreement()
  }

  for _ in 0..20 {
    pair.step(random_limit_step(edit rng))
    pair.expect_agreement()
  }
}
