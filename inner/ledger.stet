// Keeps the totals up to date, one changed run at a time. It knows profiles and groups by the
// numbers of their slots.
import bitset { BitSet }
import ./runs { Holder }

// Both totals count blocks, and count each block once.
pub data Usage {
  referenced: Size = 0,  // The blocks that the files refer to.
  exclusive: Size = 0,   // Those of them that nobody else refers to.
}

type Account { usage: Usage = Usage {}, groups: BitSet = BitSet.new() }

pub type Ledger { profiles: List<Account> = [], groups: List<Usage> = [] }

pub fn Ledger.new() -> Ledger { Ledger {} }

pub fn Ledger.add_profile(edit self, profile: u32) {
  @profiles.grow_to(Int(profile) + 1, Account {})
}

pub fn Ledger.remove_profile(edit self, profile: u32) {
  require @profiles[profile].usage == Usage {}

  @profiles[profile].groups.clear()
}

pub fn Ledger.profile_usage(self, profile: u32) -> Usage { @profiles[profile].usage }

pub fn Ledger.add_group(edit self, group: u32) { @groups.grow_to(Int(group) + 1, Usage {}) }

pub fn Ledger.remove_group(edit self, group: u32) {
  for edit account in @profiles { account.groups.remove(group) }
  @groups[group] = Usage {}
}

pub fn Ledger.group_usage(self, group: u32) -> Usage { @groups[group] }

pub fn Ledger.is_member(self, group: u32, profile: u32) -> Bool {
  @profiles[profile].groups.has(group)
}

// What one of a profile's runs adds to a group's totals when the profile is a member, beyond what
// it adds when the profile isn't.
pub fn Ledger.contribution(self, group: u32, profile: u32, holders: [Holder], size: Size) -> Usage {
  others_inside =
    holders.count(holder => holder.profile != profile and @is_member(group, holder.profile))
  Usage {
    referenced: if others_inside == 0 { size } else { 0 },
    exclusive: if others_inside == holders.size - 1 { size } else { 0 },
  }
}

// `total` is the contribution of all of the profile's runs.
pub fn Ledger.set_member(edit self, group: u32, profile: u32, is_member: Bool, total: Usage) {
  require is_member != @is_member(group, profile)

  edit groups = @profiles[profile].groups
  if is_member { groups.add(group) } else { groups.remove(group) }
  sign = if is_member { 1 } else { -1 }
  @groups[group].referenced += sign * total.referenced
  @groups[group].exclusive += sign * total.exclusive
}

// Records that a profile has begun to hold a run of this many blocks, or has stopped if `blocks` is
// negative. `others` are the rest of the run's holders.
pub fn Ledger.record(edit self, profile: u32, others: [Holder], blocks: Int) {
  @profiles[profile].usage.referenced += blocks
  match others {
    [] => @profiles[profile].usage.exclusive += blocks
    [only] => @profiles[only.profile].usage.exclusive -= blocks
    else => {}
  }

  // Only this profile's groups can change, and those that all the other holders are in.
  var words = @profiles[profile].groups.key().size
  if others.first() is some(other) {
    words = max(words, @profiles[other.profile].groups.key().size)
  }

  for word in 0..words {
    own = @group_bits(profile, word)
    var with_any: u64 = 0, with_all = u64.max_value()
    for other in others {
      bits = @group_bits(other.profile, word)
      with_any |= bits
      with_all &= bits
    }

    each_group(word, own & ~with_any, group => { @groups[group].referenced += blocks })
    if others.is_empty() {
      each_group(word, own, group => { @groups[group].exclusive += blocks })
    } else {
      each_group(word, with_all & ~own, group => { @groups[group].exclusive -= blocks })
    }
  }
}

// Bit n says whether the profile is in group 64 * word + n. A set doesn't store its empty last
// words.
fn Ledger.group_bits(self, profile: u32, word: Size) -> u64 {
  @profiles[profile].groups.key().get(word) else 0
}

fn each_group(word: Size, bits: u64, visit: fn(Int)) {
  var left = bits
  while left != 0 {
    visit(64 * word + left.trailing_zeros())
    left &= left - 1
  }
}
