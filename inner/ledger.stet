// Keeps the totals up to date, one changed run at a time. It knows profiles by small numbers, which
// it gives out and reuses.
import ./runs { Holder }

// Both totals count blocks, and count each block once.
pub data Usage {
  referenced: Size = 0,  // The blocks that the files refer to.
  exclusive: Size = 0,   // Those of them that nobody else refers to.
}

type Account { usage: Usage = Usage {} }

pub type Ledger { profiles: List<Account> = [], vacant_profiles: List<u32> = [] }

pub fn Ledger.new() -> Ledger { Ledger {} }

pub fn Ledger.add_profile(edit self) -> u32 {
  if @vacant_profiles.pop() is some(profile) { return profile }
  @profiles.push(Account {})
  u32(@profiles.size - 1)
}

pub fn Ledger.remove_profile(edit self, profile: u32) {
  require @profiles[profile].usage == Usage {}

  @vacant_profiles.push(profile)
}

pub fn Ledger.profile_usage(self, profile: u32) -> Usage { @profiles[profile].usage }

// Records that a profile has begun to hold a run of this many blocks, or has stopped if `blocks` is
// negative. `others` are the rest of the run's holders.
pub fn Ledger.record(edit self, profile: u32, others: [Holder], blocks: Int) {
  @profiles[profile].usage.referenced += blocks
  match others {
    [] => @profiles[profile].usage.exclusive += blocks
    [only] => @profiles[only.profile].usage.exclusive -= blocks
    else => {}
  }
}
