// Ids and counts have 32 bits, to keep runs small. It takes tens of gigabytes to use them up.

pub inline fn narrow(count: Size) -> u32 {
  claim result == count

  u32.of(count) else panic("a volume can't count more than 2^32 of anything")
}
