// The ranges that the package's numbers stay in.

// How far a loop over blocks moves in one pass. An app with `must terminate` checks each loop
// without this package's longer claims, so a type has to say that the loop moves.
pub type Stride = Size where it > 0

// Ids and counts have 32 bits, to keep runs small. It takes tens of gigabytes to use them up.
pub inline fn narrow(count: Size) -> u32 {
  claim result == count

  u32.of(count) else panic("a volume can't count more than 2^32 of anything")
}
