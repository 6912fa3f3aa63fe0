// Stores values under ids that are never reused, in numbered slots that are.
//
// The library's IdMap doesn't show its slots' numbers, which back references and group bits need.
// It also checks every slot on each add in a development build.

pub type Id<T> { pub readonly slot: u32, serial: Int }

// Without this, only code in this project could compare ids or use them as keys.
Id is Equal

type Entry<T: Owned> { serial: Int, value: T }

pub type Slots<T: Owned> { entries: List<Entry<T>?> = [], vacant: List<u32> = [], added: Int = 0 }

pub fn Slots.new() -> Slots<T> { Slots {} }

// Whether an id is too old to be given out, even if what it names has been removed.
pub spec fn Slots.has_used(self, id: Id<T>) -> Bool { id.serial <= @added }

pub spec fn Slots.keeps_ids_used(self, before: Slots<T>) -> Bool {
  every id: Id<T> {
    if before.has_used(id) { @has_used(id) }
  }
}

pub fn Slots.add(edit self, take value: T) -> Id<T> {
  slot = @vacant.pop() else u32(@entries.size)
  if slot == @entries.size { @entries.push(none) }
  @added += 1
  @entries[slot] = Entry { serial: @added, value }
  Id { slot, serial: @added }
}

pub fn Slots.get(self, id: Id<T>) -> edit T? {
  edit slot = try @entries.get(id.slot)
  edit entry = try slot
  if entry.serial == id.serial { entry.value } else { none }
}

pub fn Slots.has(self, id: Id<T>) -> Bool { @get(id) is not none }

pub fn Slots.at(self, id: Id<T>) -> edit T { @get(id) else panic("the caller has checked the id") }

pub fn Slots.remove(edit self, id: Id<T>) -> T {
  require @has(id)

  @vacant.push(id.slot)
  entry = @entries[id.slot].take() else panic("a live id's slot has a value")
  entry.value
}

// Returns the id of the value in a slot, or none if it's vacant.
pub fn Slots.id_at(self, slot: u32) -> Id<T>? { Id { slot, serial: try @entries[slot]?.serial } }

pub fn Slots.ids(self) -> List<Id<T>> {
  List.filled_by(@entries.size, slot => u32(slot)).filter_map(slot => @id_at(slot))
}
