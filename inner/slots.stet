// Stores values under ids that are never reused, in numbered slots that are.
//
// The library's IdMap doesn't show its slots' numbers, which back references and group bits need.
// It also checks every slot on each add in a development build.

import ./numbers { narrow }

pub type Id<T> { pub readonly slot: u32, serial: Int }

// Without this, only code in this project could compare ids or use them as keys.
Id is Equal

type Entry<T: Owned> { serial: Int, value: T }

pub type Slots<T: Owned> { entries: List<Entry<T>?> = [], vacant: List<u32> = [], added: Int = 0 }
  claim @entries.size <= 1 << 32
  claim every slot in @vacant { slot < @entries.size and @entries[slot] is none }
  claim @vacant.all_distinct(slot => slot)

pub fn Slots.new() -> Slots<T> {
  claim every id: Id<T> { not result.has(id) }
  claim every slot: u32 { not result.is_filled(slot) }

  Slots {}
}

pub spec fn Slots.is_filled(self, slot: u32) -> Bool {
  slot < @entries.size and @entries[slot] is not none
}

// Whether every id but this one finds what it did before.
pub spec fn Slots.differs_only_at(self, before: Slots<T>, id: Id<T>) -> Bool {
  (every other: Id<T> { other == id or identical(@get(other), before.get(other)) })
    and every slot: u32 {
      slot == id.slot or @is_filled(slot) == before.is_filled(slot)
    }
}

// Whether an id is too old to be given out, even if what it names has been removed.
pub spec fn Slots.has_used(self, id: Id<T>) -> Bool { id.serial <= @added }

pub spec fn Slots.keeps_ids_used(self, before: Slots<T>) -> Bool {
  every id: Id<T> {
    if before.has_used(id) { @has_used(id) }
  }
}

pub fn Slots.add(edit self, take value: T) -> Id<T> {
  claim not (old self).is_filled(result.slot) and not (old self).has_used(result)
  claim @has(result) and identical(@at(result), value) and @has_used(result)
  claim @differs_only_at(old self, result), @keeps_ids_used(old self)

  slot = @vacant.pop() else narrow(@entries.size)
  if slot == @entries.size { @entries.push(none) }
  @added += 1
  @entries[slot] = Entry { serial: @added, value }
  Id { slot, serial: @added }
}

pub fn Slots.get(self, id: Id<T>) -> edit T? {
  edit slot = try @entries.get(id.slot)
  edit entry = try slot
  if entry.serial == id.serial { entry.value } else { none }
}

pub fn Slots.has(self, id: Id<T>) -> Bool { @get(id) is not none }

pub fn Slots.at(self, id: Id<T>) -> edit T {
  require @has(id)

  @get(id) else never
}

pub fn Slots.remove(edit self, id: Id<T>) -> T {
  require @has(id)
  claim identical(result, (old self).at(id)) and not @is_filled(id.slot)
  claim @differs_only_at(old self, id), @keeps_ids_used(old self)

  @vacant.push(id.slot)
  entry = @entries[id.slot].take() else never
  entry.value
}

// Returns the id of the value in a slot, or none if it's vacant.
pub fn Slots.id_at(self, slot: u32) -> Id<T>? {
  claim if result is some(id) { id.slot == slot and @has(id) } else { not @is_filled(slot) }

  Id { slot, serial: try (try @entries.get(slot))?.serial }
}

pub fn Slots.ids(self) -> List<Id<T>> {
  claim every id: Id<T> { result.has(id) == @has(id) }

  List.filled_by(@entries.size, slot => u32(slot)).filter_map(slot => @id_at(slot))
}
