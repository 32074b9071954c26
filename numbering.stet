// Gives each distinct set a number, by a hash table with open addressing.

// A slot holds one more than a set's number, or 0 if it's free. `places` has each set's slot.
pub type Numbering {
  pub readonly sets: List<u64> = [],
  slots: List<u32> = [],
  shift: Shift = 0,
  places: ProofOnly<List<Size>> = proof_only([]),
}
  // No set is stored twice.
  claim are_distinct(@sets)
  claim @places.size == @sets.size
  claim is_table(@sets, @slots, @shift, @places)

type Shift = Int where 0 <= it < 64

pub spec fn are_distinct(sets: [u64]) -> Bool {
  every j in 0..sets.size {
    every i in 0..j { sets[i] != sets[j] }
  }
}

// The sets that have places are all in the table, and nothing else is. A search for one meets no
// free slot on its way.
spec fn is_table(sets: [u64], slots: [u32], shift: Shift, places: [Size]) -> Bool {
  places.size <= sets.size
    and (slots.size == 0 or slots.size == 1 << (64 - shift))
    and slots.count(slot => slot != 0) == places.size
    and (every slot in slots { slot <= places.size })
    and (every number, place in places { place < slots.size and slots[place] == number + 1 })
    and every number, place in places { is_full(slots, slot_for(sets[number], shift), place) }
}

// No slot is free from `from` up to just before `to`, going around the end if need be.
spec fn is_full(slots: [u32], from: Int, to: Int) -> Bool {
  every slot in 0..slots.size {
    if is_between(from, slot, to) { slots[slot] != 0 }
  }
}

spec fn is_between(from: Int, slot: Int, to: Int) -> Bool {
  if from <= to { from <= slot < to } else { from <= slot or slot < to }
}

spec fn steps_between(from: Int, to: Int, slots: Int) -> Int {
  if from <= to { to - from } else { to + slots - from }
}

pub inline fn slot_for(set: u64, shift: Shift) -> Int {
  claim 0 <= result < 1 << (64 - shift)

  Int(((set ^ (set >> 29)) *% 0x9e37_79b9_7f4a_7c15) >> shift)
}

// Returns the first slot of a set's search that's free, or whose number passes a test.
inline fn search(slots: [u32], shift: Shift, set: u64, is_match: fn(Int) -> Bool) -> Int {
  proved require slots.size == 1 << (64 - shift), slots.count(slot => slot != 0) < slots.size
  claim 0 <= result < slots.size and is_full(slots, slot_for(set, shift), result)
  claim slots[result] == 0 or is_match(slots[result] - 1)
  claim every slot in 0..slots.size {
    if is_between(slot_for(set, shift), slot, result) { not is_match(slots[slot] - 1) }
  }

  spec free = slots.find(0) else 0
  var slot = slot_for(set, shift)
  for tried in 0..slots.size {
    invariant 0 <= slot < slots.size and tried + steps_between(slot, free, slots.size) < slots.size
    invariant every passed in 0..slots.size {
      if is_between(slot_for(set, shift), passed, slot) {
        slots[passed] != 0 and not is_match(slots[passed] - 1)
      }
    }

    if slots[slot] == 0 or is_match(Int(slots[slot]) - 1) { return slot }
    prove (slot + 1) & (slots.size - 1) == if slot + 1 == slots.size { 0 } else { slot + 1 }
    slot = (slot + 1) & (slots.size - 1)
  }

  // The search meets `free` before it has been all the way around.
  prove false
  panic("a table always has a free slot")
}

pub fn Numbering.new() -> Numbering {
  claim result.sets.size == 0

  Numbering {}
}

// Keeps at least half of the slots free, even if this many more sets are new.
fn Numbering.make_room_for(edit self, more: Size) {
  claim @sets == old @sets
  claim 2 * (@sets.size + more) <= @slots.size

  wanted = 2 * (@sets.size + more)
  if wanted <= @slots.size { return }
  slot_bits = u64(wanted).bit_width()
  @shift = 64 - slot_bits
  @slots.clear()
  @slots.grow_to(1 << slot_bits, 0)
  @places = proof_only([])
  for number, set in @sets {
    invariant @places.size == number and is_table(@sets, @slots, @shift, @places)

    if @sets.get(number + 16) is some(later) { @slots.prefetch(slot_for(later, @shift)) }
    slot = search(@slots, @shift, set, _ => false)
    @slots[slot] = u32(number + 1)
    @places = proof_only(@places + [slot])
  }
}

// Returns each set's number, and adds those that are new.
pub fn Numbering.numbers_of(edit self, sets: [u64]) -> List<u32> {
  claim result.size == sets.size
  claim every index, number in result { number < @sets.size and @sets[number] == sets[index] }
  claim (old @sets).is_prefix_of(@sets)
  claim terminates

  @make_room_for(sets.size)
  var numbers = List.filled(sets.size, u32(0))
  for index, set in sets {
    invariant @places.size == @sets.size and is_table(@sets, @slots, @shift, @places)

    if sets.get(index + 24) is some(later) { @slots.prefetch(slot_for(later, @shift)) }
    if sets.get(index + 10) is some(later) {
      @sets.prefetch(Int(@slots[slot_for(later, @shift)]) - 1)
    }

    slot = search(@slots, @shift, set, number => @sets[number] == set)
    if @slots[slot] == 0 {
      prove every number in 0..@sets.size { @sets[number] != set } by {
        prove is_full(@slots, slot_for(@sets[number], @shift), @places[number])
      }

      @sets.push(set)
      @slots[slot] = u32(@sets.size)
      @places = proof_only(@places + [slot])
    }

    numbers[index] = @slots[slot] - 1
  }

  numbers
}

pub fn Numbering.into_sets(take self) -> List<u64> {
  claim result == @sets

  take @sets
}
