// A list of numbers, each in as few bytes as the largest one needs.

// Three spare bytes at the end let any number be read or written as four. `items` is the list that
// the bytes stand for.
pub type Numbers {
  pub readonly size: Size = 0,
  width: Width = 1,
  pub readonly mask: u32 = 0xff,
  pub readonly bytes: List<u8> = [0, 0, 0],
  pub readonly items: ProofOnly<List<u32>> = proof_only([]),
}
  claim @items.size == @size and @bytes.size == @size * @width + 3
  claim @mask == mask_for(@width)
  claim holds(@bytes, @width, @items)

type Width = Int where 1 <= it <= 4

spec fn mask_for(width: Width) -> Int {
  match width {
    1 => 0xff
    2 => 0xffff
    3 => 0xff_ffff
    else => 0xffff_ffff
  }
}

spec fn number_at(bytes: [u8], width: Width, index: Int) -> Int {
  require 0 <= index, (index + 1) * width <= bytes.size

  match width {
    1 => bytes[index]
    2 => bytes[2 * index] + 256 * bytes[2 * index + 1]
    3 => bytes[3 * index] + 256 * bytes[3 * index + 1] + 65_536 * bytes[3 * index + 2]
    else => bytes[4 * index]
      + 256 * bytes[4 * index + 1]
      + 65_536 * bytes[4 * index + 2]
      + 16_777_216 * bytes[4 * index + 3]
  }
}

spec fn holds(bytes: [u8], width: Width, items: [u32]) -> Bool {
  opaque

  items.size * width <= bytes.size
    and every index in 0..items.size { number_at(bytes, width, index) == items[index] }
}

pub fn Numbers.new() -> Numbers {
  claim result.size == 0

  Numbers {}
}

pub inline fn Numbers.get(self, index: Size) -> u32 {
  proved require index < @size
  claim result == @items[index]
  claim never panics

  load(@bytes, @width, @mask, index)
}

inline fn load(bytes: [u8], width: Width, mask: u32, index: Size) -> u32 {
  proved require index * width + 4 <= bytes.size, mask == mask_for(width)
  claim result == number_at(bytes, width, index)

  bytes.load_le32(index * width) & mask
}

pub fn Numbers.extend(edit self, numbers: [u32]) {
  proved require every number in numbers { number <= @mask }
  claim @items == old @items + numbers
  claim @mask == old @mask

  @bytes.grow_by(numbers.size * @width, 0)
  for index, number in numbers {
    @bytes.store_le32((@size + index) * @width, number)
    @items = proof_only(@items + [number])
  }

  @size += numbers.size
}

pub fn Numbers.make_room_for(edit self, largest: u32) {
  claim @items == old @items
  claim largest <= @mask

  if largest <= @mask { return }
  width: Width = largest.bit_width().ceil_div(8)
  prove @width < width and largest <= mask_for(width)
  @bytes.grow_to(@size * width + 3, 0)
  for index in reverse 0..@size {
    invariant every i in 0..index { number_at(@bytes, @width, i) == @items[i] }
    invariant every i in index..@size { number_at(@bytes, width, i) == @items[i] }

    number = load(@bytes, @width, @mask, index)
    for byte in 0..width { @bytes[index * width + byte] = u8.wrap(number >> (8 * byte)) }
  }

  (@width, @mask) = (width, u32((1 << (8 * width)) - 1))
}
