// The byte that starts each value in Stet's binary format, which `stet doc BYTES.binary` describes.

// Up to `case`, the byte's low bits hold a number, such as a count.
pub table Marker | byte: u8 {
  natural        | 0
  negative       | 32
  raw            | 64
  list           | 96
  record         | 128
  rows           | 160
  case           | 192
  absent         | 224
  f32            | 225
  f64            | 226
}

// A packed list has a count, and then numbers that are all of one type.
pub table Packing | byte: u8 {
  u16             | 233
  u32             | 234
  u64             | 235
  i8              | 236
  i16             | 237
  i32             | 238
  i64             | 239
  f32             | 240
  f64             | 241
}

pub const number_bits: u8 = 0b1_1111

// The low bits hold a number up to this. Anything above says how many bytes follow with the number.
pub const max_short_number: u8 = 23

// Returns none if the byte starts a packed list, or is reserved.
pub fn Marker.of(first: u8) -> Marker? { markers_by_byte[first] }

const markers_by_byte: List<Marker?> = List.filled_by(256, first => {
  byte = if first < Marker.absent.byte { u8(first) & ~number_bits } else { u8(first) }
  Marker.all.first_where(marker => marker.byte == byte)
})

pub fn Packing.of(first: u8) -> Packing? {
  Packing.all.first_where(packing => packing.byte == first)
}

// The whole header of a value whose number is a short one.
pub fn Marker.header(self, number: u8) -> u8 {
  require number <= max_short_number

  @byte | number
}
