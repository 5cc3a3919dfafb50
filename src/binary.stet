// Reads and writes Stet's binary format a part at a time. The reader finds just what
// `bytes.Tree.read` does, but that recurses, and Wasm may lack the stack for it.

import bytes { Anywhere, Bytes }
import ./markers { Marker, Packing }
import ./parts { Lookahead, Malformed, Part }

// This is the limit of `Tree.read`. A deeper value is left unsorted, so digests depend on it.
const max_levels = 1000

// A field's or a case's name is written as a u16.
const name_size = 2

// Values that have yet to be read, and are inside `level` others.
type Pending { count: Size, level: Size, items: Items = :values }

// Rows are records that have their names in common, and packed numbers have their type.
type Items = values | rows(names: [u8]) | packed(Packing)

// Gives the parts of one value, and mustn't be asked for more.
pub type Reader {
  source: [u8],
  at: Int = 0,
  pending: Pending = Pending { count: 1, level: 0 },
  outer: List<Pending> = [],
}

pub fn Reader.new(source: [u8]) -> Reader { Reader { source } }

pub fn Reader.is_at_end(self) -> Bool { @at == @source.size }

pub fn Reader.next(edit self) -> Part {
  from self

  while @pending.count == 0 { @pending = @outer.pop() else panic("the value has ended") }
  @pending.count -= 1
  match @pending.items {
    :values => @read_value()
    :rows(names) => @open_record(names, @pending.level)
    :packed(packing) => @read_packed(packing)
  }
}

pub Reader is Lookahead {
  fn peek_raw(self, edit offset: Int) -> [u8]? {
    if @pending.items is not :values { return none }
    bytes.try_decode_at<[u8]>(@source[@at..], edit offset)
  }
}

fn Reader.read_value(edit self) -> Part {
  from self

  level = @pending.level + 1
  if level > max_levels { fail Malformed {} }
  first = @source.get(@at) else fail Malformed {}
  marker = Marker.of(first) else return @open_packed(first, level)
  match marker {
    :natural => natural(@read<u64>())
    :negative => :int(@read<Int>())
    :raw => :raw(bytes.try_decode_at<[u8]>(@source, edit @at) else fail Malformed {})
    :list => :list(@open(@read_count(), level))
    :record => @open_record(@read_bytes(name_size * @read_count()), level)
    :rows => {
      count = @read_count()
      names = @read_bytes(name_size * @read<Size>())
      if names.is_empty() and count > 0 { fail Malformed {} }
      :list(@open(count, level, :rows(names)))
    }
    :case => {
      count = @open(@read_count(), level)
      :case(@read_bytes(name_size).load_le16(0), count)
    }
    :absent => {
      @at += 1
      :absent
    }
    :f32 => :f32(@read<F32>())
    :f64 => :f64(@read<F64>())
  }
}

fn Reader.read_packed(edit self, packing: Packing) -> Part {
  match packing {
    :u16 => :int(@read_bytes(2).load_le16(0))
    :u32 => :int(@read_bytes(4).load_le32(0))
    :u64 => natural(@read_bytes(8).load_le64(0))
    :i8 => :int(i8.wrap(@read_bytes(1)[0]))
    :i16 => :int(i16.wrap(@read_bytes(2).load_le16(0)))
    :i32 => :int(i32.wrap(@read_bytes(4).load_le32(0)))
    :i64 => :int(Int.wrap(@read_bytes(8).load_le64(0)))
    :f32 => :f32(F32.from_bits(@read_bytes(4).load_le32(0)))
    :f64 => :f64(F64.from_bits(@read_bytes(8).load_le64(0)))
  }
}

fn natural(number: u64) -> Part {
  if Int.of(number) is some(small) { :int(small) } else { :large(number) }
}

// Notes that this many values come next, and returns that count.
fn Reader.open(edit self, count: Size, level: Size, items: Items = :values) -> Size {
  from items

  if count > @source.size { fail Malformed {} }
  if count > 0 {
    if @pending.count > 0 { @outer.push(@pending) }
    @pending = Pending { count, level, items }
  }

  count
}

fn Reader.open_record(edit self, names: [u8], level: Size) -> Part {
  count = @open(names.size / name_size, level)
  :record(List.filled_by(count, at => names.load_le16(name_size * at)))
}

fn Reader.open_packed(edit self, first: u8, level: Size) -> Part {
  packing = Packing.of(first) else fail Malformed {}
  @at += 1
  :list(@open(@read<Size>(), level, :packed(packing)))
}

// Reads the number in a header, which has to be in as few bytes as it can be.
fn Reader.read_count(edit self) -> Size {
  first = @read_bytes(1)[0] & markers.number_bits
  if first <= markers.max_short_number { return first }
  rest = @read_bytes(first - markers.max_short_number)
  bytes.try_decode<Size>(concat([[first], rest])) else fail Malformed {}
}

fn Reader.read_bytes(edit self, count: Int) -> [u8] {
  from self

  taken = @source.slice(@at, @at + count) else fail Malformed {}
  @at += count
  taken
}

fn Reader.read<T: Bytes<Anywhere> + Owned>(edit self) -> T {
  bytes.try_decode_at<T>(@source, edit @at) else fail Malformed {}
}

pub fn put(part: Part, edit out: List<u8>) {
  match part {
    :absent => out.push(Marker.absent.byte)
    :int(number) => bytes.encode_to(number, edit out)
    :large(number) => bytes.encode_to(number, edit out)
    :f32(number) => bytes.encode_to(number, edit out)
    :f64(number) => bytes.encode_to(number, edit out)
    :raw(raw) => bytes.encode_to(raw, edit out)
    :list(count) => put_header(:list, count, edit out)
    :record(names) => {
      put_header(:record, names.size, edit out)
      for name in names { out.put_le16(name) }
    }
    :case(name, count) => {
      put_header(:case, count, edit out)
      out.put_le16(name)
    }
  }
}

// A header is written as its count would be, with its kind in the top bits.
fn put_header(marker: Marker, count: Size, edit out: List<u8>) {
  start = out.size
  bytes.encode_to(Int(count), edit out)
  out[start] |= marker.byte
}

// Returns a packed list of these, or none unless they're numbers of one kind. An empty list can
// only be of floats, since one of integers is written as bytes, and a reader of F64s takes F32s
// too.
pub fn packed(items: [Part]) -> List<u8>? {
  packed_as<F32>(items, item => if item is :f32(number) { number } else { none })
    else packed_as<F64>(items, item => if item is :f64(number) { number } else { none })
    else packed_as<Int>(items, item => if item is :int(number) { number } else { none })
    else packed_as<u64>(items, item => match item {
      :int(number) => u64.of(number)
      :large(number) => number
      else => none
    })
}

fn packed_as<N: Bytes<Anywhere> + Owned>(items: [Part], number_in: fn(Part) -> N?) -> List<u8>? {
  var numbers = List<N>()
  for item in items { numbers.push(try number_in(item)) }
  bytes.encode(numbers)
}
