// Reads Stet's binary format, which `stet doc BYTES.binary` describes, as the parts of the flat
// one. It finds just what `bytes.Tree.read` does, but that recurses, and Wasm may lack the stack
// for it.

import bytes { Anywhere, Bytes }
import ./flat { Malformed, Part }

// This is the limit of `Tree.read`. A deeper value is left unsorted, so digests depend on it.
const max_levels = 1000

// Values that have yet to be read, and are inside `level` others.
type Pending { count: Size, level: Size, items: Items = :values }

// The records of a table have their names in common, and packed numbers have their kind.
type Items = values | rows(names: [u8]) | packed(kind: u8)

// Gives the parts of one value, and mustn't be asked for more.
pub type Reader {
  pub readonly plain: [u8],

  // Whether it has read a text or some bytes that start as a flat list does.
  pub readonly has_seen_flat_list: Bool = false,
  at: Int = 0,
  pending: Pending = Pending { count: 1, level: 0 },
  outer: List<Pending> = [],
}

pub fn Reader.new(plain: [u8]) -> Reader { Reader { plain } }

pub fn Reader.is_at_end(self) -> Bool { @at == @plain.size }

pub fn Reader.next(edit self) -> Part {
  from self

  while @pending.count == 0 { @pending = @outer.pop() else panic("the value has ended") }
  @pending.count -= 1
  match @pending.items {
    :values => @read_value()
    :rows(names) => @open_record(names, @pending.level)
    :packed(kind) => @read_packed(kind)
  }
}

fn Reader.read_value(edit self) -> Part {
  from self

  level = @pending.level + 1
  if level > max_levels { fail Malformed {} }
  kind = @plain.get(@at) else fail Malformed {}
  match kind {
    0..=31 => natural(@read<u64>())
    32..=63 => :int(@read<Int>())
    64..=95 => {
      raw = bytes.try_decode_at<[u8]>(@plain, edit @at) else fail Malformed {}
      if raw.starts_with(flat.list_start) { @has_seen_flat_list = true }
      :raw(raw)
    }
    96..=127 => :list(@open(@read_count(), level))
    128..=159 => @open_record(@read_bytes(2 * @read_count()), level)
    160..=191 => {
      count = @read_count()
      names = @read_bytes(2 * @read<Size>())
      if names.is_empty() and count > 0 { fail Malformed {} }
      :list(@open(count, level, :rows(names)))
    }
    192..=223 => {
      count = @open(@read_count(), level)
      :case(@read_bytes(2).load_le16(0), count)
    }
    224 => {
      @at += 1
      :absent
    }
    225 => :f32(@read<F32>())
    226 => :f64(@read<F64>())
    233..=241 => {
      @at += 1
      :list(@open(@read<Size>(), level, :packed(kind)))
    }
    else => fail Malformed {}
  }
}

fn Reader.read_packed(edit self, kind: u8) -> Part {
  match kind {
    233 => :int(@read_bytes(2).load_le16(0))
    234 => :int(@read_bytes(4).load_le32(0))
    235 => natural(@read_bytes(8).load_le64(0))
    236 => :int(i8.wrap(@read_bytes(1)[0]))
    237 => :int(i16.wrap(@read_bytes(2).load_le16(0)))
    238 => :int(i32.wrap(@read_bytes(4).load_le32(0)))
    239 => :int(Int.wrap(@read_bytes(8).load_le64(0)))
    240 => :f32(F32.from_bits(@read_bytes(4).load_le32(0)))
    else => :f64(F64.from_bits(@read_bytes(8).load_le64(0)))
  }
}

fn natural(number: u64) -> Part {
  if Int.of(number) is some(small) { :int(small) } else { :large(number) }
}

// Notes that this many values come next, and returns that count.
fn Reader.open(edit self, count: Size, level: Size, items: Items = :values) -> Size {
  from items

  if count > @plain.size { fail Malformed {} }
  if count > 0 {
    if @pending.count > 0 { @outer.push(@pending) }
    @pending = Pending { count, level, items }
  }

  count
}

fn Reader.open_record(edit self, names: [u8], level: Size) -> Part {
  :record(List.filled_by(@open(names.size / 2, level), at => names.load_le16(2 * at)))
}

// Reads the number in a header, which has to be in as few bytes as it can be.
fn Reader.read_count(edit self) -> Size {
  first = @read_bytes(1)[0] & 31
  if first < 24 { return first }
  rest = @read_bytes(first - 23)
  bytes.try_decode<Size>(concat([[first], rest])) else fail Malformed {}
}

fn Reader.read_bytes(edit self, count: Int) -> [u8] {
  from self

  taken = @plain.slice(@at, @at + count) else fail Malformed {}
  @at += count
  taken
}

fn Reader.read<T: Bytes<Anywhere> + Owned>(edit self) -> T {
  bytes.try_decode_at<T>(@plain, edit @at) else fail Malformed {}
}
