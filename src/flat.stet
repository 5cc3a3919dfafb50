// The flat format, in which the standard config writes a value that has a Map or a Set. Each part
// starts with its kind and says how many values follow, so no two values are written alike.

import bytes { Anywhere, Bytes }
import ./markers { Marker }
import ./parts { Malformed, Part }

// What each list starts with, which spells "bAl".
pub const list_start: [u8; 3] = [Marker.list.header(2), Marker.raw.header(1), 'l']

pub fn put(part: Part, edit out: List<u8>) {
  match part {
    :absent => bytes.encode_to(("-", 0), edit out)
    :int(number) => bytes.encode_to(("i", number), edit out)
    :large(number) => bytes.encode_to(("u", number), edit out)
    :f32(number) => bytes.encode_to(("f", number), edit out)
    :f64(number) => bytes.encode_to(("d", number), edit out)
    :raw(raw) => bytes.encode_to(("b", raw), edit out)
    :list(count) => bytes.encode_to(("l", Int(count)), edit out)
    :record(names) => bytes.encode_to(("r", names[..]), edit out)
    :case(name, count) => bytes.encode_to(("c", name, Int(count)), edit out)
  }
}

// Its bytes may be an enemy's.
pub type Reader { flat: [u8], at: Int = 0 }

pub fn Reader.new(flat: [u8]) -> Reader { Reader { flat } }

pub fn Reader.is_at_end(self) -> Bool { @at == @flat.size }

pub fn Reader.next(edit self) -> Part {
  from self

  // A part is a tuple in the binary format. Its letter comes after the headers of that and of a
  // text.
  letter = @flat.get(@at + 2) else fail Malformed {}
  tuple_header = Marker.list.header(if letter == 'c' { 3 } else { 2 })
  if @flat[@at] != tuple_header or @flat[@at + 1] != Marker.raw.header(1) { fail Malformed {} }
  @at += 3
  match letter {
    '-' => {
      _ = @read<Int>()
      :absent
    }
    'i' => :int(@read<Int>())
    'u' => :large(@read<u64>())
    'f' => :f32(@read<F32>())
    'd' => :f64(@read<F64>())
    'b' => :raw(bytes.try_decode_at<[u8]>(@flat, edit @at) else fail Malformed {})
    'l' => :list(@read_count())
    'r' => :record(@read<List<u16>>())
    'c' => :case(@read<u16>(), @read_count())
    else => fail Malformed {}
  }
}

fn Reader.read<T: Bytes<Anywhere> + Owned>(edit self) -> T {
  bytes.try_decode_at<T>(@flat, edit @at) else fail Malformed {}
}

fn Reader.read_count(edit self) -> Size {
  count = @read<Int>()
  if count < 0 or count > @flat.size { fail Malformed {} }
  count
}
