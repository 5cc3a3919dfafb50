// The flat format, in which the standard config writes a value that has a Map or a Set. Each part
// starts with its kind and says how many values follow, so no two values are written alike.

import bytes { Anywhere, Bytes }
import ./markers { Marker }
import ./parts { Lookahead, Malformed, Part }

const start_size = 3

// A part is a tuple in the binary format, which starts with a text of one letter for its kind.
fn start_of(letter: u8) -> [u8; start_size] {
  [Marker.list.header(if letter == 'c' { 3 } else { 2 }), Marker.raw.header(1), letter]
}

pub fn put(part: Part, edit out: List<u8>) {
  match part {
    :absent => put_lettered('-', 0, edit out)
    :int(number) => put_lettered('i', number, edit out)
    :large(number) => put_lettered('u', number, edit out)
    :f32(number) => put_lettered('f', number, edit out)
    :f64(number) => put_lettered('d', number, edit out)
    :raw(raw) => put_lettered('b', raw, edit out)
    :list(count) => put_lettered('l', Int(count), edit out)
    :record(names) => put_lettered('r', names[..], edit out)
    :case(name, count) => {
      put_lettered('c', name, edit out)
      bytes.encode_to(Int(count), edit out)
    }
  }
}

fn put_lettered<T: Bytes<Anywhere>>(letter: u8, value: T, edit out: List<u8>) {
  out.extend(start_of(letter))
  bytes.encode_to(value, edit out)
}

// Its bytes may be an enemy's.
pub type Reader { flat: [u8], at: Int = 0 }

pub fn Reader.new(flat: [u8]) -> Reader { Reader { flat } }

pub fn Reader.is_at_end(self) -> Bool { @at == @flat.size }

pub fn Reader.next(edit self) -> Part {
  from self

  letter = @letter_at(@at) else fail Malformed {}
  @at += start_size
  match letter {
    '-' => {
      _ = @read<Int>()
      :absent
    }
    'i' => :int(@read<Int>())
    'u' => :large(@read<u64>())
    'f' => :f32(@read<F32>())
    'd' => :f64(@read<F64>())
    'b' => :raw(bytes.try_decode_at<[u8]>(@flat, edit @at) else fail Malformed {})
    'l' => :list(@read_count())
    'r' => :record(@read<List<u16>>())
    'c' => :case(@read<u16>(), @read_count())
    else => fail Malformed {}
  }
}

pub Reader is Lookahead {
  fn peek_raw(self, edit offset: Int) -> [u8]? {
    if @letter_at(@at + offset) != 'b' { return none }
    offset += start_size
    bytes.try_decode_at<[u8]>(@flat[@at..], edit offset)
  }
}

// Returns none unless a part starts there.
fn Reader.letter_at(self, at: Int) -> u8? {
  letter = try @flat.get(at + 2)
  start = start_of(letter)
  if @flat[at] == start[0] and @flat[at + 1] == start[1] { letter } else { none }
}

fn Reader.read<T: Bytes<Anywhere> + Owned>(edit self) -> T {
  bytes.try_decode_at<T>(@flat, edit @at) else fail Malformed {}
}

fn Reader.read_count(edit self) -> Size {
  count = @read<Int>()
  if count < 0 or count > @flat.size { fail Malformed {} }
  count
}
