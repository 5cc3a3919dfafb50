// Undoes `encode`. What that sorted isn't in Stet's format any more, so this reads it as a Tree,
// and writes the format again for Stet's own reader. The bytes may be an enemy's.

part of encoding

data Malformed {}

// This may also accept bytes that `encode` wouldn't write.
pub fn decode<T: Bytes<Anywhere> + Owned>(encoded: [u8]) -> T? {
  if not has_unordered<T> { return bytes.try_decode<T>(encoded) }
  layout = bytes.layout<T, Anywhere>
  tree = unflatten(encoded) catch _ { return none }
  if tree is :raw(unsorted) { return bytes.try_decode<T>(unsorted) }

  for guess in Guess.all {
    var restorer = Restorer { types: layout.types, guess }
    restorer.put(tree, layout.root) catch _ { return none }
    value = bytes.try_decode<T>(restorer.out)
    if value is not none or not restorer.has_guessed { return value }
  }

  none
}

fn unflatten(flat: [u8]) -> Tree {
  var at = 0
  read_tree(flat, edit at)
}

// Reads what `write` wrote.
fn read_tree(flat: [u8], edit at: Int) -> Tree {
  max_depth 1024  // `Tree.read` stops at 1,000 levels.

  // The kind's letter comes after the headers of its tuple and its text.
  match flat.get(at + 2) else fail Malformed {} {
    '-' => {
      _ = read_part<Int>(flat, edit at)
      :absent
    }
    'i' => :int(read_part<Int>(flat, edit at))
    'u' => :large(read_part<u64>(flat, edit at))
    'f' => :f32(read_part<F32>(flat, edit at))
    'd' => :f64(read_part<F64>(flat, edit at))
    'b' => :raw(read_part<List<u8>>(flat, edit at))
    'l' => {
      count = read_part<Int>(flat, edit at)
      var items = List<Tree>()
      for _ in 0..count { items.push(read_tree(flat, edit at)) }
      :list(items)
    }
    'r' => {
      var fields = List<(u16, Tree)>()
      for name in read_part<List<u16>>(flat, edit at) {
        fields.push((name, read_tree(flat, edit at)))
      }

      :record(fields)
    }
    'c' => {
      (_, name, count) = bytes.try_decode_at<(Str, u16, Int)>(flat, edit at) else fail Malformed {}
      var values = List<Tree>()
      for _ in 0..count { values.push(read_tree(flat, edit at)) }
      :case(name, values)
    }
    else => fail Malformed {}
  }
}

// Reads a pair of a kind's letter and a T, a piece at a time. `stet add` reports an error for a
// generic function that reads it whole, as a `(Str, T)`.
fn read_part<T: Bytes<Anywhere> + Owned>(flat: [u8], edit at: Int) -> T {
  if flat.get(at) != Marker.list.byte + 2 { fail Malformed {} }
  at += 1
  _ = bytes.try_decode_at<Str>(flat, edit at) else fail Malformed {}
  bytes.try_decode_at<T>(flat, edit at) else fail Malformed {}
}

// A Tree doesn't say which lists of numbers were packed, and nor does the layout of a type whose
// line is written by hand. So each of these is tried on such a type's lists, until its reader
// accepts.
type Guess = none_packed | packed_unless_empty | all_packed

// Writes a sorted Tree in Stet's format, which `stet doc BYTES.binary` describes.
type Restorer { types: [Declared], guess: Guess, has_guessed: Bool = false, out: List<u8> = [] }

table Marker | byte: u8 {
  list       | 96
  record     | 128
  case       | 192
  absent     | 224
}

fn Restorer.put(edit self, tree: Tree, written: Written) {
  // allow(may-not-terminate): each call is for a part of the tree or of the type, and neither is endless.
  match written {
    :optional(inner) if is_optional(inner, @types) => @put_as(tree, :tuple([inner]))
    :optional(inner) | :boxed(inner) | :frozen(inner) => @put(tree, inner)
    :named(at) => match @types[at].laid {
      :wrapper(inner, _, _) | :stand_in(inner, _) | :cells(inner, _, _) => @put(tree, inner)
      :by_hand => @put_as(tree, :by_hand(""))
      else => @put_as(tree, written)
    }
    else => @put_as(tree, written)
  }
}

// Here `written` is a type that has bytes of its own, and doesn't just hold another.
fn Restorer.put_as(edit self, tree: Tree, written: Written) {
  match tree {
    :absent => @out.push(Marker.absent.byte)
    :int(number) => bytes.encode_to(number, edit @out)
    :large(number) => bytes.encode_to(number, edit @out)
    :f32(number) => bytes.encode_to(number, edit @out)
    :f64(number) => bytes.encode_to(number, edit @out)
    :raw(raw) => bytes.encode_to(raw, edit @out)
    :list(items) => @put_list(items, written)
    :record(fields) => {
      @put_header(:record, fields.size)
      for (name, _) in fields { @out.put_le16(name) }
      for (name, value) in fields {
        @put_each([value], named_parts(written, name, @types), written)
      }
    }
    :case(name, values) => {
      @put_header(:case, values.size)
      @out.put_le16(name)
      @put_each(values, named_parts(written, name, @types), written)
    }
  }
}

fn Restorer.put_list(edit self, items: [Tree], written: Written) {
  if written is :by_hand(_) and packed(items) is some(numbers) {
    @has_guessed = true
    if @guess is :all_packed or (@guess is :packed_unless_empty and not items.is_empty()) {
      return @out.extend(numbers)
    }
  }

  match written {
    :set(item) => @put_members(items, [item])
    :map(key, value, _, _) => @put_members(items, [key, value])
    :list(_, :packed) | :array(_, _, :packed) => @out.extend(packed(items) else fail Malformed {})
    :list(item, _) | :array(item, _, _) => {
      @put_header(:list, items.size)
      for each in items { @put(each, item) }
    }
    else => {
      @put_header(:list, items.size)
      @put_each(items, written.parts(), written)
    }
  }
}

// Undoes `in_order`, but for the order.
fn Restorer.put_members(edit self, members: [Tree], parts: [Written]) {
  @put_header(:list, members.size * parts.size)
  for member in members {
    :raw(flat) = member else fail Malformed {}
    :list(values) = unflatten(flat) else fail Malformed {}
    if values.size != parts.size { fail Malformed {} }
    for at, value in values { @put(value, parts[at]) }
  }
}

// The layout has no types for the parts of a `whole` that's written by hand, or that an Unknown
// kept.
fn Restorer.put_each(edit self, trees: [Tree], parts: [Written], whole: Written) {
  untyped: Written = if whole is :by_hand(_) { whole } else { :unknown }
  for at, tree in trees { @put(tree, parts.get(at) else untyped) }
}

// A header is written as its count would be, with its kind in the top bits.
fn Restorer.put_header(edit self, marker: Marker, count: Size) {
  start = @out.size
  bytes.encode_to(Int(count), edit @out)
  @out[start] |= marker.byte
}

// The type of the field that has this name, or those of the case's values.
fn named_parts(written: Written, name: u16, types: [Declared]) -> List<Written> {
  :named(at) = written else return []
  match types[at].laid {
    :record(record) => {
      member =
        record.members.first_where(each => bytes.number_of_name(each.name) == name) else return []
      [member.value]
    }
    :variant(variant) => {
      case =
        variant.cases.first_where(each => bytes.number_of_name(each.name) == name) else return []
      case.values
    }
    else => []
  }
}

// Returns none unless these are numbers of one kind. An empty list can only be of floats, since one
// of integers is written as bytes, and a reader of F64s takes F32s too.
fn packed(items: [Tree]) -> List<u8>? {
  packed_as<F32>(items, item => if item is :f32(number) { number } else { none })
    else packed_as<F64>(items, item => if item is :f64(number) { number } else { none })
    else packed_as<Int>(items, item => if item is :int(number) { number } else { none })
    else packed_as<u64>(items, item => match item {
      :int(number) => u64.of(number)
      :large(number) => number
      else => none
    })
}

fn packed_as<N: Bytes<Anywhere> + Owned>(items: [Tree], number_in: fn(Tree) -> N?) -> List<u8>? {
  var numbers = List<N>()
  for item in items { numbers.push(try number_in(item)) }
  bytes.encode(numbers)
}
