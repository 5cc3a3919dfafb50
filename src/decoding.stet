// Undoes `encode`. What that sorted is in the flat format, so this writes the binary format again
// for Stet's own reader. The bytes may be an enemy's.

part of encoding

// This may also accept bytes that `encode` wouldn't write.
pub fn decode<T: Bytes<Anywhere> + Owned>(encoded: [u8]) -> T? {
  read_restored<T, T>(encoded, binary_bytes => bytes.try_decode<T>(binary_bytes))
}

// Gives `read` a T's bytes in the binary format. It returns none to refuse them.
pub fn read_restored<T: Bytes<Anywhere>, R: Owned>(encoded: [u8], read: fn([u8]) -> R?) -> R? {
  schema = schema_for<T> else return read(encoded)
  var input = flat.Reader.new(encoded)
  root = input.next() catch _ { return none }
  if root is :raw(whole) { return read(whole) }

  for guess in Guess.all {
    var restorer = Restorer { schema, guess }
    input = flat.Reader.new(encoded)
    restorer.put(edit input, schema.root) catch _ { return none }
    value = read(restorer.out)
    if value is not none or not restorer.has_guessed { return value }
  }

  none
}

// The flat format doesn't say which lists of numbers were packed, and nor does the layout of a type
// whose line is written by hand. So each of these is tried on such a type's lists, until its reader
// accepts.
type Guess = none_packed | packed_unless_empty | all_packed

// Writes a flat value in Stet's binary format.
type Restorer { schema: read Schema, guess: Guess, has_guessed: Bool = false, out: List<u8> = [] }

// This only recurses as deeply as the type nests, whatever the bytes do. Wasm has little stack.
fn Restorer.put(edit self, edit input: flat.Reader, shape: Shape) {
  if shape is :untyped | :by_hand { return @put_untyped(edit input, shape is :by_hand) }
  part = input.next()

  // allow(may-not-terminate): each call is for a type that's inside the last one.
  match shape {
    :unordered(shapes) if part is :list(count) => @put_members(edit input, count, shapes)
    :packed if part is :list(count) =>
      @out.extend(read_packed(edit input, count) else fail Malformed {})
    else => {
      binary.put(part, edit @out)
      for at in 0..part.count() { @put(edit input, @schema.inside(shape, part, at)) }
    }
  }
}

// Each member is the bytes of a list, which has an item, or a key and its value.
fn Restorer.put_members(edit self, edit input: flat.Reader, count: Size, shapes: [Shape]) {
  binary.put(:list(count * shapes.size), edit @out)
  for _ in 0..count {
    :raw(member) = input.next() else fail Malformed {}
    var inside = flat.Reader.new(member)
    :list(size) = inside.next() else fail Malformed {}
    if size != shapes.size { fail Malformed {} }
    for shape in shapes { @put(edit inside, shape) }
  }
}

fn Restorer.put_untyped(edit self, edit input: flat.Reader, is_by_hand: Bool) {
  parts.walk(1, () => {
    part = input.next()
    if part is :list(count) {
      if is_by_hand and @try_packing(edit input, count) { return 0 }
      if not is_by_hand and lookalikes.is_next(input, count) { fail Malformed {} }
    }

    binary.put(part, edit @out)
    part.count()
  })
}

// Writes a list's items as packed numbers, if they could be that and the guess is that they were.
fn Restorer.try_packing(edit self, edit input: flat.Reader, count: Size) -> Bool {
  var ahead = copy input
  numbers = read_packed(edit ahead, count) else return false
  @has_guessed = true
  if @guess is :none_packed or (@guess is :packed_unless_empty and count == 0) { return false }
  @out.extend(numbers)
  input = ahead
  true
}

// Reads this many values as a packed list, or returns none unless they're numbers of one kind.
fn read_packed(edit input: flat.Reader, count: Size) -> List<u8>? {
  var items = List<Part>()
  for _ in 0..count {
    item = input.next() catch _ { return none }
    if item is not :int(_) | :large(_) | :f32(_) | :f64(_) { return none }
    items.push(item)
  }

  binary.packed(items)
}
