// The standard config's encoding, which has three names for a value's bytes:
// - Binary bytes are in Stet's format, which has a Map or a Set in the order that it was filled.
// - Flat bytes have each Map and Set sorted, since a digest mustn't depend on that order.
// - Encoded bytes go in a block. They're flat if the type has a Map or a Set, and otherwise binary.

part decoding

import bytes { Anywhere, Bytes }
import ./binary
import ./flat
import ./lookalikes
import ./parts { Malformed, Part }
import ./schemas { Schema, Shape, schema_for }

pub fn encode<T: Bytes<Anywhere>>(value: T) -> List<u8> { Encoded.of(value).bytes }

// Only sorting knows which lists a `bytes.Unknown` keeps, so it finds the lookalikes as it goes.
pub data Encoded { bytes: List<u8>, keeps_lookalike: Bool = false }

pub fn Encoded.of<T: Bytes<Anywhere>>(value: T) -> Encoded {
  binary_bytes = bytes.encode(value)
  schema = schema_for<T> else return Encoded { bytes: binary_bytes }
  var sorter = Sorter { schema, input: binary.Reader.new(binary_bytes) }, out = List<u8>()
  out.reserve(binary_bytes.size + 64)
  sorter.put(schema.root, edit out) catch _ { return unsorted(binary_bytes) }
  if not sorter.input.is_at_end() { return unsorted(binary_bytes) }
  Encoded { bytes: out, keeps_lookalike: sorter.has_met_lookalike }
}

// A `bytes.Unknown` may keep what `binary.Reader` refuses, though no Stet program writes that. Left
// unsorted, such a value may seem to have changed when it hasn't, but never the reverse.
fn unsorted(binary_bytes: [u8]) -> Encoded {
  var out = List<u8>()
  flat.put(:raw(binary_bytes), edit out)
  Encoded { bytes: out }
}

// Writes a binary value in the flat format, with each Map and Set sorted.
type Sorter { schema: read Schema, input: binary.Reader, has_met_lookalike: Bool = false }

// This only recurses as deeply as the type nests.
fn Sorter.put(edit self, shape: Shape, edit out: List<u8>) {
  if shape is :untyped | :by_hand | :packed { return @put_as_it_is(shape is :untyped, edit out) }
  part = @input.next()
  if shape is :unordered(shapes) and part is :list(count) {
    // Each of a Set's items or a Map's entries is replaced with its bytes, and those are sorted.
    var members = List.filled_by(count / shapes.size, _ => {
      var member = List<u8>()
      flat.put(:list(shapes.size), edit member)

      // allow(may-not-terminate): each call is for a type that's inside the last one.
      for inner in shapes { @put(inner, edit member) }
      member
    })

    members.sort()
    flat.put(:list(members.size), edit out)
    for member in members { flat.put(:raw(member), edit out) }
  } else {
    flat.put(part, edit out)
    for at in 0..part.count() { @put(@schema.inside(shape, part, at), edit out) }
  }
}

fn Sorter.put_as_it_is(edit self, is_untyped: Bool, edit out: List<u8>) {
  parts.walk(1, () => {
    part = @input.next()
    if part is :list(count) and is_untyped and lookalikes.is_next(@input, count) {
      @has_met_lookalike = true
    }

    flat.put(part, edit out)
    part.count()
  })
}
