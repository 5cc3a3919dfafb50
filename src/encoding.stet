// The standard config's encoding, which has three names for a value's bytes:
// - Binary bytes are in Stet's format, which has a Map or a Set in the order that it was filled.
// - Flat bytes have each Map and Set sorted, since a digest mustn't depend on that order.
// - Encoded bytes go in a block. They're flat if the type has a Map or a Set, and otherwise binary.

part decoding, rereading

import bytes { Anywhere, Bytes }
import format
import ./binary
import ./flat
import ./layouts
import ./parts { Malformed, Part }
import ./schemas { Schema, Shape, schema_for }

pub fn encode<T: Bytes<Anywhere>>(value: T) -> List<u8> {
  binary_bytes = bytes.encode(value)
  schema = schema_for<T> else return binary_bytes
  var input = binary.Reader.new(binary_bytes)
  sorted(edit input, schema)
}

fn sorted(edit input: binary.Reader, schema: Schema) -> List<u8> {
  var out = List<u8>()
  out.reserve(input.source.size + 64)
  put_sorted(edit input, schema.root, schema, edit out) catch _ { return unsorted(input.source) }
  if input.is_at_end() { out } else { unsorted(input.source) }
}

// A `bytes.Unknown` may keep what `binary.Reader` refuses, though no Stet program writes that. Left
// unsorted, such a value may seem to have changed when it hasn't, but never the reverse.
fn unsorted(binary_bytes: [u8]) -> List<u8> {
  var out = List<u8>()
  flat.put(:raw(binary_bytes), edit out)
  out
}

// Writes a value in the flat format, with each Map and Set sorted. This only recurses as deeply as
// the type nests.
fn put_sorted(edit input: binary.Reader, shape: Shape, schema: Schema, edit out: List<u8>) {
  if shape is :untyped | :by_hand | :packed { return put_as_it_is(edit input, edit out) }
  part = input.next()
  if shape is :unordered(shapes) and part is :list(count) {
    // Each of a Set's items or a Map's entries is replaced with its bytes, and those are sorted.
    var members = List.filled_by(count / shapes.size, _ => {
      var member = List<u8>()
      flat.put(:list(shapes.size), edit member)

      // allow(may-not-terminate): each call is for a type that's inside the last one.
      for inner in shapes { put_sorted(edit input, inner, schema, edit member) }
      member
    })

    members.sort()
    flat.put(:list(members.size), edit out)
    for member in members { flat.put(:raw(member), edit out) }
  } else {
    flat.put(part, edit out)
    for at in 0..part.count() {
      put_sorted(edit input, schema.inside(shape, part, at), schema, edit out)
    }
  }
}

fn put_as_it_is(edit input: binary.Reader, edit out: List<u8>) {
  parts.walk(1, () => {
    part = input.next()
    flat.put(part, edit out)
    part.count()
  })
}
