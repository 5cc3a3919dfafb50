// Finds the values that `decode` wouldn't give back, so that a save can refuse them. Sorting loses
// the order of a Map or a Set, and only running a type's own code tells whether that matters.

part of encoding

// Why a load wouldn't give a value back.
pub type Obstacle = own_code | kept_lookalike

pub const may_have_obstacle<T: Bytes<Anywhere>>: Bool =
  needs_rereading<T> or keeps_beside_unordered<T>

// Gives what `encode` does, if a load would accept that and read from it a value that `is_alike`.
pub fn encode_to_save<T: Bytes<Anywhere>>(value: T, is_alike: fn(T) -> Bool) -> List<u8>
    fails Obstacle {
  encoded = Encoded.of(value)
  if encoded.keeps_lookalike { fail :kept_lookalike }
  if needs_rereading<T> and not is_read_back<T>(encoded.bytes, is_alike) { fail :own_code }
  encoded.bytes
}

const keeps_beside_unordered<T: Bytes<Anywhere>>: Bool =
  schema_for<T> is not none and layouts.has_unknown(bytes.layout<T, Anywhere>)

// Reading a value back takes about as long as loading it, so other types are spared that.
const needs_rereading<T: Bytes<Anywhere>>: Bool =
  layouts.has_code_near_unordered(bytes.layout<T, Anywhere>)

trait WriteOnly {}
Literal is WriteOnly

fn is_read_back<T: Bytes<Anywhere>>(encoded: [u8], is_alike: fn(T) -> Bool) -> Bool {
  // A Literal's reader stops the build, even if a program never loads, so this leaves that unbuilt.
  if T.facts.leads_to<WriteOnly>() {
    true
  } else {
    read_restored<T, Bool>(encoded, binary_bytes => {
      value = try read_unrecorded<T>(binary_bytes)
      encode(value) == encoded and is_alike(value)
    }) == true
  }
}

// This is `bytes.try_decode`, except that Stet doesn't record the program as one that reads a T. If
// it did, a program that never loads would need another `stet accept` before its next release.
fn read_unrecorded<T: Bytes<Anywhere>>(binary_bytes: [u8]) -> T? {
  var input = try bytes.In.of(binary_bytes, 0)
  _ = input.use_versions(bytes.layout<T, Anywhere>.has_versions)
  value = try T.get_from(edit input, format.all_levels)
  if input.ended(binary_bytes) { value } else { none }
}
