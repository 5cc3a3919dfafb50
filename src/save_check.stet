// Refuses to save an entry that a load wouldn't give back. Sorting loses the order of a Map or a
// Set, and only running a type's own code tells whether that matters.

import bytes { Anywhere, Bytes }
import format
import ./config { Config }  // A config holds its check, and the check uses that config's functions.
import ./encoding { Encoded }
import ./layouts
import ./schemas { schema_for }

// Why a load wouldn't give a value back.
pub type Obstacle = own_code | kept_lookalike

// How a save encodes an entry, if it has to test that a load would read it back. This goes with the
// config since a save doesn't ask that a map's types are Bytes.
pub type SaveCheck<K, V> {
  encode: (fn(Config<K, V>, K, V) -> (List<u8>, List<u8>) fails Obstacle)? = none,
}

// It has no say in a map's tree, so it doesn't keep two maps from being diffed or merged.
SaveCheck<K, V> is Equal {
  fn equals(self, _other: Self) -> Bool { true }
}

internal fn SaveCheck.unchecked() -> SaveCheck<K, V> { SaveCheck {} }

// Only the types that could meet an obstacle pay for a check.
internal fn SaveCheck.standard<K: Bytes<Anywhere>, V: Bytes<Anywhere>>() -> SaveCheck<K, V> {
  if may_meet_obstacle<K> or may_meet_obstacle<V> {
    SaveCheck { encode: some(encode_checked) }
  } else {
    SaveCheck {}
  }
}

const may_meet_obstacle<T: Bytes<Anywhere>>: Bool = needs_reading_back<T> or may_keep_lookalike<T>

const may_keep_lookalike<T: Bytes<Anywhere>>: Bool =
  schema_for<T> is not none and layouts.has_unknown(bytes.layout<T, Anywhere>)

// Reading a value back takes about as long as loading it, so other types are spared that.
const needs_reading_back<T: Bytes<Anywhere>>: Bool =
  layouts.has_code_near_unordered(bytes.layout<T, Anywhere>)

// Returns the bytes of a key and of its value, as the config's encoders give them.
pub fn encode_entry<K, V>(config: Config<K, V>, key: K, value: V) -> (List<u8>, List<u8>)
    fails Obstacle {
  encode = config.save_check.encode else return (config.encode_key(key), config.encode_value(value))
  encode(config, key, value)
}

fn encode_checked<K: Bytes<Anywhere>, V: Bytes<Anywhere>>(
  config: Config<K, V>,
  key: K,
  value: V,
) -> (List<u8>, List<u8>) fails Obstacle {
  // A key also has to keep its place among the others.
  key_bytes = loadable_bytes(key, config.encode_key, loaded => {
    not config.is_before(loaded, key) and not config.is_before(key, loaded)
  })

  (key_bytes, loadable_bytes(value, config.encode_value, _ => true))
}

// Gives what `encode` does, if a load would accept that and read from it a value that `is_alike`.
fn loadable_bytes<T: Bytes<Anywhere>>(
  value: T,
  take encode: fn(T) -> List<u8>,
  is_alike: fn(T) -> Bool,
) -> List<u8> fails Obstacle {
  // The config may have been given another encoder since it was made, and that's trusted.
  standard: fn(T) -> List<u8> = encoding.encode
  if encode != standard { return encode(value) }

  encoded = Encoded.of(value)
  if encoded.keeps_lookalike { fail :kept_lookalike }
  if needs_reading_back<T> and not is_read_back<T>(encoded.bytes, is_alike) { fail :own_code }
  encoded.bytes
}

trait WriteOnly {}
Literal is WriteOnly

fn is_read_back<T: Bytes<Anywhere>>(encoded: [u8], is_alike: fn(T) -> Bool) -> Bool {
  // A Literal's reader stops the build, even if a program never loads, so this leaves that unbuilt.
  if T.facts.leads_to<WriteOnly>() {
    true
  } else {
    encoding.read_restored<T, Bool>(encoded, binary_bytes => {
      value = try read_unrecorded<T>(binary_bytes)
      encoding.encode(value) == encoded and is_alike(value)
    }) == true
  }
}

// This is `bytes.try_decode`, except that Stet doesn't record the program as one that reads a T. If
// it did, a program that never loads would need another `stet accept` before its next release.
fn read_unrecorded<T: Bytes<Anywhere>>(binary_bytes: [u8]) -> T? {
  var input = try bytes.In.of(binary_bytes, 0)
  _ = input.use_versions(bytes.layout<T, Anywhere>.has_versions)
  value = try T.get_from(edit input, format.all_levels)
  if input.ended(binary_bytes) { value } else { none }
}
