// Finds the values that `decode` wouldn't give back, so that a save can refuse them. Sorting loses
// the order of a Map or a Set, and only running a type's own code tells whether that matters.

part of encoding

// Why a load wouldn't give a value back.
pub type Obstacle = own_code | kept_lookalike

pub const may_have_obstacle<T: Bytes<Anywhere>>: Bool =
  needs_rereading<T> or keeps_beside_unordered<T>

// Gives what `encode` does, if a load would accept that and read from it a value that `is_alike`.
pub fn encode_to_save<T: Bytes<Anywhere>>(value: T, is_alike: fn(T) -> Bool) -> List<u8>
    fails Obstacle {
  binary_bytes = bytes.encode(value)
  plan = plan_for<T> else return binary_bytes
  var input = binary.Reader.new(binary_bytes)
  encoded = sorted(edit input, plan)

  // Each member is a flat list, and a list of members is all that restoring could refuse here.
  if input.has_seen_flat_list and read_restored<T, ()>(encoded, _ => ()) is none {
    fail :kept_lookalike
  }

  if needs_rereading<T> and not is_read_back<T>(encoded, is_alike) { fail :own_code }
  encoded
}

const keeps_beside_unordered<T: Bytes<Anywhere>>: Bool = {
  layout = bytes.layout<T, Anywhere>
  plan_for<T> is not none and all_parts(layout.root, layout.types).any(part => part is :unknown)
}

// Reading a value back takes about as long as loading it, so other types are spared that.
const needs_rereading<T: Bytes<Anywhere>>: Bool = has_code_near_unordered(bytes.layout<T, Anywhere>)

fn has_code_near_unordered(layout: Layout) -> Bool {
  all_parts(layout.root, layout.types).any(written => match written {
    // A condition or a stand-in may depend on the order of what's inside it.
    :named(at) =>
      has_reading_code(layout.types[at].laid) and all_parts(written, layout.types).any(is_unordered)

    // Two keys that write themselves may be read as one.
    :set(key) | :map(key, _, _, _) =>
      all_parts(key, layout.types).any(part => writes_itself(part, layout.types))
    else => false
  })
}

// A record's `has_where` counts its claims too.
fn has_reading_code(laid: Laid) -> Bool {
  match laid {
    :record(record) => record.has_where
    :wrapper(_, has_where, _) => has_where
    :stand_in(_, _) => true
    else => false
  }
}

// This leaves out std's stand-ins, such as a date's, which lose nothing.
fn writes_itself(written: Written, types: [Declared]) -> Bool {
  :named(at) = written else return written is :by_hand(_)
  match types[at].laid {
    :stand_in(_, is_lossless) => not (is_lossless or types[at].full_name.starts_with("std/"))
    :text(_) | :by_hand => true
    else => false
  }
}

trait WriteOnly {}
Literal is WriteOnly

fn is_read_back<T: Bytes<Anywhere>>(encoded: [u8], is_alike: fn(T) -> Bool) -> Bool {
  // A Literal's reader stops the build, even if a program never loads, so this leaves that unbuilt.
  if T.facts.leads_to<WriteOnly>() {
    true
  } else {
    read_restored<T, Bool>(encoded, binary_bytes => {
      value = try read_unrecorded<T>(binary_bytes)
      encode(value) == encoded and is_alike(value)
    }) == true
  }
}

// This is `bytes.try_decode`, except that Stet doesn't record the program as one that reads a T. If
// it did, a program that never loads would need another `stet accept` before its next release.
fn read_unrecorded<T: Bytes<Anywhere>>(binary_bytes: [u8]) -> T? {
  var input = try bytes.In.of(binary_bytes, 0)
  _ = input.use_versions(bytes.layout<T, Anywhere>.has_versions)
  value = try T.get_from(edit input, format.all_levels)
  if input.ended(binary_bytes) { value } else { none }
}
