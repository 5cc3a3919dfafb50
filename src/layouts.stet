// Questions about how a type is written, which are answered when the program is built.

import bytes { Anywhere, Bytes }
import format { Declared, Laid, Layout, Written }
import type_parts { Refused }

// Whether a type holds a Map or a Set. This stops the build if one can't be sorted, or if a part of
// the type isn't written, since digests would then be wrong about which values are equal. A layout
// doesn't show what's inside a type that's written by hand or as text, so that's trusted.
pub fn needs_sorting(layout: Layout) -> Bool fails Refused {
  var is_needed = false
  for written in all_parts(layout.root, layout.types) {
    if is_unordered(written) { is_needed = true }
    if written is :named(at) and unwritten_part(layout.types[at].laid) is some(name) {
      fail Refused {
        message: "Config.standard() can't see `{name}` in {layout.types[at].full_name}, which isn't written, so diffs and merges would miss changes to it. Write a Config with an encoder of your own, or if it's only a cache in a value, give the type a StandIn.",
      }
    }

    // allow(may-not-terminate): each call is for a type that's inside the last one.
    if written is :json_text(inner) and needs_sorting(inner) {
      fail Refused {
        message: "Config.standard() can't sort a Map or a Set inside a json.AsText, so equal values could get different digests. Write a Config with an encoder of your own.",
      }
    }
  }

  is_needed
}

// The name of a field that's skipped, or of a field or a case that's another format's Unknown.
fn unwritten_part(laid: Laid) -> Text? {
  match laid {
    :record(record) => record.skipped.first()
      else record.members.first_where(member => member.role is :passed_over)?.field
    :variant(variant) => variant.cases.first_where(case => case.role is :passed_over)?.case
    else => none
  }
}

pub const may_hold_nan<T: Bytes<Anywhere>>: Bool = may_hold_float(bytes.layout<T, Anywhere>)

// A type that's written as something else may have a float among its own fields.
fn may_hold_float(layout: Layout) -> Bool {
  hides_fields = layout.types.any(type => type.laid is not :record(_) | :wrapper(_, _, _))
  hides_fields
    or all_parts(layout.root, layout.types)
      .any(part => part is :float | :f32 | :by_hand(_) | :json_text(_))
}

pub fn has_unknown(layout: Layout) -> Bool {
  all_parts(layout.root, layout.types).any(part => part is :unknown)
}

// Whether reading a type runs code of its own that could fail once a Map or a Set is reordered.
pub fn has_code_near_unordered(layout: Layout) -> Bool {
  all_parts(layout.root, layout.types).any(written => match written {
    // A condition or a stand-in may depend on the order of what's inside it.
    :named(at) =>
      has_reading_code(layout.types[at].laid) and all_parts(written, layout.types).any(is_unordered)

    // Two keys that write themselves may be read as one.
    :set(key) | :map(key, _, _, _) =>
      all_parts(key, layout.types).any(part => writes_itself(part, layout.types))
    else => false
  })
}

// A record's `has_where` counts its claims too.
fn has_reading_code(laid: Laid) -> Bool {
  match laid {
    :record(record) => record.has_where
    :wrapper(_, has_where, _) => has_where
    :stand_in(_, _) => true
    else => false
  }
}

// This leaves out std's stand-ins, such as a date's, which lose nothing.
fn writes_itself(written: Written, types: [Declared]) -> Bool {
  :named(at) = written else return written is :by_hand(_)
  match types[at].laid {
    :stand_in(_, is_lossless) => not (is_lossless or types[at].full_name.starts_with("std/"))
    :text(_) | :by_hand => true
    else => false
  }
}

pub fn is_optional(written: Written, types: [Declared]) -> Bool {
  // allow(may-not-terminate): the type doesn't contain itself.
  match written {
    :optional(_) => true
    :boxed(inner) | :frozen(inner) => is_optional(inner, types)
    :named(at) => match types[at].laid {
      :wrapper(inner, _, _) | :stand_in(inner, _) => is_optional(inner, types)
      else => false
    }
    else => false
  }
}

fn is_unordered(written: Written) -> Bool { written is :set(_) | :map(_, _, _, _) }

// Everything that's written for a type, at any depth. That leaves out its earlier versions.
fn all_parts(root: Written, types: [Declared]) -> List<Written> {
  var found: List<Written> = [root], seen = Set<Int>(), done = 0
  while done < found.size {
    if found[done] is :named(at) and seen.add(at) { found.append(types[at].laid.parts()) }
    found.append(found[done].parts())
    done += 1
  }

  found
}
