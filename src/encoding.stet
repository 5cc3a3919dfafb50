// The standard config's encoding, which has three names for a value's bytes:
// - Binary bytes are in Stet's format, which has a Map or a Set in the order that it was filled.
// - Flat bytes have each Map and Set sorted, since a digest mustn't depend on that order.
// - Encoded bytes go in a block. They're flat if the type has a Map or a Set, and otherwise binary.

part decoding, rereading

import bytes { Anywhere, Bytes }
import format { Declared, Laid, Layout, Written }
import type_parts { Refused }
import ./binary
import ./flat
import ./parts { Malformed, Part }
import ./plans { Plan }

pub fn encode<T: Bytes<Anywhere>>(value: T) -> List<u8> {
  binary_bytes = bytes.encode(value)
  plan = plan_for<T> else return binary_bytes
  var input = binary.Reader.new(binary_bytes)
  sorted(edit input, plan)
}

fn sorted(edit input: binary.Reader, plan: Plan) -> List<u8> {
  var out = List<u8>()
  out.reserve(input.source.size + 64)
  put_sorted(edit input, plan.root, plan, edit out) catch _ { return unsorted(input.source) }
  if input.is_at_end() { out } else { unsorted(input.source) }
}

// A `bytes.Unknown` may keep what `binary.Reader` refuses, though no Stet program writes that. Left
// unsorted, such a value may seem to have changed when it hasn't, but never the reverse.
fn unsorted(binary_bytes: [u8]) -> List<u8> {
  var out = List<u8>()
  flat.put(:raw(binary_bytes), edit out)
  out
}

// It's none if a T is written in the binary format as it is. `encode` refuses a type that contains
// itself, but `Decoders.standard()` may be given one.
const plan_for<T: Bytes<Anywhere>>: Plan? = {
  layout = bytes.layout<T, Anywhere>
  is_sorted = needs_sorting(layout) and not format.nests<T, bytes.Format<Anywhere>>
  if is_sorted { Plan.of(layout) } else { none }
}

// Whether a type holds a Map or a Set. This stops the build if one can't be sorted, or if a part of
// the type isn't written, since digests would then be wrong about which values are equal. A layout
// doesn't show what's inside a type that's written by hand or as text, so that's trusted.
fn needs_sorting(layout: Layout) -> Bool fails Refused {
  var is_needed = false
  for written in all_parts(layout.root, layout.types) {
    if is_unordered(written) { is_needed = true }
    if written is :named(at) and unwritten_part(layout.types[at].laid) is some(name) {
      fail Refused {
        message: "Config.standard() can't see `{name}` in {layout.types[at].full_name}, which isn't written, so diffs and merges would miss changes to it. Write a Config with an encoder of your own, or if it's only a cache in a value, give the type a StandIn.",
      }
    }

    // allow(may-not-terminate): each call is for a type that's inside the last one.
    if written is :json_text(inner) and needs_sorting(inner) {
      fail Refused {
        message: "Config.standard() can't sort a Map or a Set inside a json.AsText, so equal values could get different digests. Write a Config with an encoder of your own.",
      }
    }
  }

  is_needed
}

fn is_unordered(written: Written) -> Bool { written is :set(_) | :map(_, _, _, _) }

// The name of a field that's skipped, or of a field or a case that's another format's Unknown.
fn unwritten_part(laid: Laid) -> Text? {
  match laid {
    :record(record) => record.skipped.first()
      else record.members.first_where(member => member.role is :passed_over)?.field
    :variant(variant) => variant.cases.first_where(case => case.role is :passed_over)?.case
    else => none
  }
}

pub const may_hold_nan<T: Bytes<Anywhere>>: Bool = may_hold_float(bytes.layout<T, Anywhere>)

// A type that's written as something else may have a float among its own fields.
fn may_hold_float(layout: Layout) -> Bool {
  hides_fields = layout.types.any(type => type.laid is not :record(_) | :wrapper(_, _, _))
  hides_fields
    or all_parts(layout.root, layout.types)
      .any(part => part is :float | :f32 | :by_hand(_) | :json_text(_))
}

// Everything that's written for a type, at any depth. That leaves out its earlier versions.
fn all_parts(root: Written, types: [Declared]) -> List<Written> {
  var found: List<Written> = [root], seen = Set<Int>(), done = 0
  while done < found.size {
    if found[done] is :named(at) and seen.add(at) { found.append(types[at].laid.parts()) }
    found.append(found[done].parts())
    done += 1
  }

  found
}

// Writes a value in the flat format, with each Map and Set sorted. This only recurses as deeply as
// the type nests.
fn put_sorted(edit input: binary.Reader, shape: plans.Shape, plan: Plan, edit out: List<u8>) {
  if shape is :untyped | :by_hand | :packed { return put_as_it_is(edit input, edit out) }
  part = input.next()
  if shape is :unordered(shapes) and part is :list(count) {
    // Each of a Set's items or a Map's entries is replaced with its bytes, and those are sorted.
    var members = List.filled_by(count / shapes.size, _ => {
      var member = List<u8>()
      flat.put(:list(shapes.size), edit member)

      // allow(may-not-terminate): each call is for a type that's inside the last one.
      for inner in shapes { put_sorted(edit input, inner, plan, edit member) }
      member
    })

    members.sort()
    flat.put(:list(members.size), edit out)
    for member in members { flat.put(:raw(member), edit out) }
  } else {
    flat.put(part, edit out)
    for at in 0..part.count() {
      put_sorted(edit input, plan.inside(shape, part, at), plan, edit out)
    }
  }
}

fn put_as_it_is(edit input: binary.Reader, edit out: List<u8>) {
  parts.walk(1, () => {
    part = input.next()
    flat.put(part, edit out)
    part.count()
  })
}
