// The standard config's encoding. It's Stet's binary format, except that the format writes a Map or
// a Set in the order that it was filled, and a digest mustn't depend on that.

part decoding

import bytes { Anywhere, Bytes, Tree }
import format { Declared, Laid, Layout, Written }
import type_parts { Refused }
import ./flat { Malformed, Part }
import ./plans { Plan, is_optional }

pub fn encode<T: Bytes<Anywhere>>(value: T) -> List<u8> {
  encoded = bytes.encode(value)
  if not has_unordered<T> { return encoded }
  layout = bytes.layout<T, Anywhere>

  // A `bytes.Unknown` may keep more than a Tree can hold, though no Stet program writes that. Left
  // unsorted, such a value may seem to have changed when it hasn't, but never the reverse.
  var tree = Tree.read(encoded) else return flatten(:raw(encoded))
  sort(edit tree, layout.root, layout.types)
  flatten(tree)
}

const has_unordered<T: Bytes<Anywhere>>: Bool = needs_sorting(bytes.layout<T, Anywhere>)

// It's none if a T is written in Stet's format as it is. `encode` refuses a type that contains
// itself, but `Decoders.standard()` may be given one.
const plan_for<T: Bytes<Anywhere>>: Plan? = if has_unordered<T>
    and not format.nests<T, bytes.Format<Anywhere>> {
  Plan.of(bytes.layout<T, Anywhere>)
} else {
  none
}

// Whether a type holds a Map or a Set. This stops the build if one is out of `sort`'s reach, or if
// a part of the type isn't written, since digests would then be wrong about which values are equal.
// A layout doesn't show what's inside a type that's written by hand or as text, so that's trusted.
fn needs_sorting(layout: Layout) -> Bool fails Refused {
  var is_needed = false
  for written in all_parts(layout) {
    if written is :set(_) | :map(_, _, _, _) { is_needed = true }
    if written is :named(at) and unwritten_part(layout.types[at].laid) is some(name) {
      fail Refused {
        message: "Config.standard() can't see `{name}` in {layout.types[at].full_name}, which isn't written, so diffs and merges would miss changes to it. Write a Config with an encoder of your own, or if it's only a cache, give the type a StandIn.",
      }
    }

    // allow(may-not-terminate): each call is for a type that's inside the last one.
    if written is :json_text(inner) and needs_sorting(inner) {
      fail Refused {
        message: "Config.standard() can't sort a Map or a Set inside a json.AsText, so equal values could get different digests. Write a Config with an encoder of your own.",
      }
    }
  }

  is_needed
}

// The name of a field that's skipped, or of a field or a case that's another format's Unknown.
fn unwritten_part(laid: Laid) -> Text? {
  match laid {
    :record(record) => record.skipped.first()
      else record.members.first_where(member => member.role is :passed_over)?.field
    :variant(variant) => variant.cases.first_where(case => case.role is :passed_over)?.case
    else => none
  }
}

pub const may_hold_nan<T: Bytes<Anywhere>>: Bool = may_hold_float(bytes.layout<T, Anywhere>)

// A type that's written as something else may have a float among its own fields.
fn may_hold_float(layout: Layout) -> Bool {
  hides_fields = layout.types.any(type => type.laid is not :record(_) | :wrapper(_, _, _))
  hides_fields or all_parts(layout).any(part => part is :float | :f32 | :by_hand(_) | :json_text(_))
}

// Everything that's written for a type, at any depth. That leaves out its earlier versions.
fn all_parts(layout: Layout) -> List<Written> {
  var parts: List<Written> = [layout.root], seen = Set<Int>(), done = 0
  while done < parts.size {
    if parts[done] is :named(at) and seen.add(at) { parts.append(layout.types[at].laid.parts()) }
    parts.append(parts[done].parts())
    done += 1
  }

  parts
}

// Sorts each Map and Set in a value. The bytes alone don't tell those from lists, so this follows
// the value's type, in which `:named` is a position in `types`.
fn sort(edit tree: Tree, written: Written, types: [Declared]) {
  // allow(may-not-terminate): `bytes.encode` refuses a type that contains itself.
  match written {
    :set(item) => if edit tree is :list(items) {
      for edit each in items { sort(edit each, item, types) }
      items = in_order(items.chunks(1).list())
    }
    :map(key, value, _, _) => if edit tree is :list(in_turn) {
      for at in 0..in_turn.size by 2 {
        sort(edit in_turn[at], key, types)
        sort(edit in_turn[at + 1], value, types)
      }

      in_turn = in_order(in_turn.chunks(2).list())
    }
    :list(item, _) | :slice(item, _) | :array(item, _, _) => if edit tree is :list(items) {
      for edit each in items { sort(edit each, item, types) }
    }
    :tuple(parts) => if edit tree is :list(items) { sort_each(edit items, parts, types) }

    // To tell `some(none)` from none, the format puts what it holds in a list.
    :optional(inner) if is_optional(inner, types) => if edit tree is :list([only]) {
      sort(edit only, inner, types)
    }
    :optional(inner) | :boxed(inner) | :frozen(inner) => sort(edit tree, inner, types)
    :named(at) => sort_declared(edit tree, types[at].laid, types)
    else => {}
  }
}

// This passes over the fields and cases that a `bytes.Unknown` has kept.
fn sort_declared(edit tree: Tree, laid: Laid, types: [Declared]) {
  match laid {
    :record(record) => if edit tree is :record(fields) {
      for member in record.members {
        at = fields.find_where(((name, _)) => name == bytes.number_of_name(member.name))
          else continue
        sort(edit fields[at].1, member.value, types)
      }
    }
    :variant(variant) => if edit tree is :case(name, values) {
      case = variant.cases.first_where(each => bytes.number_of_name(each.name) == name) else return

      // A case that's kept may have the name of the one that keeps it.
      if case.role is not :keeps { sort_each(edit values, case.values, types) }
    }
    :wrapper(inner, _, _) | :stand_in(inner, _) => sort(edit tree, inner, types)
    else => {}
  }
}

fn sort_each(edit trees: [Tree], written: [Written], types: [Declared]) {
  for at in 0..trees.size { sort(edit trees[at], written[at], types) }
}

// Replaces each of a Set's items or a Map's entries with its bytes, and sorts those.
fn in_order(members: [[Tree]]) -> List<Tree> {
  members.map(member => flatten(:list(copy member))).sorted().map(member => Tree.raw(member))
}

fn flatten(tree: Tree) -> List<u8> {
  var out = List<u8>()
  write(tree, edit out)
  out
}

// Each part starts with its kind, and says how long it is, so no two trees are written alike.
fn write(tree: Tree, edit out: List<u8>) {
  match tree {
    :absent => bytes.encode_to(("-", 0), edit out)
    :int(number) => bytes.encode_to(("i", number), edit out)
    :large(number) => bytes.encode_to(("u", number), edit out)
    :f32(number) => bytes.encode_to(("f", number), edit out)
    :f64(number) => bytes.encode_to(("d", number), edit out)
    :raw(raw) => bytes.encode_to(("b", raw[..]), edit out)
    :list(items) => {
      bytes.encode_to(("l", items.size), edit out)
      for item in items { write(item, edit out) }
    }
    :record(fields) => {
      bytes.encode_to(("r", fields.map(((name, _)) => name)), edit out)
      for (_, value) in fields { write(value, edit out) }
    }
    :case(name, values) => {
      bytes.encode_to(("c", name, values.size), edit out)
      for value in values { write(value, edit out) }
    }
  }
}
