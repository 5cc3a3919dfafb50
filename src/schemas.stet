// What sorting and restoring a value have to know of its type, worked out when the program is
// built. The bytes alone don't tell a Set from a list, or a list of numbers from a tuple.

import bytes { Anywhere, Bytes }
import format { Declared, Laid, Layout, Written }
import ./layouts
import ./parts { Part }

pub type Shape =
  // A single value, or one that a `bytes.Unknown` keeps.
  | untyped
  | by_hand
  | packed
  | list(Shape)
  | tuple(List<Shape>)

  // This has a Set's item, or a Map's key and value.
  | unordered(List<Shape>)

  // A record or a variant, by its position in `Schema.named`.
  | named(Int)

// `named` has the shape of each field, or those of each case's values, under its name's number.
pub type Schema { pub readonly root: Shape, named: List<Map<u16, List<Shape>>> }

// It's none if a T is written in the binary format as it is. `encode` refuses a type that contains
// itself, but `Decoders.standard()` may be given one.
pub const schema_for<T: Bytes<Anywhere>>: Schema? = {
  layout = bytes.layout<T, Anywhere>
  is_sorted = layouts.needs_sorting(layout) and not format.nests<T, bytes.Format<Anywhere>>
  if is_sorted { Schema.of(layout) } else { none }
}

// The type mustn't contain itself.
fn Schema.of(layout: Layout) -> Schema {
  Schema {
    root: shape_of(layout.root, layout.types),
    named: layout.types.map(type => shapes_by_name(type.laid, layout.types)),
  }
}

const untyped: Shape = :untyped

// The shape of the value at this position inside `part`, which starts a value that's a `whole`.
pub fn Schema.inside(self, whole: Shape, part: Part, at: Size) -> read Shape {
  from self, whole

  match whole {
    :list(item) if part is :list(_) => item
    :tuple(shapes) if part is :list(_) => shapes.get(at) else untyped
    :named(type) => match part {
      :record(names) => @named[type].get(names[at])?.first() else untyped
      :case(name, _) => @named[type].get(name)?.get(at) else untyped
      else => untyped
    }
    else => untyped
  }
}

fn shape_of(written: Written, types: [Declared]) -> Shape {
  // allow(may-not-terminate): the type doesn't contain itself.
  match written {
    :set(item) => :unordered([shape_of(item, types)])
    :map(key, value, _, _) => :unordered([shape_of(key, types), shape_of(value, types)])
    :list(_, :packed) | :array(_, _, :packed) => :packed
    :list(item, _) | :slice(item, _) | :array(item, _, _) => :list(shape_of(item, types))
    :tuple(items) => :tuple(items.map(item => shape_of(item, types)))

    // To tell `some(none)` from none, the format puts what it holds in a list.
    :optional(inner) if layouts.is_optional(inner, types) => :tuple([shape_of(inner, types)])
    :optional(inner) | :boxed(inner) | :frozen(inner) => shape_of(inner, types)
    :by_hand(_) => :by_hand
    :named(at) => match types[at].laid {
      :record(_) | :variant(_) => :named(at)
      :wrapper(inner, _, _) | :stand_in(inner, _) | :cells(inner, _, _) => shape_of(inner, types)
      :by_hand => :by_hand
      else => :untyped
    }
    else => :untyped
  }
}

fn shapes_by_name(laid: Laid, types: [Declared]) -> Map<u16, List<Shape>> {
  var shapes = Map<u16, List<Shape>>()
  match laid {
    :record(record) => for member in record.members.filter(member => member.role is not :keeps) {
      shapes[bytes.number_of_name(member.name)] = [shape_of(member.value, types)]
    }
    :variant(variant) => for case in variant.cases.filter(case => case.role is not :keeps) {
      shapes[bytes.number_of_name(case.name)] = case.values.map(value => shape_of(value, types))
    }
    else => {}
  }

  shapes
}
