// A slow model of the standard encoder, for a type that has a Map or a Set. It's the code that
// wrote users' stores, so never change it to match a newer encoder.
import bytes { Anywhere, Bytes, Tree }
import format { Declared, Laid, Written }

pub fn encode<T: Bytes<Anywhere>>(value: T) -> List<u8> {
  encoded = bytes.encode(value)
  layout = bytes.layout<T, Anywhere>
  var tree = Tree.read(encoded) else return flatten(:raw(encoded))
  sort(edit tree, layout.root, layout.types)
  flatten(tree)
}

// Sorts each Map and Set in a value. The bytes alone don't tell those from lists, so this follows
// the value's type, in which `:named` is a position in `types`.
fn sort(edit tree: Tree, written: Written, types: [Declared]) {
  match written {
    :set(item) => if edit tree is :list(items) {
      for edit each in items { sort(edit each, item, types) }
      items = in_order(items.chunks(1).list())
    }
    :map(key, value, _, _) => if edit tree is :list(in_turn) {
      for at in 0..in_turn.size by 2 {
        sort(edit in_turn[at], key, types)
        sort(edit in_turn[at + 1], value, types)
      }

      in_turn = in_order(in_turn.chunks(2).list())
    }
    :list(item, _) | :slice(item, _) | :array(item, _, _) => if edit tree is :list(items) {
      for edit each in items { sort(edit each, item, types) }
    }
    :tuple(parts) => if edit tree is :list(items) { sort_each(edit items, parts, types) }

    // To tell `some(none)` from none, the format puts what it holds in a list.
    :optional(inner) if is_optional(inner, types) => if edit tree is :list([only]) {
      sort(edit only, inner, types)
    }
    :optional(inner) | :boxed(inner) | :frozen(inner) => sort(edit tree, inner, types)
    :named(at) => sort_declared(edit tree, types[at].laid, types)
    else => {}
  }
}

// This passes over the fields and cases that a `bytes.Unknown` has kept.
fn sort_declared(edit tree: Tree, laid: Laid, types: [Declared]) {
  match laid {
    :record(record) => if edit tree is :record(fields) {
      for member in record.members {
        at = fields.find_where(((name, _)) => name == bytes.number_of_name(member.name))
          else continue
        sort(edit fields[at].1, member.value, types)
      }
    }
    :variant(variant) => if edit tree is :case(name, values) {
      case = variant.cases.first_where(each => bytes.number_of_name(each.name) == name) else return

      // A case that's kept may have the name of the one that keeps it.
      if case.role is not :keeps { sort_each(edit values, case.values, types) }
    }
    :wrapper(inner, _, _) | :stand_in(inner, _) => sort(edit tree, inner, types)
    else => {}
  }
}

fn sort_each(edit trees: [Tree], written: [Written], types: [Declared]) {
  for at in 0..trees.size { sort(edit trees[at], written[at], types) }
}

fn is_optional(written: Written, types: [Declared]) -> Bool {
  match written {
    :optional(_) => true
    :boxed(inner) | :frozen(inner) => is_optional(inner, types)
    :named(at) => match types[at].laid {
      :wrapper(inner, _, _) | :stand_in(inner, _) => is_optional(inner, types)
      else => false
    }
    else => false
  }
}

// Replaces each of a Set's items or a Map's entries with its bytes, and sorts those.
fn in_order(members: [[Tree]]) -> List<Tree> {
  members.map(member => flatten(:list(copy member))).sorted().map(member => Tree.raw(member))
}

pub fn flatten(tree: Tree) -> List<u8> {
  var out = List<u8>()
  write(tree, edit out)
  out
}

// Each part starts with its kind, and says how long it is, so no two trees are written alike.
fn write(tree: Tree, edit out: List<u8>) {
  match tree {
    :absent => bytes.encode_to(("-", 0), edit out)
    :int(number) => bytes.encode_to(("i", number), edit out)
    :large(number) => bytes.encode_to(("u", number), edit out)
    :f32(number) => bytes.encode_to(("f", number), edit out)
    :f64(number) => bytes.encode_to(("d", number), edit out)
    :raw(raw) => bytes.encode_to(("b", raw[..]), edit out)
    :list(items) => {
      bytes.encode_to(("l", items.size), edit out)
      for item in items { write(item, edit out) }
    }
    :record(fields) => {
      bytes.encode_to(("r", fields.map(((name, _)) => name)), edit out)
      for (_, value) in fields { write(value, edit out) }
    }
    :case(name, values) => {
      bytes.encode_to(("c", name, values.size), edit out)
      for value in values { write(value, edit out) }
    }
  }
}
