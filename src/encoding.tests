import bytes { Tree }
import format
import json { Json }
import sorted { SortedMap }
import time
import type_parts { Refused }
import ./layouts { may_hold_nan }
import ./encoder_model
import ../tests/values { Added, ByHand, NewerCase, Older, OlderCase, kept_as }

// With so few items, generated collections are often equal.
type Few = red | green | blue

type Labels = distinct Set<Few>
type Figure = plain | tagged(List<Few>, Set<Few>) | counted(Map<Few, Bool>)
type Bag { items: Set<Few> }

Bag is StandIn {
  fn stand_in(self) -> Set<Few> { @items }
  fn from_stand_in(take items: Set<Few>) -> Bag? { Bag { items } }
}

type Draft { lists: Set<List<Few>>? }

Draft is StandIn {
  fn stand_in(self) -> Set<List<Few>>? { @lists }
  fn from_stand_in(take lists: Set<List<Few>>?) -> Draft? { Draft { lists } }
}

data Row { tags: Set<Few>, steps: List<Few> }

// Has a Set or a Map in each place that the format can have one, and lists beside them.
data Sample {
  renamed: Set<Few>,
  numbers: Set<u8>,
  rows: List<Row>,
  nested: Map<(Few, Int), Set<Few>>,
  pair: (List<Few>, Set<Few>),
  array: [Set<Few>; 1],
  maybe: Set<List<Few>>?,
  doubly: Set<List<Few>>??,
  boxed: Box<Set<Few>?>,
  shared: Frozen<Set<Few>>,
  labels: Labels,
  bag: Bag,
  draft: Draft?,
  shapes: List<Figure>,
}

Sample is Bytes { renamed as "other" }

// Fills every Set and Map from `members`, and every list from `steps`.
fn sample(members: [Few], steps: [Few]) -> Sample {
  set = Set.of(members)
  lists = Set.of(members.map(member => [member] + steps))
  Sample {
    renamed: set,
    numbers: Set.of(members.map(member => u8(Int(member)))),
    rows: [Row { tags: set, steps }, Row { tags: Set(), steps }],
    nested: Map.of(members, member => ((member, 0), set)),
    pair: (steps, set),
    array: [set],
    maybe: lists,
    doubly: some(some(lists)),
    boxed: Box.of(some(set)),
    shared: Frozen.of(set),
    labels: Labels(set),
    bag: Bag { items: set },
    draft: Draft { lists },
    shapes: [:plain, :tagged(steps, set), :counted(Map.of(members, member => (member, true)))],
  }
}

test "the order in which a Map or a Set was filled never shows" (
  members: List<Few>,
  steps: List<Few>,
) {
  expect encode(sample(members, steps)) == encode(sample(members.sorted_by(few => few.name), steps))
}

data Small {
  set: Set<List<Few>>?,
  doubly: Set<List<Few>>??,
  map: Map<Few, List<Few>>,
  shape: Figure,
  sets: List<Set<Few>>,
}

Small is Bytes

test "values have the same bytes just if they're equal" (a: Small, b: Small) {
  mixes = [
    a,
    Small { ..a, set: b.set },
    Small { ..a, doubly: b.doubly },
    Small { ..a, map: b.map },
    Small { ..a, shape: b.shape },
    Small { ..a, sets: b.sets },
  ]

  for mix in mixes { expect (encode(mix) == encode(a)) == (mix == a) }
}

test "the order of a list beside a Set, or inside one, still shows" {
  steps: List<Few> = [:red, :blue]
  (a, b) = (sample([:green], steps), sample([:green], steps.reversed()))
  mixes = [
    Sample { ..a, rows: b.rows },
    Sample { ..a, rows: a.rows.reversed() },
    Sample { ..a, pair: b.pair },
    Sample { ..a, maybe: b.maybe },
    Sample { ..a, doubly: b.doubly },
    Sample { ..a, draft: b.draft },
    Sample { ..a, shapes: b.shapes },
  ]

  for mix in mixes { expect encode(mix) != encode(a) }
}

test "a Map's keys stay with their values" {
  expect encode(Map.of_pairs([(1, 2), (3, 4)])) != encode(Map.of_pairs([(1, 4), (3, 2)]))
  expect encode(Map.of_pairs([(1, 2)])) != encode(Map.of_pairs([(2, 1)]))
}

type Newer = (Added<List<Int>>, NewerCase<List<Int>>)

fn passed_on(in_field: [Int], in_case: [Int]) -> List<u8> {
  newer: Newer = (Added { tags: Set(), added: in_field }, :added(in_case))
  encode(kept_as<(Older, OlderCase), Newer>(newer))
}

test "fields and cases that a type only passes on are kept as they are" {
  expect passed_on([1, 2], []) != passed_on([2, 1], [])
  expect passed_on([], [1, 2]) != passed_on([], [2, 1])
}

test "other types are written in Stet's format" (value: (Text, List<Int>, F64?)) {
  expect encode(value) == bytes.encode(value)
}

test "a Set inside JSON is refused" {
  expect layouts.needs_sorting(
    bytes.layout<List<json.AsText<List<Set<Int>>>>, Anywhere>
  ) fails Refused { .. }

  expect not layouts.needs_sorting(bytes.layout<List<json.AsText<List<Int>>>, Anywhere>)
}

// If the standard config accepts a type, its bytes have all that there is to a value.
fn expect_nothing_left_out<T: Bytes<Anywhere> + Equal + Owned>(value: T) {
  _ = layouts.needs_sorting(bytes.layout<T, Anywhere>) catch _ { return }
  expect bytes.try_decode<T>(bytes.encode(value)) == value
}

data InField<T> { part: T }
InField<T: Bytes<For>> is Bytes

type InCase<T> = empty | holding(Int, T)
InCase<T: Bytes<For>> is Bytes

fn expect_nothing_left_out_anywhere<T: Bytes<Anywhere> + Equal + Owned + Copy>(part: T) {
  expect_nothing_left_out(part)
  expect_nothing_left_out([part])
  expect_nothing_left_out([part].list())
  expect_nothing_left_out((0, some(part)))
  expect_nothing_left_out(Box.of(Frozen.of(part)))
  expect_nothing_left_out(Map.of_pairs([(0, part)]))
  expect_nothing_left_out(InField { part })
  expect_nothing_left_out(InCase.holding(0, InField { part }))
}

data Skipping { kept: Int, lost: Int = 0 }
Skipping is Bytes { skip lost }

type StandingIn { inner: Skipping }

StandingIn is StandIn {
  fn stand_in(self) -> Skipping { @inner }
  fn from_stand_in(take inner: Skipping) -> StandingIn? { StandingIn { inner } }
}

data OpenRecord is Bytes, Json { rest: bytes.Unknown }
type OpenVariant = none_yet | other(bytes.Unknown)
OpenVariant is Bytes, Json

test "no part of an accepted type is left out of its bytes" (skipping: Skipping, number: Int) {
  record = kept_as<OpenRecord, InField<Int>>(InField { part: number })
  variant = kept_as<OpenVariant, InCase<Int>>(:holding(0, number))
  match each(0..6) {
    0 => expect_nothing_left_out_anywhere(skipping)
    1 => expect_nothing_left_out_anywhere([StandingIn { inner: skipping }])
    2 => expect_nothing_left_out_anywhere(record)
    3 => expect_nothing_left_out_anywhere(variant)
    4 => expect_nothing_left_out_anywhere(json.AsText([record].list()))
    else => expect_nothing_left_out_anywhere(json.AsText(variant))
  }
}

type Carrier = (Set<Int>, OpenVariant, OpenRecord)

// Reads a case with `count` of this value, and a field with one, as a peer might send them.
fn carrying(members: [Int], name: Str, count: Size, value: [u8]) -> Carrier? {
  number = bytes.number_of_name(name).le_bytes()
  case = concat([[u8(192 + count)], number, List.filled(count, value).join([])])
  bytes.try_decode<Carrier>(concat([
    [99],
    bytes.encode(Set.of(members)),
    case,
    [129],
    number,
    value,
  ]))
}

// Each value that a reader accepts, of those that are any byte and then a run of `filler`.
fn short_values(filler: u8) -> List<List<u8>> {
  var values = List<List<u8>>()
  for first in 0..256 {
    for size in 0..=8 {
      values.push(concat([[u8(first)], List.filled(size, filler)]))
    }
  }

  values.filter(value => carrying([], "new", 1, value) is not none)
}

test "whatever a reader passes on is encoded, and hides no change" {
  (name, count) = (each("new", "other", "rest"), each(0..3))
  lists = List.filled(each(0, 1000), u8(97))
  values = short_values(each(1, 255))
  expect values.count(value => value.size > 1) >= 16  // Each sign has numbers of 1 to 8 bytes.
  for value in values {
    [one, refilled, smaller] = [[1, 2].list(), [2, 1], [1]].map(members => {
      carrying(members, name, count, lists + value) else panic("it has just been read")
    }) else panic("there are three")

    expect encode(one) != encode(smaller)
    expect encode(one) != encode((one.0, OpenVariant.none_yet, one.2))
    expect decode<Carrier>(encode(one)) is some(back) and encode(back) == encode(one)
    if Tree.read(bytes.encode(one)) is not none { expect encode(one) == encode(refilled) }
  }
}

type Cached { name: Text, score: F64 = 0.0 }

Cached is StandIn {
  fn stand_in(self) -> Text { @name }
  fn from_stand_in(take name: Text) -> Cached? { Cached { name } }
}

data Upgraded { kept: Int }

Upgraded is Bytes {
  version = 2
  fn upgrade(take earlier: Skipping) -> Upgraded { Upgraded { kept: earlier.kept } }
}

test "a type may have a cache behind a stand-in, or an earlier version that skipped a field" {
  expect encode([Cached { name: "tea", score: 1.0 }]) == encode([Cached { name: "tea" }])
  expect encode(Upgraded { kept: 1 }) != encode(Upgraded { kept: 2 })
}

// What the encoder writes for a tree that isn't sorted.
fn flatten(tree: Tree) -> List<u8> {
  (part, inside): (Part, List<Tree>) = match tree {
    :absent => (:absent, [])
    :int(number) => (:int(number), [])
    :large(number) => (:large(number), [])
    :f32(number) => (:f32(number), [])
    :f64(number) => (:f64(number), [])
    :raw(raw) => (:raw(raw), [])
    :list(items) => (:list(items.size), items)
    :record(fields) => (:record(fields.map(field => field.0)), fields.map(field => field.1))
    :case(name, values) => (:case(name, values.size), values)
  }

  var out = List<u8>()
  flat.put(part, edit out)
  out + inside.flat_map(flatten)
}

test "different trees are written differently" (a: Tree, b: Tree) {
  pairs: List<Tree> = [
    :list([a, b]),
    :list([:list([a]), b]),
    :list([:list([a, b])]),
    :list([:case(0, [a]), b]),
    :list([:case(0, [a, b])]),
    :list([:case(1, [a, b])]),
    :record([(0, a), (1, b)]),
    :record([(0, a), (2, b)]),
  ]

  expect Set.of(pairs.map(flatten)).size == pairs.size
}

test "each kind of single value shows in the bytes" {
  singles: List<Tree> = [
    :absent,
    :int(0),
    :int(1),
    :large(1 << 63),
    :large(u64.max_value()),
    :f32(0.0),
    :f32(1.0),
    :f64(0.0),
    :f64(-0.0),
    :raw([]),
    :raw([0]),
    :raw([1]),
  ]

  expect Set.of(singles.map(flatten)).size == singles.size
}

data Point is Bytes { x: F32 }
data Named is Bytes { name: Text }

test "only a type that's sure to have no float skips the test for a NaN" {
  expect may_hold_nan<F64> and may_hold_nan<(Int, List<F64>)> and may_hold_nan<List<Point>>
  expect may_hold_nan<List<Cached>> and may_hold_nan<List<Bag>>
  expect not (may_hold_nan<Text> or may_hold_nan<(Int, List<Text>)> or may_hold_nan<Named>)
}

fn expect_as_ever<T: Bytes<Anywhere>>(value: T) {
  expect encode(value) == encoder_model.encode(value)
}

test "a Set or a Map is written as it always was" (
  members: List<Few>,
  steps: List<Few>,
  small: Small,
) {
  expect_as_ever(sample(members, steps))
  expect_as_ever(small)
}

// What the encoder makes of any bytes, such as those that are kept or written by hand.
fn expect_read_as_a_tree(binary_bytes: [u8]) {
  schema = schema_for<Labels> else panic("it has a Set")
  var sorter = Sorter { schema, input: binary.Reader.new(binary_bytes) }, out = List<u8>()
  sorter.put(:untyped, edit out) catch _ {
    expect Tree.read(binary_bytes) is none
    return
  }

  written = if sorter.input.is_at_end() { some(out) } else { none }
  expect written == Tree.read(binary_bytes).map(tree => encoder_model.flatten(tree))
}

// Each kind of value, with counts that take up the header and more, and the ends of each width.
fn values_of_each_kind() -> List<List<u8>> {
  [
    bytes.encode(
      (Int.min_value(), u64.max_value(), F32(1.5), 0.0 / 0.0, "tea", Int.of(u64.max_value()))
    ),
    bytes.encode(
      ([256], [65_536], [u64.max_value(), 0], [-1], [-129], [-32_769], [Int.min_value()])
    ),
    bytes.encode(([F32(1.5)], [2.5], List<F64>(), List.filled(24, InCase<Int>.empty))),
    bytes.encode([
      InField { part: [InField { part: InCase.holding(1, 2) }] },
      InField { part: [InField { part: InCase<Int>.empty }] },
    ]),
    [160, 0],
  ]
}

test "bytes are read just as a Tree's are, whatever one byte is changed to" {
  for binary_bytes in values_of_each_kind() {
    for at in 0..binary_bytes.size {
      expect_read_as_a_tree(binary_bytes[..at])
      for byte in 0..256 {
        var changed = copy binary_bytes
        changed[at] = u8(byte)
        expect_read_as_a_tree(changed)
      }
    }
  }
}

test "any bytes are read just as a Tree's are" (binary_bytes: List<u8>) {
  expect_read_as_a_tree(binary_bytes)
}

test "bytes are too deep just if a Tree's are" {
  level: List<u8> = each([97], [129, 1, 1], [193, 1, 1], [161, 1, 1, 1])
  innermost: List<u8> = each([0], [96], [233, 1, 1, 1], [160, 1, 1, 1])
  expect_read_as_a_tree(List.filled(each(998..=1000), level).join([]) + innermost)
}

// Tries a value by itself, and beside a Set and inside a Map, where it's written another way.
fn expect_decodes<T: Bytes<Anywhere> + Owned + Copy>(value: T) {
  binary_bytes = bytes.encode(value)
  expect_as_ever((value, Set.of([2, 1])))
  expect_as_ever(Map.of_pairs([(0, value)]))
  expect decode<T>(encode(value)) is some(alone) and bytes.encode(alone) == binary_bytes
  expect decode<(T, Set<Int>)>(encode((value, Set.of([2, 1])))) is some((beside, _))
    and bytes.encode(beside) == binary_bytes
  expect decode<Map<Int, T>>(encode(Map.of_pairs([(0, value)]))) is some(map)
    and bytes.encode(map[0]) == binary_bytes
}

test "a Set or a Map is decoded wherever it is" (
  members: List<Few>,
  steps: List<Few>,
  small: Small,
) {
  expect decode<Sample>(encode(sample(members, steps))) == sample(members, steps)
  expect decode<Small>(encode(small)) == small
}

type Weight = distinct F32
type Price = Decimal(2)

data Numbers is Bytes {
  singles: (Int, u64, i128, F32, F64, Bool, Char, Price, Duration, Text),
  integers: (List<Int>, List<u64>, List<u8>, List<i8>, List<u16>, List<i128>, [Int; 2]),
  floats: (List<F32>, List<F64>, List<Weight>, [F64; 2], List<List<F64>>),
  others: (List<Bool>, List<Char>, List<Price>, List<Duration>, Deque<Int>),
  unpacked: (List<Box<Int>>, List<F64?>, List<Point>),
  doubly: List<Int>??,
  case: InCase<List<Int>>,
}

test "each kind of number and list is decoded" (numbers: Numbers) { expect_decodes(numbers) }

test "the ends of each kind of list are decoded" {
  expect_decodes((List<Int>(), List<F32>(), List<F64>(), List<Text>(), List<Point>()))
  expect_decodes(([u64.max_value(), 0], [Int.min_value(), Int.max_value()], [-0.0, 0.0 / 0.0]))
  expect_decodes(List.filled(each(23, 24, 255, 256, 65_536), (1000, [1000])))
}

data Versioned { sizes: List<Int> }

Versioned is Bytes {
  is_saved = true
  version = 2
  fn upgrade(take earlier: Skipping) -> Versioned { Versioned { sizes: [earlier.kept] } }
}

table Coin | cents: Int {
  dime     | 10
  eagle    | 1000
}

Coin is Bytes {
  fn written_as(self) -> Int { @cents }
}

test "types that have their own ways to be written are decoded" {
  sizes: List<Int> = [1000, -1]
  expect_decodes(Versioned { sizes })
  expect_decodes([Coin.eagle, :dime])
  expect_decodes([Cached { name: "tea" }])
  expect_decodes(json.AsText(sizes))
  expect_decodes(json.decode<json.Tree>(`{"b":[1,2.5],"a":null}`))
  expect_decodes(time.Date.read("2027-01-06"))
  expect_decodes(InField { part: format.Flat(InField { part: (sizes, Set.of([1])) }) })

  var ordered = SortedMap<Int, List<Int>>()
  for key in [-1000, -1, 0, 256, 511, 512] { _ = ordered.put(key, sizes) }
  expect_decodes(ordered)
}

test "a type whose line is written by hand is decoded" {
  expect_decodes(ByHand<Text> { inner: "tea" })
  expect_decodes(ByHand { inner: (1000, 2000) })
  expect_decodes(ByHand { inner: InField { part: ([1000, 2000], List<Text>()) } })
  expect_decodes(ByHand { inner: ([1.5], List<F64>()) })
}

// A load encodes what it has decoded, so neither may panic.
fn expect_no_panic<T: Bytes<Anywhere> + Owned>(value: T) {
  encoded = encode(value)
  for at in 0..encoded.size {
    expect decode<T>(encoded[..at]) is none
    for byte in concat([[0, 1, 2, 3, 31, 96, 224, 255], "-iufdblrc"]) {
      var damaged = copy encoded
      damaged[at] = byte
      if decode<T>(damaged) is some(other) { _ = encode(other) }
    }
  }
}

test "damaged bytes cause no panic" {
  expect_no_panic(sample([:red], [:blue]))
  expect_no_panic(carrying([1, 2], "new", 2, bytes.encode((1, [1000, 2]))) else panic("it's kept"))
}

test "bytes that claim a great depth or length are refused" {
  nested = List.filled(100_000, bytes.encode(("l", 1))).join([])
  expect decode<Carrier>(nested + bytes.encode(("i", 0))) is none
  expect decode<Carrier>(bytes.encode(("l", Int.max_value()))) is none
  expect decode<Carrier>(bytes.encode(("c", 0, Int.max_value()))) is none
}

data Outline is Bytes { tags: Set<Int>, children: List<Outline> }

test "a type that contains itself is never sorted, so no bytes make its decoder recurse" {
  expect schema_for<Outline> is none
}
