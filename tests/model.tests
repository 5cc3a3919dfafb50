// A slow, plain version of the map, for the other tests to compare it with.
import prolly { ChunkInfo, Config, Digest, Bound, Entry, KeyRange, ProllyMap }
import sha256
import splitmix

// With so few keys and values, random steps often meet.
pub type SmallKey = Int where 0 <= it < 48
pub type SmallValue = Int where 0 <= it < 3

pub type Step =
  | put(SmallKey, SmallValue)
  | remove(SmallKey)
  | fill(SmallKey, SmallKey)
  | clear(SmallKey, SmallKey)

// Each salt gives the same keys another tree, and small chunks make it a tall one.
pub type SmallChunk = Int where 2 <= it <= 5
pub data Setup { salt: u8, chunk_size: SmallChunk }

pub fn Setup.config(self) -> Config<Int, Int> {
  Config<Int, Int> { ..Config.standard(), hash: salted(_, @salt), chunk_size: @chunk_size }
}

fn salted(message: [u8], salt: u8) -> Digest { sha256.hmac_bytes([salt], message) }

pub type Ordering = natural | reversed | neighbors_tied | strangers_tied

// Keys are ordered by their places, so those that share one are spellings of the same key.
pub fn Ordering.place(self, key: Int) -> Int {
  match self {
    :natural => key
    :reversed => -key
    :neighbors_tied => key.floor_div(2)
    :strangers_tied => (7 * key).floor_mod(17)
  }
}

fn is_before(a: Int, b: Int, ordering: Ordering) -> Bool { ordering.place(a) < ordering.place(b) }

// The entry at each place.
pub type Model = Map<Int, Entry<Int, Int>>

// A map, and a plain Map that has had the same edits.
pub data Pair { map: ProllyMap<Int, Int>, ordering: Ordering, model: Model = Map() }

pub fn Pair.of(
  take config: Config<Int, Int>,
  steps: [Step],
  ordering: Ordering = :natural,
) -> Pair {
  if ordering is not :natural { config.is_before = is_before(_, _, ordering) }
  Pair { map: ProllyMap.new(config), ordering }.after(steps)
}

pub fn Pair.entry_at(self, key: Int) -> Entry<Int, Int>? { @model.get(@ordering.place(key)) }

pub fn Pair.after(self, steps: [Step]) -> Pair {
  var pair = self
  for step in steps {
    match step {
      :put(key, value) => pair.put(key, value)
      :remove(key) => pair.remove(key)
      :fill(a, b) => for key in min(a, b)..=max(a, b) { pair.put(key, 0) }
      :clear(a, b) => for key in a..=b { pair.remove(key) }
    }
  }

  pair
}

fn Pair.put(edit self, key: Int, value: Int) {
  expect @map.put(key, value) == @entry_at(key)?.value
  @model[@ordering.place(key)] = Entry { key, value }
}

fn Pair.remove(edit self, key: Int) {
  expect @map.remove(key) == @model.swap_remove(@ordering.place(key))?.value
}

pub fn Pair.remove_range(edit self, range: SmallRange) {
  doomed = @model.values().filter(entry => range.has(entry.key, @ordering))
  expect @map.remove_range(range.keys()) == doomed.size
  for entry in doomed { _ = @model.swap_remove(@ordering.place(entry.key)) }
}

pub fn expect_agreement(pair: Pair) {
  expect pair.map.size == pair.model.size and pair.map.is_empty() == pair.model.is_empty()
  for key in -1..=48 {
    value = pair.entry_at(key)?.value
    expect pair.map.get(key) == value and pair.map.has(key) == (value is not none)
  }

  chunks = chunks_of(pair.model, pair.map.config)
  expect pair.map.chunks() == chunks and pair.map.digest == chunks[0].digest
}

// A map for each set of the first `count` keys. The bits of its position say which keys it has.
pub fn subsets(config: Config<Int, Int>, count: Size) -> List<Pair> {
  List.filled_by(1 << count, set => {
    keys = List.filled_by(count, key => key).filter(key => (set >> key) & 1 == 1)
    Pair.of(config, keys.map(key => Step.put(key, 0)))
  })
}

pub fn entries_of(model: Model) -> List<Entry<Int, Int>> {
  model.keys().sorted().map(place => model[place])
}

pub type Edge = open | including(SmallKey) | excluding(SmallKey)
pub data SmallRange { low: Edge, high: Edge }

pub fn SmallRange.keys(self) -> KeyRange<Int> {
  KeyRange { low: @low.bound(), high: @high.bound() }
}

fn Edge.bound(self) -> Bound<Int> {
  match self {
    :open => :unbounded
    :including(key) => :including(key)
    :excluding(key) => :excluding(key)
  }
}

pub fn SmallRange.has(self, key: Int, ordering: Ordering) -> Bool {
  place = ordering.place(key)
  least = match @low {
    :open => place
    :including(low) => ordering.place(low)
    :excluding(low) => ordering.place(low) + 1
  }

  most = match @high {
    :open => place
    :including(high) => ordering.place(high)
    :excluding(high) => ordering.place(high) - 1
  }

  least <= place <= most
}

// An entry or a chunk, and the rank of the key that ends it.
data Part { digest: Digest, rank: Int }

// Builds the tree from nothing, by cutting the sorted entries into leaves, the leaves into
// branches, and so on until one chunk is left.
pub fn chunks_of(model: Model, config: Config<Int, Int>) -> List<ChunkInfo> {
  var parts = entries_of(model).map(entry => part_of(entry, config))
  var chunks = List<ChunkInfo>(), level = 0
  loop {
    var groups: List<List<Part>> = [[]]
    for each_part in parts {
      groups[groups.size - 1].push(each_part)
      if each_part.rank > level { groups.push([]) }
    }

    parts = groups.map(group => {
      var message: List<u8> = [if level == 0 { 2 } else { 3 }]
      for member in group { message.extend(member.digest) }
      Part { digest: config.hash(message), rank: group.last()?.rank else 0 }
    })

    row = List.filled_by(groups.size, i => ChunkInfo {
      level,
      size: groups[i].size,
      digest: parts[i].digest,
    })

    chunks = row + chunks
    if groups.size == 1 { return chunks }
    level += 1
  }
}

fn part_of(entry: Entry<Int, Int>, config: Config<Int, Int>) -> Part {
  key = config.encode_key(entry.key)
  key_digest = config.hash(concat([[0], key]))
  var number: u64 = 0, rank = 0
  for word in key_digest.chunks(8) { number = splitmix.mix(number ^ word.load_le64(0)) }
  var next = i128(number) + 1
  while next % config.chunk_size == 0 {
    next /= config.chunk_size
    rank += 1
  }

  message = concat([[1], u64(key.size).le_bytes(), key, config.encode_value(entry.value)])
  Part { digest: config.hash(message), rank }
}

// A config in which "Tea" and "tea" are the same key.
pub fn ignoring_case() -> Config<Text, Int> {
  Config<Text, Int> { ..Config.standard(), is_before: is_before_in_lower_case, chunk_size: 2 }
}

pub fn is_before_in_lower_case(a: Text, b: Text) -> Bool { a.lower_ascii() < b.lower_ascii() }
pub fn is_after(a: Text, b: Text) -> Bool { a > b }

// This isn't strict, so a map has to refuse it.
pub fn is_at_most(a: Text, b: Text) -> Bool { a <= b }
