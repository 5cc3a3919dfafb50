// A store in memory, and the maps that the tests of saving and loading share.
import bytes { Anywhere, Bytes }
import prolly { Config, Decoders, Digest, ProllyMap, Store }
import ./model { Pair }

pub data Outage {}

// It fails the test that overwrites a block.
pub data MemoryStore {
  blocks: Map<Digest, List<u8>> = Map(),
  questions: Int = 0,
  writes: Int = 0,

  // Which question and which write fail, counting from 1.
  failing_question: Int? = none,
  failing_write: Int? = none,
}

pub MemoryStore is Store {
  fn has(edit self, digest: Digest) -> Bool fails Outage {
    @questions += 1
    if @questions == @failing_question { fail Outage {} }
    @blocks.has(digest)
  }

  fn write(edit self, digest: Digest, take block: List<u8>) fails Outage {
    @writes += 1
    if @writes == @failing_write { fail Outage {} }
    expect not @blocks.has(digest)
    @blocks[digest] = block
  }
}

// Saves a map, and returns how many blocks that wrote.
pub fn MemoryStore.add<K: Copy + Owned, V: Copy + Owned>(
  edit self,
  map: ProllyMap<K, V>,
) -> ignorable Int {
  @questions = 0
  @writes = 0
  map.save(edit self)
  @writes
}

pub fn store_of<K: Copy + Owned, V: Copy + Owned>(map: ProllyMap<K, V>) -> MemoryStore {
  var store = MemoryStore {}
  store.add(map)
  store
}

// Loads a version whose config has the standard encoders.
pub fn MemoryStore.load<K: Copy + Owned + Bytes<Anywhere>, V: Copy + Owned + Bytes<Anywhere>>(
  self,
  digest: Digest,
  config: Config<K, V>,
  at_hand: ProllyMap<K, V>? = none,
) -> ProllyMap<K, V> {
  prolly.load(config, digest, wanted => @blocks.get(wanted), at_hand)
}

pub fn reloaded<V: Copy + Owned + Bytes<Anywhere>>(map: ProllyMap<Int, V>) -> ProllyMap<Int, V> {
  store_of(map).load(map.digest, map.config)
}

pub fn with_value<V: Copy + Owned + Bytes<Anywhere>>(value: V) -> ProllyMap<Int, V> {
  ProllyMap.of_pairs(Config.standard(), [(0, value)])
}

// The digests that a block lists, going by the layout in README.md.
pub fn children_in(block: [u8]) -> List<Digest> {
  if block[0] != 3 { return [] }
  block[1..].chunks(32).map(part => {
    var digest: Digest = [0; 32]
    for at, byte in part { digest[at] = byte }
    digest
  })
}

// What a save trusts: the store has all that's beneath each of its chunks.
pub fn MemoryStore.has_no_gap(self) -> Bool {
  @blocks.all((_, block) => children_in(block).all(child => @blocks.has(child)))
}

pub type Texts = ProllyMap<Text, Text>

fn is_before(a: Text, b: Text) -> Bool { a < b }
fn to_utf8(text: Text) -> List<u8> { copy text.bytes }
fn text_of(encoded: [u8]) -> Text? { encoded.utf8() }

pub const from_utf8 = Decoders<Text, Text> { decode_key: text_of, decode_value: text_of }
pub const as_utf8 = Config<Text, Text> { is_before, encode_key: to_utf8, encode_value: to_utf8 }

pub fn pairs_of_a() -> List<(Text, Text)> { List.filled_by(4096, n => ("n{n}", "0")) }
pub fn map_a() -> Texts { Texts.of_pairs(as_utf8, pairs_of_a()) }
pub fn map_b() -> Texts { Texts.of_pairs(as_utf8, pairs_of_a() + [("n7", "1")]) }

// A map that was loaded, and the blocks that were read for it.
pub data Loaded { map: Texts, reads: Set<Digest> }

// It fails the test that reads a block twice.
pub fn MemoryStore.load_texts(
  self,
  digest: Digest,
  config: Config<Text, Text> = as_utf8,
  at_hand: Texts? = none,
  decoders: Decoders<Text, Text> = from_utf8,
) -> Loaded {
  var reads = Set<Digest>()
  map = prolly.load_with(config, decoders, digest, wanted => {
    expect reads.add(wanted)
    @blocks.get(wanted)
  }, at_hand)

  Loaded { map, reads }
}

// A pair's entries as text, with its hash and chunk size.
pub fn texts_of(pair: Pair) -> Texts {
  config = Config { ..as_utf8, hash: pair.map.config.hash, chunk_size: pair.map.config.chunk_size }
  Texts.of_pairs(config, pair.map.scan().map(entry => ("{entry.key}", "{entry.value}")))
}

pub fn digests_of<K: Copy + Owned, V: Copy + Owned>(map: ProllyMap<K, V>) -> Set<Digest> {
  Set.of(map.chunks().map(chunk => chunk.digest))
}
