// Reads a tree from a store, whose blocks may be damaged or forged.

import codec
import ./blocks { Decoders }
import ./config { Config, Digest, max_rank }
import ./tree { Chunk, PartialBranch }

// An invalid block can't be decoded, doesn't match its digest, or isn't what the config builds.
pub type BadBlock = missing(Digest) | invalid(Digest)

BadBlock is Shown {
  fn text(self) -> LogLine {
    match self {
      :missing(digest) => "block {codec.hex(digest)} is missing"
      :invalid(digest) => "block {codec.hex(digest)} is invalid"
    }
  }
}

type Loader<K: Copy + Owned, V: Copy + Owned> {
  config: read Config<K, V>,
  decoders: read Decoders<K, V>,
  root: Digest,

  // All that has been read or found at hand. A forged tree may list a block any number of times,
  // and it's still only read and built once.
  chunks: Map<Digest, Chunk<K, V>> = Map(),
  children: Map<Digest, List<Digest>> = Map(),
}

pub fn load<K: Copy + Owned, V: Copy + Owned, E>(
  config: Config<K, V>,
  decoders: Decoders<K, V>,
  digest: Digest,
  read_block: fn(Digest) -> List<u8>? fails E,
  at_hand: Chunk<K, V>?,
) -> Chunk<K, V> fails BadBlock | E {
  var loader = Loader { config, decoders, root: digest }
  if at_hand is some(held) { loader.share(held, read_block) }
  root = loader.build(digest, 0, read_block)
  if not root.can_be_root() { fail BadBlock.invalid(digest) }
  root
}

// Reads a block, unless it's known already, and returns the digests of the children that it needs.
// There are none just if it's in `chunks`.
fn Loader.fetch<K: Copy + Owned, V: Copy + Owned, E>(
  edit self,
  digest: Digest,
  read_block: fn(Digest) -> List<u8>? fails E,
) -> List<Digest> fails BadBlock | E {
  if not (@chunks.has(digest) or @children.has(digest)) {
    block = read_block(digest) else fail BadBlock.missing(digest)
    decoded = blocks.decode(block, digest, @config, @decoders) else fail BadBlock.invalid(digest)
    match take decoded {
      :leaf(leaf) => @chunks[digest] = leaf
      :branch(children) => @children[digest] = children
    }
  }

  if @chunks.has(digest) { [] } else { @children[digest] }
}

// Finds the chunks that the wanted tree shares with the one at hand, before they'd be read. A block
// doesn't say which keys are under each child, so this matches digests, a level at a time. In both
// trees, it only goes below the branches that have no match.
fn Loader.share<K: Copy + Owned, V: Copy + Owned, E>(
  edit self,
  at_hand: Chunk<K, V>,
  read_block: fn(Digest) -> List<u8>? fails E,
) fails BadBlock | E {
  root_level = @find_root_level(at_hand, read_block)

  // The shorter tree waits at its root, until the other has come down to that level.
  var wanted = Set.of([@root]), held: List<read Chunk<K, V>> = [at_hand]
  for level in reverse 1..=max(root_level, at_hand.level) {
    held.retain(chunk => not wanted.has(chunk.hashed()))
    if level <= root_level {
      wanted = Set.of(wanted.keys().flat_map(digest => @fetch(digest, read_block)))
    }

    if level > at_hand.level { continue }
    for parent in replace(edit held, []) {
      for child in parent.children() {
        if wanted.has(child.hashed()) { @chunks[child.hashed()] = child }
        if child.level > 0 { held.push(child) }
      }
    }
  }
}

// Counts the levels down the wanted tree's right edge. Only a level's last chunk has no key that
// ends it, so if a chunk on that edge is at hand at all, it's on the right edge there too.
fn Loader.find_root_level<K: Copy + Owned, V: Copy + Owned, E>(
  edit self,
  at_hand: Chunk<K, V>,
  read_block: fn(Digest) -> List<u8>? fails E,
) -> Size fails BadBlock | E {
  var edge = some(at_hand)
  while edge is some(chunk) {
    @chunks[chunk.hashed()] = chunk
    edge = chunk.children().last()
  }

  var digest = @root
  for depth in 0..=max_rank {
    digest = @fetch(digest, read_block).last() else return depth + @chunks[digest].level
  }

  fail BadBlock.invalid(@root)
}

// Returns the chunk that's listed `depth` levels below the root. A branch is only judged against
// children that are good in themselves, so no good block is blamed for where it's listed.
fn Loader.build<K: Copy + Owned, V: Copy + Owned, E>(
  edit self,
  digest: Digest,
  depth: Size,
  read_block: fn(Digest) -> List<u8>? fails E,
) -> Chunk<K, V> fails BadBlock | E {
  decreases max_rank + 1 - depth

  // A root's level is the rank of one of its keys.
  if depth > max_rank { fail BadBlock.invalid(@root) }
  children = @fetch(digest, read_block)
  first = children.first() else return @chunks[digest]
  var partial = PartialBranch.new(@build(first, depth + 1, read_block))

  // Each child is checked before the next is built, or many could each copy the same long key.
  for listed in children[1..] {
    child = @build(listed, depth + 1, read_block)
    if not partial.add(child, @config) { fail BadBlock.invalid(digest) }
  }

  branch = partial.finish(@config) else fail BadBlock.invalid(digest)
  @chunks[digest] = branch
  branch
}
