// Reads a tree from a store, whose blocks may be damaged or forged.

import codec
import ./blocks { Decoders }
import ./config { Config, Digest, max_rank }
import ./tree { Chunk, PartialBranch }

// An invalid block can't be decoded, doesn't match its digest, or isn't what the config builds.
pub type BadBlock = missing(Digest) | invalid(Digest)

BadBlock is Shown {
  fn text(self) -> LogLine {
    match self {
      :missing(digest) => "block {codec.hex(digest)} is missing"
      :invalid(digest) => "block {codec.hex(digest)} is invalid"
    }
  }
}

type Loader<K: Copy + Owned, V: Copy + Owned> {
  config: read Config<K, V>,
  decoders: read Decoders<K, V>,
  root: Digest,

  // All that has been read or found at hand. A forged tree may list a block any number of times,
  // and it's still only read and built once.
  chunks: Map<Digest, Chunk<K, V>> = Map(),
  children: Map<Digest, List<Digest>> = Map(),
}

// Each chunk that it has is as it would be in a map's tree.
spec fn Loader.is_valid(self) -> Bool {
  opaque
  tree.is_order(@config) and every _, chunk in @chunks { chunk.is_subtree(@config) }
}

pub fn load<K: Copy + Owned, V: Copy + Owned, E>(
  config: Config<K, V>,
  decoders: Decoders<K, V>,
  digest: Digest,
  read_block: fn(Digest) -> List<u8>? fails E,
  at_hand: Chunk<K, V>?,
) -> Chunk<K, V> fails BadBlock | E {
  spec can_load = tree.is_order(config)
    and if at_hand is some(held) { held.is_subtree(config) } else { true }

  claim if succeeds { result.digest == digest }
  claim if succeeds and can_load { result.is_sound(config) }

  var loader = Loader { config, decoders, root: digest }
  prove if can_load { loader.is_valid() }
  if at_hand is some(held) { loader.share(held, read_block) }
  prove if can_load { loader.is_valid() }
  root = loader.build(digest, 0, read_block)

  // Each block has matched its digest. This shows that what was built from them does too.
  if root.digest != digest or not root.can_be_root() { fail BadBlock.invalid(digest) }
  proof if can_load { tree.root_is_sound(root, config) }
  root
}

// Reads a block, unless it's known already, and returns the digests of the children that it needs.
// There are none just if it's in `chunks`.
fn Loader.fetch<K: Copy + Owned, V: Copy + Owned, E>(
  edit self,
  digest: Digest,
  read_block: fn(Digest) -> List<u8>? fails E,
) -> List<Digest> fails BadBlock | E {
  claim identical(@config, old @config)
  claim if (old self).is_valid() { @is_valid() }

  if not (@chunks.has(digest) or @children.has(digest)) {
    block = read_block(digest) else fail BadBlock.missing(digest)
    decoded = blocks.decode(block, digest, @config, @decoders) else fail BadBlock.invalid(digest)
    match take decoded {
      :leaf(leaf) => {
        // Without this step, the proof takes minutes.
        spec before = self
        spec added = leaf
        @chunks[digest] = leaf
        proof if before.is_valid() { stays_valid(before, self, added) }
      }
      :branch(children) => @children[digest] = children
    }
  }

  if @chunks.has(digest) { [] } else { @children[digest] }
}

// Finds the chunks that the wanted tree shares with the one at hand, before they'd be read. A block
// doesn't say which keys are under each child, so this matches digests, a level at a time. In both
// trees, it only goes below the branches that have no match.
fn Loader.share<K: Copy + Owned, V: Copy + Owned, E>(
  edit self,
  at_hand: Chunk<K, V>,
  read_block: fn(Digest) -> List<u8>? fails E,
) fails BadBlock | E {
  spec can_share = (old self).is_valid() and at_hand.is_subtree(old @config)

  claim identical(@config, old @config)
  claim if can_share { @is_valid() }

  root_level = @find_root_level(at_hand, read_block)

  // The shorter tree waits at its root, until the other has come down to that level.
  var wanted = Set.of([@root]), held: List<Chunk<K, V>> = [at_hand]
  for level in reverse 1..=max(root_level, at_hand.level) {
    invariant identical(@config, old @config)
    invariant if can_share { @is_valid() and tree.are_subtrees(held, @config) }

    spec row = held
    held.retain(chunk => not wanted.has(chunk.hashed()))
    proof if can_share { tree.some_are_subtrees(held, row, @config) }
    if level <= root_level {
      wanted = Set.of(wanted.keys().flat_map(digest => @fetch(digest, read_block)))
    }

    prove if can_share { @is_valid() }
    if level > at_hand.level { continue }
    shared = held.flat_map(parent => parent.children().filter(child => wanted.has(child.hashed())))
    branches = held.flat_map(parent => parent.children().filter(child => child.level > 0))
    proof if can_share {
      tree.some_children_are_subtrees(shared, held, @config)
      tree.some_children_are_subtrees(branches, held, @config)
    }

    held = branches
    for child in shared {
      invariant identical(@config, old @config)
      invariant if can_share { @is_valid() }

      spec before = self
      @chunks[child.hashed()] = child
      proof if can_share { stays_valid(before, self, child) }
    }
  }
}

// Counts the levels down the wanted tree's right edge. Only a level's last chunk has no key that
// ends it, so if a chunk on that edge is at hand at all, it's on the right edge there too.
fn Loader.find_root_level<K: Copy + Owned, V: Copy + Owned, E>(
  edit self,
  at_hand: Chunk<K, V>,
  read_block: fn(Digest) -> List<u8>? fails E,
) -> Size fails BadBlock | E {
  spec can_share = (old self).is_valid() and at_hand.is_subtree(old @config)

  claim identical(@config, old @config)
  claim if can_share { @is_valid() }

  var edge = some(at_hand)
  while edge is some(chunk) {
    invariant if can_share {
      @is_valid() and if edge is some(next) { next.is_subtree(@config) }
    }

    proof if can_share { tree.children_are_subtrees(chunk, @config) }
    spec before = self
    @chunks[chunk.hashed()] = chunk
    proof if can_share { stays_valid(before, self, chunk) }
    edge = chunk.children().last()
  }

  var digest = @root
  for depth in 0..=max_rank {
    invariant if can_share { @is_valid() }

    digest = @fetch(digest, read_block).last() else return depth + @chunks[digest].level
  }

  fail BadBlock.invalid(@root)
}

// Returns the chunk that's listed `depth` levels below the root. A branch is only judged against
// children that are good in themselves, so no good block is blamed for where it's listed.
fn Loader.build<K: Copy + Owned, V: Copy + Owned, E>(
  edit self,
  digest: Digest,
  depth: Size,
  read_block: fn(Digest) -> List<u8>? fails E,
) -> Chunk<K, V> fails BadBlock | E {
  decreases max_rank + 1 - depth
  claim identical(@config, old @config)
  claim if succeeds and (old self).is_valid() { @is_valid() and result.is_subtree(@config) }

  // A root's level is the rank of one of its keys.
  if depth > max_rank { fail BadBlock.invalid(@root) }
  children = @fetch(digest, read_block)
  first = children.first() else return @chunks[digest]
  var partial = PartialBranch.new(@build(first, depth + 1, read_block))

  // Each child is checked before the next is built, or many could each copy the same long key.
  for listed in children[1..] {
    invariant identical(@config, old @config)
    invariant if (old self).is_valid() { @is_valid() and partial.is_valid(@config) }

    child = @build(listed, depth + 1, read_block)
    if not partial.add(child, @config) { fail BadBlock.invalid(digest) }
  }

  branch = partial.finish(@config) else fail BadBlock.invalid(digest)
  spec before = self
  @chunks[digest] = branch
  proof if (old self).is_valid() { stays_valid(before, self, branch) }
  branch
}

proof fn stays_valid<K: Copy + Owned, V: Copy + Owned>(
  before: Loader<K, V>,
  after: Loader<K, V>,
  added: Chunk<K, V>,
) {
  require before.is_valid(), added.is_subtree(before.config), identical(after.config, before.config)
  require every digest, chunk in after.chunks {
    identical(chunk, added) or identical(before.chunks.get(digest), some(chunk))
  }

  claim after.is_valid()
}
