// Reads a tree from a store, whose blocks may be damaged or forged.

import codec
import ./blocks { Decoders }
import ./config { Config, Digest, max_rank }
import ./tree { Chunk, PartialBranch }

// An invalid block can't be decoded, doesn't match its digest, or isn't what the config builds.
pub type BadBlock = missing(Digest) | invalid(Digest)

BadBlock is Shown {
  fn text(self) -> LogLine {
    match self {
      :missing(digest) => "block {codec.hex(digest)} is missing"
      :invalid(digest) => "block {codec.hex(digest)} is invalid"
    }
  }
}

type Loader<K: Copy + Owned, V: Copy + Owned> {
  config: read Config<K, V>,
  decoders: read Decoders<K, V>,
  root: Digest,

  // All that has been read. A forged tree may list a block any number of times, and it's still only
  // read and built once.
  chunks: Map<Digest, Chunk<K, V>> = Map(),
  children: Map<Digest, List<Digest>> = Map(),
}

pub fn load<K: Copy + Owned, V: Copy + Owned, E>(
  config: Config<K, V>,
  decoders: Decoders<K, V>,
  digest: Digest,
  read_block: fn(Digest) -> List<u8>? fails E,
) -> Chunk<K, V> fails BadBlock | E {
  var loader = Loader { config, decoders, root: digest }
  root = loader.build(digest, 0, read_block)
  if not root.can_be_root() { fail BadBlock.invalid(digest) }
  root
}

// Reads a block, unless it's known already. Its digest is then in `chunks` or in `children`.
fn Loader.fetch<K: Copy + Owned, V: Copy + Owned, E>(
  edit self,
  digest: Digest,
  read_block: fn(Digest) -> List<u8>? fails E,
) fails BadBlock | E {
  if @chunks.has(digest) or @children.has(digest) { return }
  block = read_block(digest) else fail BadBlock.missing(digest)
  decoded = blocks.decode(block, digest, @config, @decoders) else fail BadBlock.invalid(digest)
  match take decoded {
    :leaf(leaf) => @chunks[digest] = leaf
    :branch(children) => @children[digest] = children
  }
}

// Returns the chunk that's listed `depth` levels below the root. A branch is only judged against
// children that are good in themselves, so no good block is blamed for where it's listed.
fn Loader.build<K: Copy + Owned, V: Copy + Owned, E>(
  edit self,
  digest: Digest,
  depth: Size,
  read_block: fn(Digest) -> List<u8>? fails E,
) -> Chunk<K, V> fails BadBlock | E {
  decreases max_rank + 1 - depth

  // A root's level is the rank of one of its keys.
  if depth > max_rank { fail BadBlock.invalid(@root) }
  @fetch(digest, read_block)
  if @chunks.get(digest) is some(chunk) { return chunk }

  children = copy @children[digest]
  first = children.first() else fail BadBlock.invalid(digest)
  var partial = PartialBranch.new(@build(first, depth + 1, read_block))

  // Each child is checked before the next is built, or many could each copy the same long key.
  for listed in children[1..] {
    child = @build(listed, depth + 1, read_block)
    if not partial.add(child, @config) { fail BadBlock.invalid(digest) }
  }

  branch = partial.finish(@config) else fail BadBlock.invalid(digest)
  @chunks[digest] = branch
  branch
}
