#!/bin/sh
# Follows README.md as a new user would. `stet add` checks things that none of stet's commands check
# in this folder, not even a release.
. test/helpers/project.sh
add_package "$package"

# Each example says what it prints in the comments beside its prints.
for number in $(seq "$(grep -c '^```stet' "$package/README.md")"); do
  use_example "$number"
  sed -n 's|.*Console.print.*  // ||p' src/main.stet | awk '{ gsub(/, and then /, "\n") } 1' | expect_output
  cat "$folder/printed" >> "$folder/all"
done

printf '%s\n' '120 false' 'dropped 3 of 6' docs/a src0 'removed jam; tea went from 2 to 3' true \
  'egg 6' 'tea 5' true 'buy tea' 'read 3 of 70 blocks' true '1 change' | diff - "$folder/all"

# Records with a Set and a Map go through the package's own reader, which no example above reaches.
cat > src/main.stet <<'END'
import bytes { Bytes }
import codec
import sha256
import local/prolly { BadBlock, Config, Digest, ProllyMap, Store }

data Note is Bytes { title: Text, tags: Set<Text>, counts: Map<Text, Int> }
type Notes = ProllyMap<Text, Note>
type Shelf { blocks: Map<Digest, List<u8>> = Map() }

Shelf is Store {
  fn has(edit self, digest: Digest) -> Bool { @blocks.has(digest) }
  fn write(edit self, digest: Digest, take block: List<u8>) { @blocks[digest] = block }
}

fn note(n: Int) -> Note {
  Note { title: "t{n}", tags: Set.of(["a", "b{n}"]), counts: Map.of_pairs([("x", n)]) }
}

fn is_blamed(notes: Notes, shelf: Shelf, leaf: Digest) -> Bool {
  _ = prolly.load(notes.config, notes.digest, digest => shelf.blocks.get(digest)) catch e {
    return e is BadBlock(:invalid(digest)) and digest == leaf
  }

  false
}

fn main() {
  notes = Notes.of_pairs(Config.standard(), List.filled_by(100, n => ("note {n}", note(n))))
  var shelf = Shelf {}
  notes.save(edit shelf)
  saved = shelf.blocks.values().sorted()
  Console.print("digest {codec.hex(notes.digest)}")
  Console.print("{saved.size} blocks {codec.hex(sha256.sha256(saved.join([])))}")
  Console.print("{prolly.load(notes.config, notes.digest, digest => shelf.blocks.get(digest)) == notes}")

  var tried = 0, blamed = 0
  for leaf in notes.chunks().filter(chunk => chunk.level == 0).map(chunk => chunk.digest) {
    for at in 0..shelf.blocks[leaf].size {
      for bits in [u8(1), 2, 4, 8, 16, 32, 64, 128, 255] {
        shelf.blocks[leaf][at] ^= bits
        tried += 1
        if is_blamed(notes, shelf, leaf) { blamed += 1 }
        shelf.blocks[leaf][at] ^= bits
      }
    }
  }

  Console.print("{blamed} of {tried} changes to a leaf's byte are blamed on that leaf")
}
END

# Both hashes are from the first version that could save, so never record them again from newer code.
expect_output <<'END'
digest 3134b26911ffb5bf7318a9e7d5f1f60dcf8aab1c8d51c789195f46e11aea638a
9 blocks 36c78c12a8ed1d36f1670d04435bb929b611ef3fdc16c93a14fdd9ebd19a9478
true
73386 of 73386 changes to a leaf's byte are blamed on that leaf
END
