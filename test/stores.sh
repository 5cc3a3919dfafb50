#!/bin/sh
# Runs programs that save and load as a user's would: one with a real folder, and one with a Literal.
set -e
folder=tmp/stores
rm -rf $folder
mkdir -p $folder

cat > $folder/on_disk.stet <<'END'
import codec
import io
import prolly { Config, Digest, ProllyMap, Store }

type Folder { path: Path }

fn Folder.block(self, digest: Digest) -> List<u8>? {
  io.read("{@path}/{codec.hex(digest)}") catch e {
    if e.reason is :missing { return none }
    fail e
  }
}

Folder is Store {
  fn has(edit self, digest: Digest) -> Bool fails io.Error { @block(digest) is not none }

  fn write(edit self, digest: Digest, take block: List<u8>) fails io.Error {
    io.save("{@path}/{codec.hex(digest)}", block)
  }
}

fn main() {
  var folder = Folder { path: "tmp/stores" }
  pairs = List.filled_by(100, n => (Int(n), Set.of([Int(n), 1000])))
  map = ProllyMap<Int, Set<Int>>.of_pairs(Config.standard(), pairs)
  if Env.args().size > 0 { return map.save(edit folder) }
  Console.print("{prolly.load(map.config, map.digest, digest => folder.block(digest)) == map}")
}
END

stet run $folder/on_disk.stet -- save
[ "$(stet run $folder/on_disk.stet)" = true ]

# A Literal saves with no error, but a program that loads one isn't built.
cat > $folder/literal.stet <<'END'
import prolly { Config, Digest, ProllyMap, Store }

type Printer {}

Printer is Store {
  fn has(edit self, _digest: Digest) -> Bool { false }
  fn write(edit self, _digest: Digest, take _block: List<u8>) { Console.print("written") }
}

fn main() {
  map = ProllyMap<Int, Literal>.of_pairs(Config.standard(), [(1, "tea")])
  var printer = Printer {}
  map.save(edit printer)
}
END

[ "$(stet run $folder/literal.stet)" = written ]
sed 's|^  map.save.*|  _ = prolly.load(map.config, map.digest, _ => none)|' $folder/literal.stet > $folder/literal_load.stet
stet run $folder/literal_load.stet 2>&1 | grep -q 'error: refused: This type contains a `Literal`'
