// Loads blocks that nest deeply. A panic ends the program before its last line.
import bytes { Anywhere, Bytes }
import cursor
import prolly { BadBlock, Config, Digest }
import sha256

data Note is Bytes { tags: Set<Text> }

fn repeated(part: [u8], count: Size) -> List<u8> { List.filled(count, copy part).join([]) }

// A leaf with this value at the key 0, and its digest.
fn leaf_of(value: [u8]) -> (List<u8>, Digest) {
  var block: List<u8> = [2, 1, 0]
  cursor.put_length_prefixed(edit block, value)
  entry = sha256.sha256(concat([[1], u64(1).le_bytes(), [0], value]))
  (block, sha256.sha256(concat([[2], entry])))
}

fn is_invalid<V: Copy + Owned + Bytes<Anywhere>>(block: [u8], digest: Digest) -> Bool {
  _ = prolly.load(Config<Int, V>.standard(), digest, _ => block) catch e {
    return e is BadBlock(:invalid(named)) and named == digest
  }

  false
}

fn main() {
  for depth in [800, 1000, 100_000] {
    (block, digest) = leaf_of(repeated([98, 65, 108, 1], depth) + [98, 65, 105, 0])
    if not (is_invalid<Note>(block, digest) and is_invalid<Note>(block, [0; 32])) {
      panic("{depth} lists weren't called invalid")
    }
  }

  Console.print("done")
}
