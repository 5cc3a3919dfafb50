// A save's check compares stored functions, which each platform has its own way to do.
import bytes { Bytes }
import local/prolly { Config, Digest, ProllyMap, Store }

data Series is Bytes { points: Map<Int, Text> } where points.keys().is_sorted()

type Bin {}

Bin is Store {
  fn has(edit self, _digest: Digest) -> Bool { false }
  fn write(edit self, _digest: Digest, take _block: List<u8>) {}
}

fn main() {
  series = Series { points: Map.of_pairs([(511, "a"), (512, "b")]) }
  var bin = Bin {}
  ProllyMap<Int, Series>.of_pairs(Config.standard(), [(0, series)]).save(edit bin) catch _ {
    return Console.print("done")
  }

  panic("a series that wouldn't load was saved")
}
