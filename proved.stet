// Generic code is proved for the types that it's given. This file gives it Int keys and values,
// with any config. Nothing imports it.
import ./prolly { Change, Config, ProllyMap }

pub fn use_each_method(config: Config<Int, Int>, key: Int, changes: [Change<Int, Int>]) -> Bool {
  var map = ProllyMap.of_pairs(config, [(key, 0)])
  map.apply(changes) catch _ { return false }
  map.put(key, map.get(key) else 0)
  map.remove(key)
  map.has(key)
}
