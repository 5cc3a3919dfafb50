// A range of keys, and where a key stands in relation to one.

import ./config { Config }

pub type Bound<K: Copy + Owned> = unbounded | including(K) | excluding(K)

// `low` and `high` go by the map's ordering. If `high` is before `low`, the range is empty.
pub data KeyRange<K: Copy + Owned> { low: Bound<K> = :unbounded, high: Bound<K> = :unbounded }

// The keys from `low` up to `high`, with `low` and without `high`.
pub fn KeyRange.half_open(take low: K, take high: K) -> KeyRange<K> {
  KeyRange { low: :including(low), high: :excluding(high) }
}

internal fn KeyRange.starts_after<K, V>(self, key: K, config: Config<K, V>) -> Bool {
  match @low {
    :unbounded => false
    :including(low) => config.is_before(key, low)
    :excluding(low) => not config.is_before(low, key)
  }
}

internal fn KeyRange.ends_before<K, V>(self, key: K, config: Config<K, V>) -> Bool {
  match @high {
    :unbounded => false
    :including(high) => config.is_before(high, key)
    :excluding(high) => not config.is_before(key, high)
  }
}

// Finds this range's ends among some items or cuts whose keys ascend. Those from `first` up to
// `last` are in it. If `last` is less than `first`, the range is backward.
internal fn KeyRange.find_ends<K, V, T>(
  self,
  sorted: [T],
  key_of: fn(T) -> read K,
  config: Config<K, V>,
) -> (Size, Size) {
  first = sorted.partition_point(each => @starts_after(key_of(each), config))
  if @high is :unbounded { return (first, sorted.size) }

  // Starting one early is enough to show a backward range, so that a scan of one can stop.
  start = max(first - 1, 0)
  (first, start + sorted[start..].partition_point(each => not @ends_before(key_of(each), config)))
}

pub spec fn KeyRange.has<K: Copy + Owned, V: Copy + Owned>(
  self,
  key: K,
  config: Config<K, V>,
) -> Bool {
  is_past_low = match @low {
    :unbounded => true
    :including(low) => not config.is_before(key, low)
    :excluding(low) => config.is_before(low, key)
  }

  is_short_of_high = match @high {
    :unbounded => true
    :including(high) => not config.is_before(high, key)
    :excluding(high) => config.is_before(key, high)
  }

  is_past_low and is_short_of_high
}
