# Reviews

## 2027-01-07, at 70b822c

Four bugs, all in how the standard config encodes, saves and loads a user's own types. I found none in the tree, `remove_range`, diffs or merges.

### What I tried
All of it was from a new project that had added the package.
- 36,000 random rounds of puts, removes, range removals and merges, with chunk sizes from 2 to 1,000, and with a reversed ordering that ties keys. Each was compared entry by entry and with a tree built afresh. It was then saved, loaded beside another version with its reads counted, loaded with one block cut short, changed or swapped, and diffed and applied. All were right.
- Saving and loading about 45 kinds of value, each by itself, beside a Set, and in a list, an optional and a Map. They included times, ids, big numbers, JSON and std's collections. A 300 MB value and a Set of two million load too.
- Removing 1,000 to 1,000,000 of a million names, which took under 40 µs, and then merging. NaN and -0.0 as keys. Forged blocks, and one store read by two versions of a type.

### Bugs, worst first

**1. A value whose `where` depends on a Map's or a Set's order saves, and then its whole version never loads.**
```stet
data Series is Bytes { points: Map<Int, Text> } where points.keys().is_sorted()
```
- Input: under `Config<Int, Series>.standard()`, put `Series { points: Map.of_pairs([(20261231, "a"), (20270101, "b")]) }` in a map of 1,000 entries. Save it, and load its digest with the same config.
- Right answer: the same entries. Rule 9 in NOTES.md allows no exceptions but the README's limits, and this isn't one. `bytes.try_decode` reads the value back. The README says that a Map may come back in any order, but not that the load may fail.
- What it did: the save gave no error, and the load failed with `:invalid` on an undamaged store, so all 1,000 entries were out of reach. It depends on the data, so a user's tests can miss it: the keys 1 and 2, or 2026 and 2027, load, but 511 and 512, or -1 and 1, don't. A `Set<Text>` of "start" and "end", with a `where` that "start" is first, fails too.

**2. A Set or a Map that a `bytes.Unknown` keeps comes out of a load as other data, with no error.**
```stet
data Newer is Bytes { tags: Set<Int>, people: Set<Text>, props: Map<Text, Text> }
data Older is Bytes { tags: Set<Int>, rest: bytes.Unknown }
```
- Input: save a Newer with the tag 1, the person "ann", and the props "a": "1" and "b": "2". Load that version under `Config<Int, Older>.standard()`, as a build that was rolled back would. Pass the value on with `bytes.encode`, and read that as a Newer.
- Right answer: the Newer that was saved, since passing it through is what an Unknown is for, or else a failure. The README's limit for this very route names only a list of numbers, and says that reading it is refused.
- What it did: every step succeeded. `people` had no "ann", but the text "bAl\x01bAbCann". `props` had one entry, and no key "a".
- The other direction fails: read `bytes.encode` of that Newer as an Older, and save it. A load under `Config<Int, Newer>.standard()` then calls the block invalid.

**3. A Set that a handwritten `put_to` writes gives equal values different digests.**
- Input: `type Tags { items: Set<Text> }`, whose `put_to` and `get_from` just call the Set's. Under the standard config, one map has the Tags "x", "y" at key 0, and another has "y", "x". The two values are `==`.
- Right answer: one digest and an empty diff, or a build that stops, as it does for a Set in a `json.AsText`. The README says that the standard encoders "sort each `Map` and `Set` in a value", and NOTES.md "wherever a value is written as one". Neither makes an exception for this.
- What it did: the digests differed, the diff listed a change, and a merge from a base with no tags reported a conflict between the two equal values. `ByHand { inner: Set.of([2, 1]) }`, with the ByHand of tests/limits.tests, shows it too.

**4. A forged block of 1 MB makes a load use 3.9 GB.**
- Input: the values are `List<Icon>`, with `data Icon is Bytes { pixels: [u8; 4096]? = none }`. For any digest, `read_block` returns a leaf with the key 0, whose value is a list header for a million items and then a million bytes of 128, each an empty record. The block needn't match the digest.
- Right answer: `:invalid`, without memory "out of proportion to what it has read" (rule 13).
- What it did: it gave `:invalid`, after its memory peaked at 3,914 MB. With a record of eight `Text?` fields, the peak was 204 MB. The factor goes by the size of the user's type, and neither README.md nor NOTES.md warns of it.

### Known gaps that could hurt a user, for the owner to decide
- **Changing a value's type makes every saved version that holds one fail as `:invalid`,** which looks like a damaged store. I saw it after adding a field with a default, with `version = 2` and an `upgrade`, and when an older type with an Unknown loaded a newer one's first Set. It follows from a rule in NOTES.md, but the README doesn't say so, or how to migrate.
- **A save gives no warning for a value that can't load,** such as a `json.Tree` that's 101 levels deep, and the whole version is lost with it.
- **A save over a store that has lost a block succeeds,** and the new version then fails to load as `:missing`.
- **A load reorders a Set or a Map.** "start", "end" came back as "end", "start". That loses data if the order meant something.
- **An ordering that's wrong in any way but `<=` gives wrong answers with no warning.** With `a.0 < b.0 or a.1 < b.1` on 100 pairs, `get` was right for 60. With `a + 1 < b`, which is strict and transitive, putting 0, 2, 1 and 2 left the key 2 in the map twice. The README called that ordering proved, so I've corrected it.
- **A weak hash hides changes.** With a sum of the bytes, the diff from {1: 2} to {2: 1} was empty.
- **Large chunks are slow.** 20,000 puts of keys that were chosen to end no chunk took 7 s, against 0.08 s. Building 220,000 entries took 5.4 s at a chunk size of 65,536, against 0.4 s at 16.

## 2027-01-07, second review, at 2a3a5b7

Three more bugs, all with the standard config. I didn't retry the four above, and no code has changed since they were found.

### What I tried
It was all from new projects that had added the package, and went where the first review hadn't. What isn't listed further down was right.
- 420 generated types, each with a Set inside up to four of: a list, array, tuple, optional, Box, Frozen, Flat, Map, Deque, Heap, SortedMap, IdMap, record, case, stand-in, and distinct or refined type. In each, the Set's order didn't show, its contents did, and the value decoded.
- Odd values: file names that aren't UTF-8, a RawJson 2,000 levels deep, extreme times, and `()`. NaN keys in a Box, a Frozen, an array and a record.
- Maps inside maps, with a resolver that merges them. A merge of optional values. 16 tasks that each edit a copy of one map.
- JavaScript and Wasm builds, which give the same digests as a native one. A release of the README's example of saving. Forged blocks that nest deeply or claim huge counts.
- The time to build, save and load, as a type gets wider.

### Bugs, worst first

**1. A merge loses an edit to a part that a type's bytes leave out, if the type is written by hand or as its text.**
```stet
data Note { text: Text, is_pinned: Bool = false }
Note is Bytes { skip is_pinned }
```
- Input: the values are `ByHand<Note>`, with the ByHand of tests/limits.tests, which only calls the Note's own `put_to`. Under the standard config, the base has the note "tea" at key 1. Theirs pins it, and ours only adds key 2.
- Right answer: a build that stops, as it does for a plain Note, or else a merge that keeps the pin (rule 6). The README says that `Config.standard()` "stops the build if a type's bytes leave out a part of it, as `skip` does". The only things that it calls trusted there are stand-ins, and your own encoders and hash.
- What it did: it built. The diff from the base to theirs was empty, the resolver wasn't asked, and the merged note wasn't pinned.
- The same happens to a record with a field of `data Task { title: Text, is_done: Bool = false }`, if Task is `Shown, FromText` and its text is just the title. Marking it done was lost.

**2. In a Wasm build, a forged block of 3 KB makes a load panic.**
- Input: the values are `data Note is Bytes { tags: Set<Text> }`, and the keys are Ints. For any digest, `read_block` returns a leaf with the key 0. Its value is the bytes 98, 65, 108, 1, repeated 800 times, and then 98, 65, 105, 0. Run that with `stet run --wasm --release`.
- Right answer: `:invalid`, since no bytes may make a load panic (rule 13). Native and JavaScript builds give that. So does Wasm with 500 repeats, or for a Note whose tags are a List.
- What it did: the program ended with "stopped: Depth", and the `catch` on the load never ran. A development build takes 900 repeats. So any store or peer that a Wasm app syncs with can stop it.

**3. One empty Set in a wide type makes a load take minutes in place of seconds.**
- Input: a record with `tags: Set<Text>`, left empty, and 100 Int fields named `some_field_name_0` and so on. Build a map of a million of them under the standard config, save it to a store in memory, and load it, in a `stet build`.
- Right answer: a small multiple of the time with `tags: List<Text>`, since there's nothing to sort and the blocks are under twice the size. The README's costs don't mention a Set, or a type's width.
- What it did: see the table. The gap grows with the number of fields, and with the number of cases that a variant declares. In the last row, each value has the tags and a list of 100 cases, of a variant that has 250.

| Values | Build, save and load, with a List | With a Set |
|-|-|-|
| 1,000,000 with 100 fields | 2.4 s, 0.9 s, 4.5 s | 19 s, 16 s, 133 s |
| 100,000 with 30 fields | 0.16 s, 0.05 s, 0.19 s | 0.56 s, 0.39 s, 2.2 s |
| 100,000 with 100 cases | 0.24 s, 0.13 s, 0.46 s | 17 s, 16 s, 47 s |

### Known gaps that could hurt a user, for the owner to decide
- **The advice to give a type with a cache a `StandIn` isn't safe for a key,** since `<` still compares the cache. Take `data Name is Ordered { path: Text, cached_hash: Int = 0 }`, which stands in as its path. After putting "a.c" with the cache 77, that same key wasn't found in the loaded map. After also putting "a.c" with the cache 0, the map had two entries. It saved with no error, and that version failed to load as `:invalid`. The README and the build's refusal both give the advice, for keys and values alike.
- **A `json.RawJson` loses its whitespace.** `{"a": 1.50}` loads as `{"a":1.50}`, so the loaded map isn't `==` to the saved one, and a diff or a merge misses an edit that only reformats it. That's the same entry by NOTES.md, but it would break a signature over the text, and the README's limits don't list it.
- **A type that contains itself doesn't build with `Config.standard()`,** as with `data Outline is Bytes { text: Text, children: List<Outline> }`. The README says that any `Bytes` value works. The error is clear, and nothing is lost.
- **The README's `hash: my_hmac(_, secret)` doesn't build with a `settings.Secret`,** which a stored function can't hold. The README doesn't say that the key has to be exposed as plain data first.
