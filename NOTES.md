# Notes

## Open questions
- Should an older type also refuse to load a list of numbers that it keeps? A block can't tell that from a tuple, so refusing would also stop the times, ids and pairs that come through whole today. For now it loads, as README.md's limits say, and it's the newer build's read of the passed-on bytes that fails. So it's never other data, but the error comes after the load.

## Rules that must always hold
1. Two maps with the same entries and settings have the same chunks and root digest, however they were edited.
2. I get back what I last put under a key, until I remove it, and an edit touches no other key.
3. Editing a map never changes a copy that I kept.
4. A scan gives exactly the entries in its range, in order.
5. A diff lists exactly the entries that differ in its range, and applying a full diff to the old map gives the new one.
6. A merge loses nobody's edit: it keeps what only one side changed, and asks me about each key that the two changed differently.
7. An edit takes logarithmic time, and a diff about that for each change in its range, however large the map is. A scan pays only for its range, and a merge only for the keys that differ between the closest two of its three maps.
8. No map ever holds a key that its ordering puts before itself, and no strict ordering is ever refused.
9. What I save, I get back: with the same config, a load gives the same entries, chunks and digest, in this process or another, and with any later version of the package. The only exceptions are the rare types that README.md lists as limits, and a condition on a Map's or a Set's order is never one: a save refuses what that would lose.
10. Whatever the store holds, a load either fails, or gives a map with the digest that I asked for and the very chunks that building it from its entries would give. Every other rule holds for that map.
11. A save writes only what the store lacks, and a load that succeeds reads only what the map at hand lacks, once each. Beside another version, each takes about logarithmic time for each key that differs.
12. If a save stops at any point, earlier versions still load, and a later save of any map leaves that map whole.
13. On every platform, no block makes a load panic or hang. One that doesn't match its digest takes memory only in proportion to its size, and one that does may also take what its values need.
14. I can add the package to a project as README.md says, with no error, and its examples then run as shown.
15. Removing a range takes out exactly the entries that a scan of it would give, tells me how many, and leaves every other entry as it was.
16. Removing a range takes expected logarithmic time however many entries go, apart from freeing their memory.
17. Fields that an older type keeps without knowing them never come back as other data with no error.

Rules 5, 6, 9 and 12 need a collision-resistant hash, rules 7 and 16 a well-spread one, and rule 11 both. All but rules 8 and 14 need an ordering and encoders that keep the rules in README.md. A type that has a stand-in, or is written by hand or as its text, is trusted to keep the encoders' rule.

## Other rules
- Entries are the same if their keys and values are encoded as the same bytes. So 0.0 and -0.0 differ, and a NaN is the same as a NaN. Under the standard config, reordering a Map or a Set is no edit, so a merge may drop it, unless it's written by hand or as text.
- If the ordering ties two keys, such as "Tea" and "tea", they are one key, and `put` keeps the newer spelling. The spelling is part of the contents, so it shows in digests and diffs.
- `apply` takes its changes in turn, and stops at the first that's wrong. One that doesn't fit fails with `Mismatch`, even if its key is before itself. One that fits and has such a key panics, even if a later one doesn't fit.
- The entry that settles a conflict has our spelling of its key, or theirs if we removed it.
- If both sides have the same entry, a merge keeps the copy from the side that changed more keys, or ours in a tie. That only shows in what isn't encoded, such as the order of a Set.
- Beside a Map or a Set, the standard config writes a list of numbers and a tuple of the same numbers alike. That only shows in what's written by hand or kept by a `bytes.Unknown`.
- What a `bytes.Unknown` keeps isn't sorted. If it's something that no Stet program writes, such as lists a thousand deep, then the rest of that value isn't sorted either. So a diff may list such a value though only its order has changed.
- Under the standard config, every NaN is the same key, and 0.0 and -0.0 are two spellings of one. Keys that hold a NaN, as a tuple may, come last, in the order of their bytes.
- Decoders aren't part of a config, so maps that were loaded with different ones, or never loaded, can be diffed and merged.
- A save only checks the leaves that it writes. A refused one names the first such entry's key, and may have written other chunks, but not the root.
- A save that reads a key back also refuses it if the ordering doesn't tie it with the original.
- A config's `save_check` doesn't count when two configs are compared.
- A chunk has just one valid block. An entry is invalid unless what the decoders make of it is encoded as the same bytes again.
- A load doesn't panic on a key that's before itself. It fails, and calls that leaf invalid.
- A load of a forged tree may read a chunk that's at hand, if it then fails. A load that succeeds never does, and nor does one of a version that was really saved, even if its blocks are damaged.
- If good chunks are put together wrongly, a load names the branch that lists them. If a tree is taller than any config builds, it names the root.
