# Notes

## Rules that must always hold
1. Two maps with the same entries and settings have the same chunks and root digest, however they were edited.
2. I get back what I last put under a key, until I remove it. An edit touches no other key, and never changes a copy that I kept.
3. A scan gives exactly the entries in its range, in order. Removing that range takes out exactly those, and tells me how many.
4. A diff lists exactly the entries that differ in its range, and applying a full diff to the old map gives the new one.
5. A merge loses nobody's edit: it keeps what only one side changed, and asks me about each key that the two changed differently.
6. An edit takes expected logarithmic time, however large the map is. So does removing a range, however many entries go, apart from freeing their memory. A diff takes about that for each change in its range. A scan pays only for its range, and a merge only for the keys that differ between the closest two of its three maps.
7. No map ever holds a key that its ordering puts before itself, and no strict ordering is ever refused.
8. What I save, I get back: with the same config, a load gives the same entries, chunks and digest, in this process or another, and with any later version of the package. The only exceptions are the rare types that README.md lists as limits, and a condition on a Map's or a Set's order is never one: a save refuses what that would lose.
9. Whatever the store holds, a load either fails, or gives a map with the digest that I asked for and the very chunks that building it from its entries would give. Every other rule holds for that map. On no platform does a block make a load panic or hang. One that doesn't match its digest takes memory only in proportion to its size, and one that does may also take what its values need.
10. A save writes only what the store lacks, and a load that succeeds reads only what the map at hand lacks, once each. Beside another version, each takes about logarithmic time for each key that differs.
11. If a save stops at any point, earlier versions still load, and a later save of any map leaves that map whole.
12. Fields that an older type keeps without knowing them never come back as other data with no error.
13. I can add the package to a project as README.md says, with no error, and its examples then run as shown.

Rules 4, 5, 8 and 11 need a collision-resistant hash, rule 6 a well-spread one, and rule 10 both. All but rules 7 and 13 need an ordering and encoders that keep the rules in README.md. A type that has a stand-in, or is written by hand or as its text, is trusted to keep the encoders' rule.

## Other rules
- Under the standard config, the values 0.0 and -0.0 differ, and a NaN is the same as a NaN. As keys, 0.0 and -0.0 are two spellings of one, and every NaN is the same key. Keys that hold a NaN, as a tuple may, are in the order of their bytes.
- If the ordering ties two keys, such as "Tea" and "tea", `put` keeps the newer spelling. The spelling is part of the contents, so it shows in digests and diffs. The entry that settles a conflict has our spelling, or theirs if we removed it.
- `apply` stops at the first change that's wrong. One that doesn't fit fails with `Mismatch`, even if its key is before itself. One that fits and has such a key panics, even if a later one doesn't fit.
- If both sides have the same entry, a merge keeps the copy from the side that changed more keys, or ours in a tie. That only shows in what isn't encoded. So a merge may drop the reordering of a Map or a Set that the standard config sorts.
- Beside a Map or a Set, the standard config writes a list of numbers and a tuple of the same numbers alike. That only shows in what's written by hand or kept by a `bytes.Unknown`.
- What a `bytes.Unknown` keeps isn't sorted. If it's something that no Stet program writes, such as lists a thousand deep, then the rest of that value isn't sorted either. So a diff may list such a value though only its order has changed.
- Neither a config's `save_check` nor the decoders that a map was loaded with count when two configs are compared.
- A save only checks the leaves that it writes. If it reads a key back, the ordering has to tie that with the original. A refused save names the first such entry's key, and may have written other chunks, but not the root.
- A chunk has just one valid block. A leaf is invalid if it has a key that's before itself, or an entry that isn't encoded as the same bytes again once it's decoded.
- A load of a forged tree may read a chunk that's at hand, if it then fails. A load of a version that was really saved never does, even if its blocks are damaged.
- If good chunks are put together wrongly, a load names the branch that lists them. If a tree is taller than any config builds, it names the root.
