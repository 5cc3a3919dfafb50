// Works on file manifests of ten thousand and a million entries, and checks the answers and how the
// time grows. Work that visited every chunk would take a hundred times as long on the larger one.
import prolly { Config, Digest, KeyRange, ProllyMap, Store }

type Manifest = ProllyMap<Text, Int>
data Timing { job: Text, best: Duration }

// The larger tree is only half as tall again. The rest allows for cache misses and a busy machine.
const allowed_growth = 15
const samples = 200

fn path(n: Int) -> Text { "src/module-{n % 1000}/file-{n}.c" }

// Takes the best of several rounds, since a busy machine only ever adds time.
fn timed<E>(job: Str, work: fn(Int) fails E) -> Timing {
  rounds = List.filled_by(7, _ => {
    start = Clock.monotonic()
    for sample in 0..samples { work(sample) }
    Clock.monotonic() - start
  })

  Timing { job, best: rounds.sorted()[0] }
}

fn check(is_right: Bool, job: Str) {
  if not is_right { panic("{job} gave a wrong answer") }
}

fn with_file(manifest: Manifest, name: Str) -> Manifest {
  var edited = manifest
  edited.put(name, 0)
  edited
}

fn without(manifest: Manifest, name: Str) -> Manifest {
  var edited = manifest
  edited.remove(name)
  edited
}

fn without_range(manifest: Manifest, range: KeyRange<Text>, count: Size) -> Manifest {
  var edited = manifest
  check(edited.remove_range(range) == count, "remove range")
  edited
}

fn around(name: Str) -> KeyRange<Text> {
  KeyRange { low: :including(name), high: :including(name) }
}

type Blocks = Map<Digest, List<u8>>

// Keeps new blocks apart from the old ones, so that the same save can be timed again.
data Overlay { earlier: read Blocks, added: Blocks = Map() }

Overlay is Store {
  fn has(edit self, digest: Digest) -> Bool { @earlier.has(digest) or @added.has(digest) }
  fn write(edit self, digest: Digest, take block: List<u8>) { @added[digest] = block }
}

fn new_blocks(manifest: Manifest, earlier: Blocks) -> Blocks {
  var store = Overlay { earlier }
  manifest.save(edit store)
  store.added
}

fn measure(size: Size) -> List<Timing> {
  files = List.filled_by(size, n => (path(n), n))
  start = Clock.monotonic()
  base = Manifest.of_pairs(Config.standard(), files)
  Console.print("built {size} entries in {Clock.monotonic() - start}")

  // This shares no memory with `base`, so only digests can show what the two have in common.
  twin = Manifest.of_pairs(Config.standard(), files.reversed())
  check(twin.chunks() == base.chunks() and base.scan().count() == size, "build")

  // Here nearly every chunk differs.
  thinned = Manifest.of_pairs(Config.standard(), files.filter(file => file.1 % 3 != 0))
  var patched = copy base
  patched.apply(base.diff(thinned).list())
  check(patched == thinned, "apply")

  names = List.filled_by(samples, sample => path(sample * 104_729 % size))
  shrunk = names.map(name => without(twin, name))
  var grown = copy base
  grown.put("README", 0)
  empty = Manifest.new(base.config)
  grown_twins = names.map(name => with_file(twin, "{name}pp"))

  // This has the folders module-1, module-10 to module-19, and module-100 to module-199.
  ninth = KeyRange<Text>.half_open("src/module-1", "src/module-2")
  trimmed =
    Manifest.of_pairs(base.config, files.filter(file => not file.0.starts_with("src/module-1")))
  check(without_range(base, ninth, size / 1000 * 111) == trimmed, "remove range")
  check(without_range(base, KeyRange {}, size) == empty, "remove range")

  saving = Clock.monotonic()
  saved = new_blocks(base, Blocks())
  loading = Clock.monotonic()
  loaded = prolly.load(base.config, base.digest, digest => saved.get(digest))
  Console.print(
    "saved them in {loading - saving}, and loaded them in {Clock.monotonic() - loading}"
  )
  check(loaded == base, "load")
  check(prolly.load(base.config, base.digest, digest => saved.get(digest), thinned) == base, "load")
  updates = grown_twins.map(manifest => new_blocks(manifest, saved))

  [
    timed("get", at => check(base.has(names[at]), "get")),
    timed("put", at => check(with_file(base, "{names[at]}pp").size == size + 1, "put")),
    timed("remove", at => check(without(base, names[at]).digest == shrunk[at].digest, "remove")),
    timed("remove folder", at => {
      folder = KeyRange<Text>.half_open("src/module-{at}/", "src/module-{at}0")
      check(not without_range(base, folder, size / 1000).has(path(at)), "remove folder")
    }),
    timed("remove ninth", _ => {
      check(
        without_range(base, ninth, size - trimmed.size).digest == trimmed.digest,
        "remove ninth",
      )
    }),
    timed("scan", at => {
      check(base.scan(KeyRange { low: :including(names[at]) }).first()?.key == names[at], "scan")
    }),
    timed("range", at => {
      check(base.scan(around(names[at]), :ascending).count() == 1, "range")
      check(base.scan(around(names[at]), :descending).count() == 1, "range")
    }),
    timed("range diff", at => {
      expected = Int(not thinned.has(names[at]))
      check(base.diff(thinned, around(names[at])).count() == expected, "range diff")
    }),
    timed("diff", at => check(grown.diff(shrunk[at]).count() == 2, "diff")),
    timed("merge", at => {
      merged = prolly.merge(base, grown, shrunk[at], _ => panic("the edits don't conflict"))
      check(merged.size == size and merged.has("README") and not merged.has(names[at]), "merge")
    }),
    timed("lopsided merge", at => {
      (ours, theirs) = if at % 2 == 0 { (grown, thinned) } else { (thinned, grown) }
      merged = prolly.merge(base, ours, theirs, _ => panic("the edits don't conflict"))
      check(merged.size == thinned.size + 1, "lopsided merge")
    }),
    timed("shared merge", at => {
      // Since then, both sides have added every file, or else a third of them.
      older = if at % 2 == 0 { empty } else { thinned }
      merged = prolly.merge(older, grown, grown_twins[at], _ => panic("the edits don't conflict"))
      check(merged.size == size + 2, "shared merge")
    }),
    timed(
      "save",
      at => check(new_blocks(grown_twins[at], saved).has(grown_twins[at].digest), "save"),
    ),
    timed("catch up", at => {
      newer =
        prolly.load(base.config, grown_twins[at].digest, digest => updates[at].get(digest), base)
      check(newer.size == size + 1, "catch up")
    }),
  ]
}

fn main() -> u8 {
  (small, large) = (measure(10_000), measure(1_000_000))
  var status: u8 = 0
  for at, timing in large {
    Console.print("{samples} x {timing.job}: {small[at].best}, then {timing.best}")
    if timing.best > small[at].best * allowed_growth {
      Log.line("{timing.job} slows down too much as the map grows")
      status = 1
    }
  }

  status
}
