// A notebook is edited offline on a laptop and a phone, and then the two are reconciled.
import prolly { Change, Config, Conflict, KeyRange, ProllyMap }

type Notebook = ProllyMap<Text, Text>

// Keeps both texts if both devices edited a note, and lets an edit win over a deletion.
fn keep_both(conflict: Conflict<Text, Text>) -> Text? {
  match (conflict.ours, conflict.theirs) {
    (some(ours), some(theirs)) => "{ours} / {theirs}"
    else => conflict.ours else conflict.theirs
  }
}

fn describe(change: Change<Text, Text>) -> Text {
  match change {
    :added(note) => "+ {note.key}: {note.value}"
    :removed(note) => "- {note.key}"
    :updated(before, after) => "~ {after.key}: {before.value} -> {after.value}"
  }
}

fn main() {
  synced = Notebook.of_pairs(Config.standard(), [
    ("home/garden", "plant beans"),
    ("home/shopping", "tea"),
    ("work/report", "draft"),
  ])

  // A copy shares all of its chunks with the original.
  var laptop = copy synced
  laptop.put("home/shopping", "green tea")
  laptop.put("work/report", "sent")

  var phone = copy synced
  phone.put("home/shopping", "jam")
  phone.put("home/trip", "book the train")
  phone.remove("home/garden")

  merged = prolly.merge(synced, laptop, phone, keep_both)
  Console.print("Merged notes in home/:")
  for note in merged.scan(KeyRange.half_open("home/", "home0")) {  // '0' comes just after '/'.
    Console.print("  {note.key}: {note.value}")
  }

  changes = phone.diff(merged).list()
  Console.print("Changes for the phone:")
  for change in changes { Console.print("  {describe(change)}") }

  phone.apply(changes)
  Console.print("Same root digest: {phone.digest == merged.digest}")
}
