// The flags on a pencilled train, each of which says why a page of the notebook rules it out.
import ./sighting { Contradiction, Entry, Sighting, Watch, contradiction }
import ./train { Train }

pub data Flag { day: Int, watch: Watch, reason: Reason }

pub type Reason =
  // The train would have come by during the watch, and wasn't seen doing just that.
  | unseen(Contradiction)

// The sighting that the flag names, which is none if nothing came in that hour.
pub fn Flag.seen(self) -> Sighting? {
  match @reason {
    :unseen(found) => found.seen
  }
}

pub fn flag_from(entry: Entry, train: Train) -> Flag? {
  claim if result is some(flag) { flag.day == entry.day and flag.watch == entry.watch }
  claim (result is none) == (contradiction(train, entry) is none)
  claim if contradiction(train, entry) is some(found) { result?.reason == some(:unseen(found)) }

  Flag { day: entry.day, watch: entry.watch, reason: :unseen(try contradiction(train, entry)) }
}

// A train's flags: one from each page that rules it out, however long ago that was written.
pub fn flags(train: Train, notebook: [Entry]) -> List<Flag> {
  claim every entry in notebook {
    if flag_from(entry, train) is some(flag) { result.has(flag) }
  }

  claim every flag in result {
    any entry in notebook { flag_from(entry, train) == flag }
  }

  claim result.size == notebook.count(entry => flag_from(entry, train) is not none)

  notebook.filter_map(entry => flag_from(entry, train))
}
