// A hand can't place a line to the minute, so a dragged train is drawn to the times that matter.
import ./line { stretch_count }
import ./pencil { Grip, shifted }
import ./season { Season }
import ./sighting { Entry }
import ./train { Train }

// The nearest come first, so that they win a tie.
const nudges = [0, -1, 1, -2, 2]

pub data Magnets { notebook: List<Entry>, others: List<Train>, season: Season }

pub fn Magnets.drag(self, train: Train, grip: Grip, minutes: Int) -> Train {
  choices = nudges.map(nudge => shifted(train, grip, minutes + nudge, @season))
  choices.sorted_by(choice => (-@count_sightings(choice), -@count_meetings(choice)))[0]
}

fn Magnets.count_sightings(self, train: Train) -> Int {
  @notebook.count(entry => entry.confirms(train))
}

// How often this train takes over a stretch from another, or hands one over, with no minute to
// spare.
fn Magnets.count_meetings(self, train: Train) -> Int {
  var count = 0
  for stretch in 0..stretch_count {
    count += @others.count(other => other.clears(stretch) == train.enters(stretch))
    count += @others.count(other => other.enters(stretch) == train.clears(stretch))
  }

  count
}
