// A hand can't place a line to the minute, so a train that's dragged or ruled is drawn to the times
// that matter.
import ./line { stretch_count }
import ./pencil { Grip, passing, shifted }
import ./season { Season }
import ./sighting { Entry }
import ./spot { Spot }
import ./train { Kind, Train }

// The nearest come first, so that they win a tie.
const nudges = [0, -1, 1, -2, 2]

pub data Magnets { notebook: List<Entry>, others: List<Train>, season: Season }

pub fn Magnets.drag(self, train: Train, grip: Grip, minutes: Int) -> Train {
  choices = nudges.map(nudge => shifted(train, grip, minutes + nudge, @season))
  choices.sorted_by(choice => (-@count_sightings(choice), -@count_meetings(choice)))[0]
}

// The train as it is once this part of it has been dragged from one spot to another.
pub fn Magnets.slide(self, train: Train, grip: Grip, from: Spot, to: Spot) -> Train {
  @drag(train, grip, whole(to.minute - from.minute))
}

// The stroke's slope picks the kind of train and its direction, once it's a mile long.
pub fn Magnets.rule(self, from: Spot, to: Spot) -> Train? {
  (minutes, miles) = (to.minute - from.minute, to.mile - from.mile)
  if miles.abs() < 1.0 { return none }
  kind = try Kind.all.min_by(choice => (F64(choice.pace) - (minutes / miles).abs()).abs())
  is_down = (miles > 0.0) == (minutes >= 0.0)
  rough = passing(
    kind,
    if is_down { :down } else { :up },
    from.nearest_mile(),
    whole(from.minute),
    @season,
  )
  @drag(rough, :whole, 0)
}

fn whole(minutes: F64) -> Int { minutes.round().to_int_clamped(-1440, 1440) }

fn Magnets.count_sightings(self, train: Train) -> Int {
  @notebook.count(entry => entry.confirms(train))
}

// How often this train takes over a stretch from another, or hands one over, with no minute to
// spare.
fn Magnets.count_meetings(self, train: Train) -> Int {
  var count = 0
  for stretch in 0..stretch_count {
    count += @others.count(other => other.clears(stretch) == train.enters(stretch))
    count += @others.count(other => other.enters(stretch) == train.clears(stretch))
  }

  count
}
