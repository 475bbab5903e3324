// The seasons are the game's three sizes of puzzle.
import json { Json }
import ./line { stretch_count }
import ./sighting { Hour }
import ./train { Train }

// `holds` is the least number of times that a train is held at a siding in a day. `par` is the
// number of days in which a good player charts every train.
pub table Season | title: Str | first_hour: Hour | end_hour: Hour | trains: Size | holds: Int
    | par: Int {
  spring  | "Spring"  | 10 | 14 | 4  | 2 | 5
  summer  | "Summer"  | 9  | 15 | 7  | 4 | 8
  harvest | "Harvest" | 8  | 16 | 10 | 7 | 11
}

pub Season is Json

pub fn Season.opens(self) -> Int { @first_hour * 60 }

pub fn Season.closes(self) -> Int { @end_hour * 60 }

pub fn Season.has_room_for(self, train: Train) -> Bool {
  claim result
    == (@first_hour * 60 <= train.starts[0]
      and train.starts[3] + 3 * train.kind.pace < @end_hour * 60)

  // A saved train's times may be so large that working out its arrival would overflow.
  @opens() <= train.departure()
    and train.starts[stretch_count - 1] < @closes() - train.kind.stretch_minutes()
}
