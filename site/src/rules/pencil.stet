// The ways that the player draws a train and changes it.
import ./line { Mile, last_mile, stretch_count, stretch_miles }
import ./season { Season }
import ./sighting { Sighting, Watch, sighting_of }
import ./train { Direction, Kind, Train, nonstop }

// A train that never waits, and passes this mile as near this minute as the line's hours allow.
pub fn passing(kind: Kind, direction: Direction, mile: Mile, minute: Int, season: Season) -> Train {
  claim season.has_room_for(result)
  claim result.kind == kind and result.direction == direction
  claim result.arrival() - result.departure() == last_mile * kind.pace
  claim result.reaches(mile) == minute
    or (result.reaches(mile) > minute and result.departure() == season.opens())
    or (result.reaches(mile) < minute and result.arrival() == season.closes() - 1)

  departure = minute - direction.along(mile) * kind.pace
  latest = season.closes() - 1 - stretch_count * kind.stretch_minutes()
  nonstop(kind, direction, departure.clamp(season.opens(), latest))
}

// The simplest train that fits a sighting. It waits only where it was seen waiting.
pub fn through(sighting: Sighting, watch: Watch) -> Train {
  arrived = sighting.arrived else (watch.begins() - 1)
  left = sighting.left else watch.ends()
  gone = sighting.direction.along(sighting.mile)
  starts = List.filled_by(stretch_count, leg => {
    miles_ahead = leg * stretch_miles - gone
    (if miles_ahead < 0 { arrived } else { left }) + miles_ahead * sighting.kind.pace
  })

  Train { kind: sighting.kind, direction: sighting.direction, starts }
}

pub proof fn a_train_drawn_through_a_sighting_fits_it(real: Train, watch: Watch, season: Season) {
  require season.has_room_for(real)
  claim if sighting_of(real, watch) is some(seen) {
    if through(seen, watch) returns drawn {
      sighting_of(drawn, watch) == seen and season.has_room_for(drawn)
    }
  }
}

// The part of a train that's being moved. Moving its arrival at a siding moves all that comes
// before, and moving its departure moves all that follows. Each names the leg after that siding.
pub type Grip = whole | arrival(LaterLeg) | departure(LaterLeg)
pub type LaterLeg = Int where 1 <= it < stretch_count

pub const grips: List<Grip> = [
  :whole, :arrival(1), :departure(1), :arrival(2), :departure(2), :arrival(3), :departure(3),
]

pub fn Grip.holds(self, leg: Int) -> Bool {
  match self {
    :whole => true
    :arrival(next) => leg < next
    :departure(next) => leg >= next
  }
}

// How many minutes earlier and later that part can go, before a wait runs out or the line closes.
pub fn slack(train: Train, grip: Grip, season: Season) -> (Int, Int) {
  after_opening = train.departure() - season.opens()
  before_closing = season.closes() - 1 - train.arrival()
  match grip {
    :whole => (after_opening, before_closing)
    :arrival(leg) => (after_opening, train.wait_at(train.start_of(leg)))
    :departure(leg) => (train.wait_at(train.start_of(leg)), before_closing)
  }
}

spec fn start_after(train: Train, grip: Grip, minutes: Int, leg: Int) -> Int {
  match grip {
    :arrival(next) if leg >= next => train.starts[leg]
    :departure(next) if leg < next => train.starts[leg]
    else => train.starts[leg] + minutes
  }
}

// After this move, the train would be within the line's hours and leave no siding before it got
// there.
spec fn can_move(train: Train, grip: Grip, minutes: Int, season: Season) -> Bool {
  each_leg = train.kind.stretch_minutes()
  season.opens() <= start_after(train, grip, minutes, 0)
    and start_after(train, grip, minutes, stretch_count - 1) + each_leg < season.closes()
    and every leg in 1..stretch_count {
      start_after(train, grip, minutes, leg - 1) + each_leg
        <= start_after(train, grip, minutes, leg)
    }
}

pub fn shifted(train: Train, grip: Grip, minutes: Int, season: Season) -> Train {
  require season.has_room_for(train)
  claim season.has_room_for(result)
  claim every leg in 0..stretch_count { grip.holds(leg) or result.starts[leg] == train.starts[leg] }
  claim result.kind == train.kind and result.direction == train.direction

  // The part that's gripped moves as one, by all the minutes that were asked for. It stops short
  // only where one minute more wouldn't fit.
  spec gripped = if grip is :departure(leg) { leg } else { 0 }
  spec moved = result.starts[gripped] - train.starts[gripped]
  claim every leg in 0..stretch_count { result.starts[leg] == start_after(train, grip, moved, leg) }
  claim min(minutes, 0) <= moved <= max(minutes, 0)
  claim moved == minutes
    or not can_move(train, grip, moved + (if minutes > 0 { 1 } else { -1 }), season)

  (earlier, later) = slack(train, grip, season)
  change = minutes.clamp(-earlier, later)
  starts = List.filled_by(
    stretch_count,
    leg => train.starts[leg] + (if grip.holds(leg) { change } else { 0 }),
  )
  Train { kind: train.kind, direction: train.direction, starts }
}

pub fn turned_round(train: Train) -> Train {
  claim result.direction != train.direction
  claim result.kind == train.kind and result.starts == train.starts

  Train { ..train, direction: if train.direction == :down { :up } else { :down } }
}
