// Makes the hidden timetable. A season and a number always give the same one, so a saved game holds
// only those, and friends can play the same puzzle.
import random { Rng }
import ./line { stretch_count }
import ./outing { Plan }
import ./planner
import ./scheduler { Booking, schedule }
import ./season { Season }
import ./train {
  Direction, Kind, Train, each_wait_is_for_one_train, never_share, wait_only_for_the_track,
  waits_are_for_one_train,
}

pub const last_number = 999
pub type Number = Int where 1 <= it <= last_number, "Choose a number from 1 to 999."

// A shorter hold is too small to see on the chart.
const shortest_hold = 5

pub type Puzzle {
  pub readonly season: Season,
  pub readonly timetable: List<Train>,
  pub readonly perfect_day: Plan,
}
  claim never_share(@timetable)
  claim wait_only_for_the_track(@timetable)
  claim waits_are_for_one_train(@timetable)
  claim @timetable.size == @season.trains
  // The line is empty overnight, so one day's trains can't meet the next day's.
  claim every train in @timetable {
    @season.opens() <= train.departure() and train.arrival() < @season.closes()
  }
  claim outing.is_perfect(@timetable, @perfect_day, @season)

pub fn Puzzle.new(season: Season, number: Number) -> Puzzle {
  claim result.season == season

  var rng = random.stream(number, Int(season))
  loop {
    timetable = schedule(book_trains(season, edit rng))
    if timetable.size != season.trains or timetable.sum(count_holds) < season.holds { continue }
    if not timetable.all(train => season.has_room_for(train)) { continue }

    // `is_fair` has seen to this already, but the signalman would be wrong without it.
    if not each_wait_is_for_one_train(timetable) { continue }
    perfect_day = planner.find_plan(timetable, season) else continue
    if outing.is_perfect(timetable, perfect_day, season) {
      return Puzzle { season, timetable, perfect_day }
    }
  }
}

// Books trains at random times, and keeps each that leaves the puzzle fair. It may come up short.
fn book_trains(season: Season, edit rng: Rng) -> List<Booking> {
  var bookings = List<Booking>()
  for _ in 0..season.trains * 6 {
    if bookings.size == season.trains { break }

    // The first few bookings make sure of one train of each kind.
    kind = Kind.all.get(bookings.size) else Kind.all[rng.below(Kind.all.size)]
    direction = Direction.all[rng.below(2)]
    departure = season.opens() + rng.below(season.closes() - season.opens())
    bookings.push(Booking { kind, direction, departure })
    if not is_fair(bookings, season) { _ = bookings.pop() }
  }

  bookings.sorted_by(booking => booking.departure)
}

fn is_fair(bookings: [Booking], season: Season) -> Bool {
  down_count = bookings.count(booking => booking.direction == :down)
  if max(down_count, bookings.size - down_count) > season.trains / 2 + 1 { return false }

  trains = schedule(bookings)
  for i, train in trains {
    if train.departure() != bookings[i].departure or not season.has_room_for(train) { return false }
    if holds(train).any(hold => hold < shortest_hold) { return false }
    if trains[..i].any(other => are_confusing(train, other)) { return false }
  }

  true
}

fn holds(train: Train) -> List<Int> {
  [1, 2, 3].map(leg => train.wait_at(train.start_of(leg))).filter(wait => wait > 0)
}

fn count_holds(train: Train) -> Int { holds(train).size }

// Whether two trains ever want the same stretch at the same moment. The player would then have to
// know how the scheduler orders a queue, and a siding would need room for two trains one way.
fn are_confusing(a: Train, b: Train) -> Bool {
  for stretch in 0..stretch_count {
    if asks_for(a, stretch) <= b.enters(stretch) and asks_for(b, stretch) <= a.enters(stretch) {
      return true
    }
  }

  false
}

fn asks_for(train: Train, stretch: line.Stretch) -> Int {
  train.reaches(train.start_of(train.direction.stretch(stretch)))
}
