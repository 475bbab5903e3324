// The dog's perfect day. She sets out from the farm when the line opens, runs beside every train
// for one mile, never on the same mile twice, and is home by the time it closes.
import ./line { Mile, farm_mile, last_mile }
import ./season { Season }
import ./train { Train }

// Between races she pants for this many minutes, and then trots at this many minutes a mile.
pub const panting_minutes = 5
pub const trotting_pace = 8

// The mile between this milepost and the next one toward the port.
pub type Course = Int where 0 <= it < last_mile

// Where to race each train, by its position in the timetable.
pub type Plan = Map<Int, Course>

pub data Race { key train: Int, course: Course, from: Mile, to: Mile, starts: Int, ends: Int }

pub fn race_on(course: Course, train: Train, position: Int) -> Race {
  (from, to) = if train.direction == :down { (course, course + 1) } else { (course + 1, course) }
  Race { train: position, course, from, to, starts: train.leaves(from), ends: train.reaches(to) }
}

// Where the dog is, and the minute from which she's free to go somewhere else.
pub data Rest { mile: Mile, minute: Int }

pub fn morning(season: Season) -> Rest { Rest { mile: farm_mile, minute: season.opens() } }

pub fn Race.rest(self) -> Rest { Rest { mile: @to, minute: @ends + panting_minutes } }

pub fn Rest.reaches(self, mile: Mile) -> Int { @minute + (mile - @mile).abs() * trotting_pace }

// The way to a race, or the way home if `race` is none.
pub data Trot { from: Rest, to: Mile, due: Int, race: Race? }

pub fn Trot.arrives(self) -> Int { @from.reaches(@to) }

pub fn Trot.is_late(self) -> Bool { @arrives() > @due }

pub fn races(timetable: [Train], plan: Plan) -> List<Race> {
  var found = List<Race>()
  for position, train in timetable {
    if plan.get(position) is some(course) { found.push(race_on(course, train, position)) }
  }

  found.sorted_by(race => race.starts)
}

pub fn trots(races: [Race], season: Season) -> List<Trot> {
  List.filled_by(races.size + 1, i => {
    from = if i == 0 { morning(season) } else { races[i - 1].rest() }
    if races.get(i) is some(race) {
      Trot { from, to: race.from, due: race.starts, race }
    } else {
      Trot { from, to: farm_mile, due: season.closes(), race: none }
    }
  })
}

// Whether an earlier race was run on the same mile as this one.
pub fn is_repeat(races: [Race], i: Int) -> Bool {
  races[..i].any(earlier => earlier.course == races[i].course)
}

pub fn is_possible(races: [Race], season: Season) -> Bool {
  claim result == (keeps_every_appointment(races, season) and has_no_mile_twice(races))

  for i in 0..races.size {
    if is_repeat(races, i) { return false }
  }

  not trots(races, season).any(trot => trot.is_late())
}

pub fn is_perfect(timetable: [Train], plan: Plan, season: Season) -> Bool {
  planned = races(timetable, plan)
  planned.size == timetable.size and is_possible(planned, season)
}

// The numbers are written out again here, as the page tells them to the player.
spec fn keeps_every_appointment(races: [Race], season: Season) -> Bool {
  every i, race in races {
    (if i == 0 {
      season.opens() + 8 * (race.from - 5).abs() <= race.starts
    } else {
      races[i - 1].ends + 5 + 8 * (race.from - races[i - 1].to).abs() <= race.starts
    }) and (i < races.size - 1 or race.ends + 5 + 8 * (race.to - 5).abs() <= season.closes())
  }
}

spec fn has_no_mile_twice(races: [Race]) -> Bool {
  every i in 0..races.size {
    every j in 0..i { races[i].course != races[j].course }
  }
}
