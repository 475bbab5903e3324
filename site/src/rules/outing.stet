// The dog's perfect day. She sets out from the farm when the line opens, runs beside every train
// for one mile, never on the same mile twice, and is home by the time it closes.
import ./line { Mile, farm_mile, last_mile }
import ./season { Season }
import ./train { Train }

// Between races she pants for this many minutes, and then trots at this many minutes a mile.
pub const panting_minutes = 5
pub const trotting_pace = 8

// The mile between this milepost and the next one toward the port.
pub type Course = Int where 0 <= it < last_mile

// Where to race each train, by its position in the timetable.
pub type Plan = Map<Int, Course>

pub data Race { key train: Int, course: Course, from: Mile, to: Mile, starts: Int, ends: Int }

pub fn race_on(course: Course, train: Train, position: Int) -> Race {
  (from, to) = if train.direction == :down { (course, course + 1) } else { (course + 1, course) }
  Race { train: position, course, from, to, starts: train.leaves(from), ends: train.reaches(to) }
}

// The races that this train offers, one on each mile, from the town to the port.
pub fn races_with(train: Train, position: Int) -> List<Race> {
  List.filled_by(last_mile, course => race_on(course, train, position))
}

pub fn every_race(timetable: [Train]) -> List<Race> {
  var found = List<Race>()
  for position, train in timetable { found.append(races_with(train, position)) }
  found
}

// Where the dog is, and the minute from which she's free to go somewhere else.
pub data Rest { mile: Mile, minute: Int }

pub fn morning(season: Season) -> Rest { Rest { mile: farm_mile, minute: season.opens() } }

pub fn Race.rest(self) -> Rest { Rest { mile: @to, minute: @ends + panting_minutes } }

pub fn Rest.reaches(self, mile: Mile) -> Int { @minute + (mile - @mile).abs() * trotting_pace }

// The way to a race, or the way home if `race` is none.
pub data Trot { from: Rest, to: Mile, due: Int, race: Race? }

pub fn Trot.arrives(self) -> Int { @from.reaches(@to) }

pub fn Trot.is_late(self) -> Bool { @arrives() > @due }

pub fn races(timetable: [Train], plan: Plan) -> List<Race> {
  claim every race in result { is_as_planned(race, timetable, plan) }
  claim every position in 0..timetable.size {
    if plan.has(position) {
      any race in result { race.train == position }
    }
  }

  claim (result.size == timetable.size)
    == every position in 0..timetable.size { plan.has(position) }
  claim every i in 0..result.size {
    every j in 0..i {
      result[j].train != result[i].train and result[j].starts <= result[i].starts
    }
  }

  var found = List<Race>()
  for position, train in timetable {
    invariant every race in found {
      race.train < position and is_as_planned(race, timetable, plan)
    }

    invariant found.size <= position
    invariant every i in 0..found.size {
      every j in 0..i { found[j].train != found[i].train }
    }

    if plan.get(position) is some(course) { found.push(race_on(course, train, position)) }
  }

  found.sorted_by(race => race.starts)
}

pub fn trots(races: [Race], season: Season) -> List<Trot> {
  List.filled_by(races.size + 1, i => {
    from = if i == 0 { morning(season) } else { races[i - 1].rest() }
    if races.get(i) is some(race) {
      Trot { from, to: race.from, due: race.starts, race }
    } else {
      Trot { from, to: farm_mile, due: season.closes(), race: none }
    }
  })
}

// Whether an earlier race was run on the same mile as this one.
pub fn is_repeat(races: [Race], i: Int) -> Bool {
  races[..i].any(earlier => earlier.course == races[i].course)
}

pub fn is_possible(races: [Race], season: Season) -> Bool {
  claim result == (keeps_every_appointment(races, season) and has_no_mile_twice(races))

  for i in 0..races.size {
    if is_repeat(races, i) { return false }
  }

  not trots(races, season).any(trot => trot.is_late())
}

pub fn is_perfect(timetable: [Train], plan: Plan, season: Season) -> Bool {
  claim result == races_every_train(timetable, plan, season)

  planned = races(timetable, plan)
  proof one_after_another(planned, season)
  planned.size == timetable.size and is_possible(planned, season)
}

// The numbers are written out again here, as the page tells them to the player.
spec fn keeps_every_appointment(races: [Race], season: Season) -> Bool {
  every i, race in races {
    (if i == 0 {
      season.opens() + 8 * (race.from - 5).abs() <= race.starts
    } else {
      races[i - 1].ends + 5 + 8 * (race.from - races[i - 1].to).abs() <= race.starts
    }) and (i < races.size - 1 or race.ends + 5 + 8 * (race.to - 5).abs() <= season.closes())
  }
}

spec fn has_no_mile_twice(races: [Race]) -> Bool {
  every i in 0..races.size {
    every j in 0..i { races[i].course != races[j].course }
  }
}

spec fn start_line(train: Train, course: Int) -> Int {
  if train.direction == :down { course } else { course + 1 }
}

spec fn finish_line(train: Train, course: Int) -> Int {
  if train.direction == :down { course + 1 } else { course }
}

spec fn is_as_planned(race: Race, timetable: [Train], plan: Plan) -> Bool {
  if not 0 <= race.train < timetable.size { return false }
  train = timetable[race.train]
  plan.get(race.train) == race.course
    and race.from == start_line(train, race.course)
    and race.to == finish_line(train, race.course)
    and race.starts == train.leaves(race.from)
    and race.ends == train.reaches(race.to)
    and race.ends == race.starts + train.kind.pace
}

// The perfect day in terms of the trains alone, with no list of races and no order among them.
spec fn races_every_train(timetable: [Train], plan: Plan, season: Season) -> Bool {
  (every i in 0..timetable.size { plan.has(i) })
    and (every i, train in timetable { fits_the_day(train, plan[i], season) })
    and every i, a in timetable {
      every j, b in timetable {
        i == j
          or (plan[i] != plan[j]
            and (leaves_time_for(a, plan[i], b, plan[j])
              or leaves_time_for(b, plan[j], a, plan[i])))
      }
    }
}

spec fn fits_the_day(train: Train, course: Int, season: Season) -> Bool {
  (from, to) = (start_line(train, course), finish_line(train, course))
  season.opens() + 8 * (from - 5).abs() <= train.leaves(from)
    and train.reaches(to) + 5 + 8 * (to - 5).abs() <= season.closes()
}

spec fn leaves_time_for(train: Train, course: Int, next: Train, next_course: Int) -> Bool {
  (from, to) = (finish_line(train, course), start_line(next, next_course))
  train.reaches(from) + 5 + 8 * (to - from).abs() <= next.leaves(to)
}

spec fn can_follow(earlier: Race, later: Race) -> Bool {
  earlier.ends + 5 + 8 * (later.from - earlier.to).abs() <= later.starts
}

// A race and its panting take at least as long as trotting that mile, so no race is a short cut.
proof fn one_after_another(races: [Race], season: Season) {
  require every race in races {
    (race.to - race.from).abs() == 1 and race.starts + 3 <= race.ends
  }

  claim if keeps_every_appointment(races, season) {
    every i, race in races {
      season.opens() + 8 * (race.from - 5).abs() <= race.starts
        and race.ends + 5 + 8 * (race.to - 5).abs() <= season.closes()
        and every j in 0..i { can_follow(races[j], race) }
    }
  }

  if races.size > 0 and keeps_every_appointment(races, season) {
    prove every i in 0..races.size {
      every j in 0..i { can_follow(races[j], races[i]) }
    }
  }
}
