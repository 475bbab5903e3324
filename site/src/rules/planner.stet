// Searches for a perfect day. Nothing here needs a proof, since a puzzle checks the plan it's
// given.
import ./line { farm_mile }
import ./outing { Plan, Race, Rest }
import ./season { Season }
import ./train { Train }

type Search { races: List<Race>, train_count: Int, closes: Int, plan: Plan, tries_left: Int }

// Gives up after a few hundred tries, since it's quicker to make another timetable.
pub fn find_plan(timetable: [Train], season: Season) -> Plan? {
  var search = Search {
    races: outing.every_race(timetable).sorted_by(race => race.ends),
    train_count: timetable.size,
    closes: season.closes(),
    plan: Map(),
    tries_left: 400,
  }

  if search.go_on_from(outing.morning(season)) { search.plan } else { none }
}

fn Search.go_on_from(edit self, rest: Rest) -> Bool {
  if @plan.size == @train_count { return rest.reaches(farm_mile) <= @closes }
  if @tries_left == 0 { return false }
  @tries_left -= 1

  open = @races.filter(race => @is_open(race, rest))
  trains_in_reach = Set.of(open.map(race => race.train))
  if @plan.size + trains_in_reach.size < @train_count { return false }
  for race in open {
    @plan[race.train] = race.course
    if @go_on_from(race.rest()) { return true }
    @plan.swap_remove(race.train)
  }

  false
}

fn Search.is_open(self, race: Race, rest: Rest) -> Bool {
  rest.reaches(race.from) <= race.starts
    and not @plan.any((train, course) => train == race.train or course == race.course)
}
