import ./puzzle { Number, Puzzle }
import ./sighting { observe }

test "a train can be drawn through anything that's seen" (
  season: Season,
  number: Number,
  mile: Mile,
) {
  timetable = Puzzle(season, number).timetable
  for hour in season.first_hour..season.end_hour {
    watch = Watch { mile, hour }
    for seen in observe(timetable, watch) {
      expect sighting_of(through(seen, watch), watch) == seen
    }
  }
}
