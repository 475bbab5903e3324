import ./puzzle { Number, Puzzle }
import ./sighting { observe }

test "a train can be drawn through anything that's seen" (
  season: Season,
  number: Number,
  mile: Mile,
) {
  timetable = Puzzle(season, number).timetable
  for hour in season.first_hour..season.end_hour {
    watch = Watch { mile, hour }
    for seen in observe(timetable, watch) {
      expect sighting_of(through(seen, watch), watch) == seen
    }
  }
}

const held = Train { kind: :local, direction: :up, starts: [610, 625, 650, 665] }

test "a grip moves its own side of the siding" {
  expect shifted(held, :arrival(2), -4, :spring).starts == [606, 621, 650, 665]
  expect shifted(held, :departure(1), 3, :spring).starts == [610, 628, 653, 668]
}

test "a move stops when the wait runs out, or at the edge of the day" {
  expect shifted(held, :arrival(2), 99, :spring).starts == [620, 635, 650, 665]
  expect shifted(held, :departure(2), -99, :spring).starts == [610, 625, 640, 655]
  expect shifted(held, :whole, -99, :spring).departure() == 600
  expect shifted(held, :whole, 999, :spring).arrival() == 839
}
