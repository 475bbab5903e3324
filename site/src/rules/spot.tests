test "every minute and milepost belongs to the watch that would see it" {
  for season in Season.all {
    for minute in season.opens()..season.closes() {
      for mile in 0..=last_mile {
        expect Spot { minute: F64(minute), mile: F64(mile) }.watch(season)
          == Watch { mile, hour: minute / 60 }
      }
    }
  }
}

test "a click in the chart's margin picks the nearest hour and place" {
  expect Spot { minute: 475.0, mile: -1.2 }.watch(:harvest) == Watch { mile: 0, hour: 8 }
  expect Spot { minute: 965.0, mile: 12.7 }.watch(:harvest) == Watch { mile: 12, hour: 15 }
}
