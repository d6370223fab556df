import ./helpers { of, start }

// On the first day, two sim licenses are freed for an hour, and one is used. The next day's wave
// license is used throughout, and its lint license not at all.
fn history() -> History {
  var made = History {}
  made.count_parking(start)
  made.add(start, 1h, [of("sim"), of("sim")], free: [of("sim")], in_use: [of("sim")])
  made.count_parking(start + 24h)
  made.add(start + 24h, 30m, [of("wave lint")], free: [of("lint lint")], in_use: [of("wave")])
  made
}

expect history().report(none) == """
  License  Hours freed  Hours used by others
  lint            0.50                  0.00
  sim             2.00                  1.00
  wave            0.50                  0.50
  Total           3.00                  1.50

  Sessions parked: 2
  """

expect history().report(Date.of(1970, 1, 2)) == """
  License  Hours freed  Hours used by others
  lint            0.50                  0.00
  wave            0.50                  0.50
  Total           1.00                  0.50

  Sessions parked: 1
  """
