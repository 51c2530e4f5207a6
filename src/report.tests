import ./samples

test "a risk is rounded up" {
  expect [0, 1, 2000, 100_000].map(count => percent(count, 100_000))
    == ["-", "0.1%", "2.0%", "100.0%"]
}

test "a warning is for fewer than 10 years of readings, or 500 possible years" {
  rest = ", so the real risks may be several times higher.\n"
  expect warnings(10, 500) == ""
  expect warnings(9, 500) == "Warning: only 9 years of sea readings{rest}"
  expect warnings(10, 499) == "Warning: only 499 possible years{rest}"
  expect warnings(1, 1)
    == "Warning: only 1 year of sea readings{rest}Warning: only 1 possible year{rest}"
}

test "weeks are numbered as in Norway" {
  expect week_of(Date { year: 2027, month: 1, day: 3 }) == "2026-W53"
  expect week_of(Date { year: 2027, month: 1, day: 4 }) == "2027-W01"
}

test "early, likely and late are the years that a sort would find" {
  pen = Pen { name: "A", fish: 100, grams: 1000.0, harvest_grams: 1900.0, harvest_fast_days: 3 }
  site = Farm { pens: [pen], silos: samples.silos(), appetite: samples.appetite() }
  (grown, _) =
    samples.whole_forecast(site, samples.outlook(133, 2.0), farm.periods(130, 0, 7), 100, 0)
  days = List.filled_by(100, year => grown.outcome(0, year).harvest_day else 999).sorted()
  Prospects { early, likely, late } = prospects_of(0, grown)
  expect [early, likely, late].map(outcome => outcome.harvest_day else 999)
    == [days[9], days[49], days[89]]
  expect days[9] < days[49] < days[89]
}
