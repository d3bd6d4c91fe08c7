import ./citation { Citation }
import ./filing { Filing, FilingId }
import ./samples { day, sample_filing }

// The recent and earlier counts, on 2026-06-15, of a family that others first cited on these dates.
fn revival_of(dates: [Str], filed: Str = "2016-06-15") -> (Int, Int)? {
  var catalog = Catalog()
  catalog.publish([("EP1", Filing { ..sample_filing(), filed: day(filed) })])
  for i, date in dates {
    citing: FilingId = "US{i}"
    catalog.publish([(citing, sample_filing(owner: "Bolt"))])
    catalog.add_citations([Citation { citing, cited: "EP1", date: day(date), source: :examiner }])
  }

  periods = Periods.ending(day("2026-06-15")) else panic("that's late enough")
  revival = try find(catalog, :examiners, periods, none).first()
  (revival.recent, revival.earlier)
}

test "a family has to be ten years old" {
  burst = ["2025-01-01", "2025-01-01", "2025-01-01"]
  expect revival_of(burst) == (3, 0)
  expect revival_of(burst, filed: "2016-06-16") is none
}

test "each period has its last day and not the day before it begins" {
  expect revival_of(["2024-06-16", "2025-01-01", "2026-06-15"]) == (3, 0)
  expect revival_of(["2024-06-15", "2025-01-01", "2026-06-15"]) is none
  expect revival_of(["2024-06-16", "2025-01-01", "2026-06-16"]) is none
  burst = ["2025-01-01", "2025-01-01", "2025-01-01"]
  expect revival_of([burst[0], burst[1], burst[2], "2019-06-15", "2019-06-16", "2024-06-15"])
    == (3, 2)
}

test "the rate has to triple" {
  expect is_sudden(6, 5) and not is_sudden(5, 5) and not is_sudden(6, 6)
  expect not is_sudden(2, 0)
  expect not is_sudden(200, 500)  // It's cited a hundred times every year.
}
