// Values that the tests of several modules use.
import time { Date }
import ./filing { Filing }

pub fn day(text: Str) -> Date { Date.read(text) else panic("that's not a date") }

pub fn sample_filing(owner: Str = "Acme") -> Filing {
  Filing {
    title: "A widget",
    field: "H04L",
    filed: day("2010-01-01"),
    published: day("2020-01-01"),
    owners: [owner],
  }
}
