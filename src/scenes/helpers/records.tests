// Makes the records that the tests post. They're the plain model's values, so the same post can go
// to both the server and the model, and a test can give one any value, valid or not.
import /src/model { ModelCitation, ModelFiling, ModelLink, ModelTransfer }

// It has an owner of its own, unless `owners` is given.
pub fn filing(
  id: Str,
  filed: Str = "2010-01-01",
  published: Str? = "2020-01-01",
  field: Str = "H04L",
  owners: List<Text>? = none,
  transfers: [ModelTransfer] = [],
) -> ModelFiling {
  ModelFiling {
    id,
    title: "Title of {id}",
    field,
    filed,
    published,
    owners: owners else ["Owner of {id}"],
    transfers,
  }
}

pub fn transfer(date: Str, owners: [Text]) -> ModelTransfer { ModelTransfer { date, owners } }

pub fn link(id: Str, other: Str) -> ModelLink { ModelLink { filing: id, other } }

// A citation with this date counts toward a revival today. One with the usual date doesn't.
pub const recently = "2026-01-01"

pub fn citation(
  citing: Str,
  cited: Str,
  date: Str = "2021-01-01",
  source: Str = "examiner",
) -> ModelCitation {
  ModelCitation { citing, cited, date, source }
}
