// How a family is shown in a reply.
import format
import json { Json }
import ./catalog { Catalog }
import ./families { FamilyId }
import ./filing { Field }

// What an examiner needs to recognize a family in a list. It's all from its earliest filing.
pub data FamilyLabel is Json { family: FamilyId, title: Text, year: Int, field: Field }

pub fn label(catalog: Catalog, family: FamilyId) -> format.Flat<FamilyLabel> {
  earliest = catalog.earliest_filing(family)
  format.Flat(FamilyLabel {
    family,
    title: earliest.title,
    year: earliest.filed.year,
    field: earliest.field,
  })
}
