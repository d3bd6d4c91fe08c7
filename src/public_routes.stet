// The routes that anyone may read. They're given the catalog, and nothing else.
import error
import format
import json { Json }
import server/http { Anyone, Request }
import server/verbs { Verbs }
import ./catalog { Catalog }
import ./families { FamilyId }
import ./filing { Filing, FilingId }
import ./state { read_catalog }

pub fn add_routes(edit router: http.Router<Text>) {
  router.read("GET /filings/:id", show_filing)
  router.read("GET /families/:id", show_family)
}

// Any of a family's filings leads to it, so a saved address still works after a merge.
fn find_family(catalog: Catalog, id: FilingId) -> FamilyId {
  error.found(catalog.families.family_of(id))
}

data FilingReply is Json { id: FilingId, family: FamilyId, filing: format.Flat<Filing> }

fn show_filing(_: Anyone, request: Request, id: FilingId) -> FilingReply {
  read_catalog(request, catalog => {
    filing: Filing = error.found(catalog.filings.get(id))
    FilingReply { id, family: find_family(catalog, id), filing: format.Flat(filing) }
  })
}

data FamilyReply is Json { family: FamilyId, filings: List<FilingId> }

fn show_family(_: Anyone, request: Request, id: FilingId) -> FamilyReply {
  read_catalog(request, catalog => {
    family = find_family(catalog, id)
    FamilyReply { family, filings: catalog.families.filings_in(family) }
  })
}
