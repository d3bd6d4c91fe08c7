// The routes that anyone may read. They're given the catalog, and nothing else.
import error
import format
import json { Json }
import server/http { Anyone, Request }
import server/verbs { Verbs }
import ./filing { Filing, FilingId }
import ./state { read_catalog }

pub fn add_routes(edit router: http.Router<Text>) { router.read("GET /filings/:id", show_filing) }

data FilingReply is Json { id: FilingId, filing: format.Flat<Filing> }

fn show_filing(_: Anyone, request: Request, id: FilingId) -> FilingReply {
  read_catalog(request, catalog => {
    filing: Filing = error.found(catalog.filings.get(id))
    FilingReply { id, filing: format.Flat(filing) }
  })
}
