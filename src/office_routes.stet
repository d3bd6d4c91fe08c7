// The routes by which offices post their records, read them back, and search for prior art.
import error
import format
import json { Json }
import system
import time { Date }
import server/http { Request, Response, SignedIn }
import server/verbs { Verbs }
import ./citation { Citation }
import ./filing { Filing, FilingId }
import ./link { Link }
import ./office
import ./paging { Page, PageQuery, whole_list_limits }
import ./search { OfficeSearch, OfficeSearchReply, SearchQuery }
import ./state { database }
import ./turns { in_turn }

// One link can move every citation of a large family, and an office can't send less than one link.
// So these routes get all the time and memory that the server can give.
const batch_limits = http.Options {
  max_body: 4 << 20,
  cpu: 60s,
  time_limit: turns.time_limit,
  memory: system.no_limit,
}

pub fn add_routes(edit router: http.Router<Text>) {
  router.read("GET /office/filings/:id", show_filing)
  router.read("GET /office/filings/:id/links", list_links)
  router.read("GET /office/filings/:id/citations", list_citations)
  router.with(whole_list_limits, group => group.read("GET /office/prior-art", list_prior_art))

  router.with(batch_limits, group => {
    // allow(mass-assignment): a Filing holds only what its office says about it.
    group.write("POST /office/filings", post_filings)
    group.write("POST /office/links", post_links)
    group.write("POST /office/links/withdraw", withdraw_links)
    group.write("POST /office/citations", post_citations)
    group.write("POST /office/citations/withdraw", withdraw_citations)
  })
}

const max_batch_size = 1_000

data FilingRecord is Json { id: FilingId, filing: format.Flat<Filing> }

data FilingBatch is Json { filings: List<FilingRecord> }
  where filings.size <= max_batch_size, "can have at most 1,000 filings"

// Above all, this keeps a filing from being shown ahead of its publication date.
fn refuse_future(list: Str, dates: [Date], now: Moment) {
  if dates.find_where(date => date > time.date(now)) is some(index) {
    refusal = error.bad_request("a date is in the future", code: "future_date")
    fail error.with_field(refusal, "{list}[{index}]")
  }
}

fn post_filings(caller: SignedIn<Text>, request: Request, batch: FilingBatch) -> Response {
  filings = batch.filings.map(record => (record.id, record.filing.value))
  in_turn(() => database.write(request, caller, (state, tx) => {
    refuse_future("filings", filings.map(((_, filing)) => filing.latest_date()), tx.now)
    state.post_filings(office.making(tx), Map.of_pairs(filings))
    http.empty(204)
  }))
}

fn show_filing(caller: SignedIn<Text>, request: Request, id: FilingId) -> FilingRecord {
  database.read(request, state => {
    filing = error.found(state.register.filing(office.signed_in(caller), id))
    FilingRecord { id, filing: format.Flat(filing) }
  })
}

data LinkBatch is Json { links: List<Link> }
  where links.size <= max_batch_size, "can have at most 1,000 links"

fn post_links(caller: SignedIn<Text>, request: Request, batch: LinkBatch) -> Response {
  in_turn(() => database.write(request, caller, (state, tx) => {
    state.post_links(office.making(tx), batch.links)
    http.empty(204)
  }))
}

fn withdraw_links(caller: SignedIn<Text>, request: Request, batch: LinkBatch) -> Response {
  in_turn(() => database.write(request, caller, (state, tx) => {
    state.withdraw_links(office.making(tx), batch.links)
    http.empty(204)
  }))
}

fn list_links(
  caller: SignedIn<Text>,
  request: Request,
  id: FilingId,
  page_query: PageQuery,
) -> Page<Link> {
  pager = page_query.checked(request)
  database.read(request, state => {
    Page(state.register.links_from(office.signed_in(caller), id, pager.from, pager.limit))
  })
}

data CitationBatch is Json { citations: List<Citation> }
  where citations.size <= max_batch_size, "can have at most 1,000 citations"

fn post_citations(caller: SignedIn<Text>, request: Request, batch: CitationBatch) -> Response {
  in_turn(() => database.write(request, caller, (state, tx) => {
    refuse_future("citations", batch.citations.map(citation => citation.date), tx.now)
    state.post_citations(office.making(tx), batch.citations)
    http.empty(204)
  }))
}

fn withdraw_citations(caller: SignedIn<Text>, request: Request, batch: CitationBatch) -> Response {
  in_turn(() => database.write(request, caller, (state, tx) => {
    state.withdraw_citations(office.making(tx), batch.citations)
    http.empty(204)
  }))
}

fn list_citations(
  caller: SignedIn<Text>,
  request: Request,
  id: FilingId,
  page_query: PageQuery,
) -> Page<Citation> {
  pager = page_query.checked(request)
  database.read(request, state => {
    Page(state.register.citations_from(office.signed_in(caller), id, pager.from, pager.limit))
  })
}

fn list_prior_art(
  caller: SignedIn<Text>,
  request: Request,
  query: SearchQuery,
  page_query: PageQuery,
) -> OfficeSearchReply {
  claim if succeeds {
    query.for_filing is some(id) and office.is_filed_at(id, caller.id)
  }

  pager = page_query.checked_with(query, request)
  search = OfficeSearch(query)
  database.read(request, state => {
    relatives = state.register.relatives(office.signed_in(caller), search.for_filing)
      else fail error.with_field(error.not_found(), "for")
    search.answer(state.catalog, relatives, pager)
  })
}
