// The routes that anyone may read. They're given the catalog, and nothing else.
import error
import format
import json { Json }
import time { Date }
import server/http { Anyone, Request }
import server/verbs { Verbs }
import ./catalog { Catalog }
import ./citation { Citation }
import ./cocitation
import ./families { FamilyId }
import ./filing { Field, Filing, FilingId }
import ./labels { FamilyLabel, label }
import ./paging { Page, PageQuery, whole_list_limits }
import ./pairs { Basis }
import ./rankings { Cohort, Standing }
import ./revivals { Periods }
import ./ruling { Ruling }
import ./search { PublicSearch, SearchQuery, SearchReply }
import ./state { read_catalog }

pub fn add_routes(edit router: http.Router<Text>) {
  router.read("GET /filings/:id", show_filing)
  router.read("GET /filings/:id/cited-by", list_citations)
  router.read("GET /families/:id", show_family)
  router.read("GET /families/:id/cited-by", list_citing_families)
  router.read("GET /rankings", list_ranking)

  router.with(whole_list_limits, group => {
    group.read("GET /families/:id/cited-with", list_companions)
    group.read("GET /revivals", list_revivals)
    group.read("GET /prior-art", list_prior_art)
  })
}

// Any of a family's filings leads to it, so a saved address still works after a merge.
fn find_family(catalog: Catalog, id: FilingId) -> FamilyId {
  error.found(catalog.families.family_of(id))
}

data FilingReply is Json { id: FilingId, family: FamilyId, filing: format.Flat<Filing> }

fn show_filing(_: Anyone, request: Request, id: FilingId) -> FilingReply {
  read_catalog(request, catalog => {
    filing: Filing = error.found(catalog.filings.get(id))
    FilingReply { id, family: find_family(catalog, id), filing: format.Flat(filing) }
  })
}

type Verdict = counts | same_family | same_owner

table verdict_of(ruling: Ruling) -> Verdict {
  :counts(_)   => :counts
  :same_family => :same_family
  :same_owner  => :same_owner
}

data CitationReply is Json { citation: format.Flat<Citation>, verdict: Verdict }

fn list_citations(
  _: Anyone,
  request: Request,
  id: FilingId,
  page_query: PageQuery,
) -> Page<CitationReply> {
  pager = page_query.checked(request)
  read_catalog(request, catalog => {
    if not catalog.filings.has(id) { fail error.not_found() }
    page = catalog.tally.citations_of(id, pager.from, pager.limit)
    items = page.items.map(((citation, ruling)) => CitationReply {
      citation: format.Flat(citation),
      verdict: verdict_of(ruling),
    })

    Page { items, next: page.next }
  })
}

data FamilyReply is Json {
  label: format.Flat<FamilyLabel>,
  filings: List<FilingId>,
  examiners: Standing,
  anyone: Standing,
}

fn show_family(_: Anyone, request: Request, id: FilingId) -> FamilyReply {
  read_catalog(request, catalog => {
    family = find_family(catalog, id)
    FamilyReply {
      label: label(catalog, family),
      filings: catalog.families.filings_in(family),
      examiners: catalog.rankings.standing_of(:examiners, family),
      anyone: catalog.rankings.standing_of(:anyone, family),
    }
  })
}

data BasisQuery is http.Query { by: Basis = :examiners }
data CitingFamily is Json { label: format.Flat<FamilyLabel>, first_cited: Date }

fn list_citing_families(
  _: Anyone,
  request: Request,
  id: FilingId,
  query: BasisQuery,
  page_query: PageQuery,
) -> Page<CitingFamily> {
  pager = page_query.checked_with(query, request)
  read_catalog(request, catalog => {
    family = find_family(catalog, id)
    page = catalog.tally.pairs.page_citing(query.by, family, pager.from, pager.limit)
    items = page.items.map(((citing, first_cited)) => CitingFamily {
      label: label(catalog, citing),
      first_cited,
    })

    Page { items, next: page.next }
  })
}

type Times = Int where it >= 1
data CompanionsQuery is http.Query { by: Basis = :examiners, at_least: Times = 2 }
data CompanionReply is Json { label: format.Flat<FamilyLabel>, together: Int }

fn list_companions(
  _: Anyone,
  request: Request,
  id: FilingId,
  query: CompanionsQuery,
  page_query: PageQuery,
) -> Page<CompanionReply> {
  pager = page_query.checked_with(query, request)
  read_catalog(request, catalog => {
    family = find_family(catalog, id)
    found = cocitation.companions(catalog.tally.pairs, query.by, family, query.at_least)
    pager.select(found, it => CompanionReply {
      label: label(catalog, it.family),
      together: it.together,
    })
  })
}

data CohortQuery is http.Query { year: Int, field: Field, by: Basis = :examiners }
data RankedFamily is Json { label: format.Flat<FamilyLabel>, standing: format.Flat<Standing> }

fn list_ranking(
  _: Anyone,
  request: Request,
  query: CohortQuery,
  page_query: PageQuery,
) -> Page<RankedFamily> {
  pager = page_query.checked_with(query, request)
  read_catalog(request, catalog => {
    cohort = Cohort { year: query.year, field: query.field }
    page = catalog.rankings.page(query.by, cohort, pager.from, pager.limit)
    items = page.items.map(((family, standing)) => RankedFamily {
      label: label(catalog, family),
      standing: format.Flat(standing),
    })

    Page { items, next: page.next }
  })
}

data RevivalsQuery is http.Query { by: Basis = :examiners, field: Field?, as_of: Date? }
data RevivalReply is Json { label: format.Flat<FamilyLabel>, recent: Int, earlier: Int }

fn list_revivals(
  _: Anyone,
  request: Request,
  query: RevivalsQuery,
  page_query: PageQuery,
) -> Page<RevivalReply> {
  pager = page_query.checked_with(query, request)
  as_of = query.as_of else time.date(Clock.now())
  periods = error.check_field("as_of", Periods.ending(as_of), "is too early")
  read_catalog(request, catalog => {
    found = revivals.find(catalog, query.by, periods, query.field)
    pager.select(found, it => RevivalReply {
      label: label(catalog, it.family),
      recent: it.recent,
      earlier: it.earlier,
    })
  })
}

fn list_prior_art(
  _: Anyone,
  request: Request,
  query: SearchQuery,
  page_query: PageQuery,
) -> SearchReply {
  pager = page_query.checked_with(query, request)
  search = PublicSearch(query)
  read_catalog(request, catalog => search.answer(catalog, pager))
}
