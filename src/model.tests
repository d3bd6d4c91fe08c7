// A slow and plain version of what readers should see, which is worked out from scratch for each
// question. It's written from SPEC.md and NOTES.md, and uses none of the server's code. Dates are
// text, which sorts in the same order.
import json { Json }

pub data ModelTransfer { date: Text, owners: List<Text> }

pub data ModelFiling is Json {
  id: Text,
  title: Text,
  field: Text,
  filed: Text,
  published: Text?,
  owners: List<Text>,
  transfers: List<ModelTransfer>,
}

pub data ModelLink is Json { filing: Text, other: Text }
pub data ModelCitation is Json { citing: Text, cited: Text, date: Text, source: Text }

// A batch from one office.
pub type Post =
  | filings(List<ModelFiling>)
  | links(List<ModelLink>)
  | withdrawn_links(List<ModelLink>)
  | citations(List<ModelCitation>)
  | withdrawn_citations(List<ModelCitation>)

// All that stands posted.
pub data Model {
  filings: Map<Text, ModelFiling> = Map(),
  links: List<ModelLink> = [],
  citations: List<ModelCitation> = [],
}

pub fn Model.apply(edit self, post: Post) {
  match post {
    :filings(batch) => for filing in batch { @filings[filing.id] = filing }
    :links(batch) => for link in batch { _ = @links.push_unique(link) }
    :withdrawn_links(batch) => @links.retain(link => not batch.has(link))
    :citations(batch) => for citation in batch { _ = @citations.push_unique(citation) }
    :withdrawn_citations(batch) => @citations.retain(citation => not batch.has(citation))
  }
}

// The error that this office gets for a batch of citations, with its field if it has one.
pub fn Model.refusal(self, code: Str, batch: [ModelCitation], today: Str) -> Text? {
  if batch.find_where(it => it.date > today) is some(at) { return "future_date citations[{at}]" }
  for citation in batch {
    if not citation.citing.starts_with(code) { return "other_office" }
    if not @filings.has(citation.citing) { return "unknown_filing" }
  }

  early = try batch.find_where(it => it.date < @filings[it.citing].filed)
  "before_filing citations[{early}]"
}

pub fn Model.is_published(self, id: Str) -> Bool {
  @filings.get(id) is some(filing) and filing.published is not none
}

// The filings in this one's family, with the earliest first.
pub fn Model.family_of(self, id: Str) -> List<Text> { @relatives(id, office: "") }

// Another office's unpublished filing is as if it hadn't been posted. The public has no code.
fn Model.is_known_to(self, id: Str, office: Str) -> Bool {
  @is_published(id) or (@filings.has(id) and id.first_bytes(2) == office)
}

// The filings that this office can see to be linked to this one, with the earliest first.
fn Model.relatives(self, id: Str, office: Str) -> List<Text> {
  var found: List<Text> = [id]
  for _ in 0..@filings.size {
    for ModelLink { filing: a, other: b } in @links {
      if @is_known_to(a, office) and @is_known_to(b, office) and (found.has(a) or found.has(b)) {
        _ = found.push_unique(a)
        _ = found.push_unique(b)
      }
    }
  }

  found.sorted_by(each_id => "{@filings[each_id].filed} {each_id}")
}

fn ModelFiling.owners_on(self, date: Str) -> Set<List<u8>> {
  var owners = copy @owners
  for transfer in @transfers {
    if transfer.date <= date { owners = transfer.owners }
  }

  Set.of(owners.map(owner => letters_of(owner)))
}

// This is enough for the names in the tests' histories, whose only letter outside ASCII is é.
fn letters_of(name: Str) -> List<u8> {
  name.replace("é", "e").lower_ascii().bytes.filter(byte => byte.is_letter() or byte.is_digit())
}

// What the public is shown, on one basis. `counted` has the citations that count, with the names of
// families in place of filings.
pub data View { model: Model, families: List<Text>, counted: List<ModelCitation> }

fn Model.verdict(self, citation: ModelCitation) -> Str {
  ModelCitation { citing, cited, date, .. } = citation
  if not @is_published(citing) or not @is_published(cited) { return "hidden" }
  if @family_of(citing).has(cited) { return "same_family" }
  if @filings[citing].owners_on(date).has_any(@filings[cited].owners_on(date)) {
    "same_owner"
  } else {
    "counts"
  }
}

pub fn Model.verdicts_on(self, id: Str) -> List<Text> {
  shown = @citations.filter(it => it.cited == id and @verdict(it) != "hidden")
  shown.map(it => "{it.citing} {it.date} {it.source} {@verdict(it)}").sorted()
}

pub fn Model.view(self, by: Str) -> View {
  families = @filings.keys().filter(id => @is_published(id) and @family_of(id)[0] == id).sorted()
  counted = @citations
    .filter(it => @verdict(it) == "counts" and (by == "anyone" or it.source == "examiner"))
    .map(it => ModelCitation {
      ..it,
      citing: @family_of(it.citing)[0],
      cited: @family_of(it.cited)[0],
    })

  View { model: self, families, counted }
}

fn View.first_cited(self, citing: Str, cited: Str) -> Text? {
  dates =
    @counted.filter(it => it.citing == citing and it.cited == cited).map(it => it.date).sorted()
  copy try dates.first()
}

fn View.cites(self, citing: Str, cited: Str) -> Bool { @first_cited(citing, cited) is not none }

// Its id, title, year and field.
pub fn View.label(self, family: Str) -> Text {
  earliest = @model.filings[family]
  "{family} {earliest.title} {earliest.filed.first_bytes(4)} {earliest.field}"
}

pub fn View.cited_by(self, family: Str) -> List<Text> {
  @families.filter_map(citing => "{@label(citing)} {try @first_cited(citing, family)}")
}

fn View.cohort(self, year: Str, field: Str) -> List<Text> {
  @families.filter(
    id => @model.filings[id].filed.starts_with(year) and @model.filings[id].field == field
  )
}

// Its total, its rank, the size of its cohort, its percentile and its multiple of the average.
pub fn View.standing(self, family: Str) -> Text {
  earliest = @model.filings[family]
  totals = @cohort(earliest.filed.first_bytes(4), earliest.field).map(id => @cited_by(id).size)
  own = @cited_by(family).size
  tenths = 1000 * totals.count(total => total < own) / totals.size
  rank = 1 + totals.count(total => total > own)
  "{own} {rank} {totals.size} {tenths / 10}.{tenths % 10} {times_average(own, totals)}"
}

// To the nearest hundredth, with a half rounded up.
fn times_average(own: Int, totals: [Int]) -> Text {
  if totals.sum() == 0 { return "null" }
  hundredths = (1000 * own * totals.size / totals.sum() + 5) / 10
  "{hundredths / 100}.{(hundredths % 100).zero_pad(2)}"
}

pub fn View.ranking(self, year: Str, field: Str) -> List<Text> {
  @cohort(year, field)
    .sorted_by(id => -@cited_by(id).size)
    .map(id => "{@label(id)} {@standing(id)}")
}

pub fn View.cited_with(self, family: Str, at_least: Int) -> List<Text> {
  @families
    .map(
      other => (other, @families.count(citing => @cites(citing, family) and @cites(citing, other)))
    )
    .filter(((other, count)) => other != family and count >= at_least)
    .sorted_by(((_, count)) => -count)
    .map(((other, count)) => "{@label(other)} {count}")
}

// As text, 29 February sorts between its neighbors even in a year that doesn't have one.
fn years_before(date: Str, years: Int) -> Text {
  year = date.first_bytes(4).to_int() else panic("a date begins with its year")
  "{year - years}{date[4..]}"
}

// An empty `field` stands for all of them.
pub fn View.revivals(self, field: Str, as_of: Str) -> List<Text> {
  var found = List<(Int, Text)>()
  for family in @families {
    if field != "" and @model.filings[family].field != field { continue }
    dates = @families.filter_map(citing => @first_cited(citing, family))
    recent = dates.count(date => years_before(as_of, 2) < date <= as_of)
    earlier = dates.count(date => years_before(as_of, 7) < date <= years_before(as_of, 2))
    (recent_per_decade, earlier_per_decade) = (recent * 5, earlier * 2)
    is_old = @model.filings[family].filed <= years_before(as_of, 10)
    if is_old and recent >= 3 and recent_per_decade >= 3 * earlier_per_decade {
      found.push((earlier_per_decade - recent_per_decade, "{@label(family)} {recent} {earlier}"))
    }
  }

  found.sorted().map(((_, line)) => line)
}

// An empty text or list is a term that isn't given. Without an `office`, it's a public search.
pub data ModelSearch {
  before: Text,
  examined: Text,
  fields: List<Text>,
  known: List<Text>,
  office: Text = "",
}

// The error that a well-formed search gets, with its field if it has one.
pub fn Model.search_refusal(self, search: ModelSearch) -> Text? {
  if search.office != "" and search.examined == "" { return "bad_request for" }
  if search.before == "" and search.examined == "" { return "bad_request before" }
  if search.fields.is_empty() and search.known.is_empty() { return "bad_request field" }
  if not search.examined.starts_with(search.office) { return "other_office" }
  if search.examined != "" and not @is_known_to(search.examined, search.office) {
    return "not_found for"
  }

  "not_found known[{try search.known.find_where(id => not @is_published(id))}]"
}

pub fn Model.search_date(self, search: ModelSearch) -> Text {
  if search.before != "" { return search.before }
  @relatives(search.examined, search.office).map(id => @filings[id].filed).sorted()[0]
}

// The relative that gave an office's search its date, or "null" if it was given one.
pub fn Model.dated_by(self, search: ModelSearch) -> Text {
  if search.before != "" { return "null" }
  date = @search_date(search)
  @relatives(search.examined, search.office).filter(id => @filings[id].filed == date).sorted()[0]
}

// What the searching office has itself linked a relative to, and isn't one.
pub fn Model.not_followed(self, search: ModelSearch) -> List<Text> {
  relatives = @relatives(search.examined, search.office)
  var found = List<Text>()
  for link in @links {
    is_own = link.filing.starts_with(search.office)
    if is_own and relatives.has(link.filing) and not relatives.has(link.other) {
      _ = found.push_unique(link.other)
    }
  }

  found.sorted()
}

pub fn View.prior_art(self, search: ModelSearch) -> List<Text> {
  date = @model.search_date(search)
  known = search.known.map(id => @model.family_of(id)[0])
  examined: List<Text> = if search.examined == "" {
    []
  } else {
    @model.relatives(search.examined, search.office)
  }

  var found = List<(Int, F64, Int, Text, Text)>()
  for family in @families {
    filings = @model.family_of(family).map(id => @model.filings[id])
    if filings.any(it => examined.has(it.id) or search.known.has(it.id)) { continue }

    in_time = filings.filter(it => it.published is some(day) and day < date)
    in_field = filings.any(it => search.fields.any(field => it.field.starts_with(field)))
    together =
      @families.count(citing => @cites(citing, family) and known.any(it => @cites(citing, it)))
    if in_time.is_empty() { continue }
    if not search.fields.is_empty() and not in_field { continue }
    if not known.is_empty() and together == 0 { continue }

    (published, document) = in_time.map(it => (it.published else "", it.id)).sorted()[0]
    standing = @standing(family)
    percentile = standing.words().get(3)?.to_float() else panic("a standing has a percentile")
    shown = if known.is_empty() { "null" } else { "{together}" }
    line = "{@label(family)} {standing} {document} {published} {shown}"
    found.push((-together, -percentile, -@cited_by(family).size, family, line))
  }

  found.sorted().map(it => it.4)
}
