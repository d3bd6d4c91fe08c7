// A slow and plain version of what readers should see, which is worked out from scratch for each
// question. It's written from SPEC.md and NOTES.md, and uses none of the server's code. Dates are
// text, which sorts in the same order.
import json { Json }

pub data ModelTransfer { date: Text, owners: List<Text> }

pub data ModelFiling is Json {
  id: Text,
  title: Text,
  field: Text,
  filed: Text,
  published: Text?,
  owners: List<Text>,
  transfers: List<ModelTransfer>,
}

pub data ModelLink is Json { filing: Text, other: Text }
pub data ModelCitation is Json { citing: Text, cited: Text, date: Text, source: Text }

// A batch from one office, with at least one record.
pub type Post =
  | filings(List<ModelFiling>)
  | links(List<ModelLink>)
  | withdrawn_links(List<ModelLink>)
  | citations(List<ModelCitation>)
  | withdrawn_citations(List<ModelCitation>)

// All that stands posted.
pub data Model {
  filings: Map<Text, ModelFiling> = Map(),
  links: List<ModelLink> = [],
  citations: List<ModelCitation> = [],
}

pub fn Model.apply(edit self, post: Post) {
  match post {
    :filings(batch) => for filing in batch { @filings[filing.id] = filing }
    :links(batch) => for link in batch { _ = @links.push_unique(link) }
    :withdrawn_links(batch) => @links.retain(link => not batch.has(link))
    :citations(batch) => for citation in batch { _ = @citations.push_unique(citation) }
    :withdrawn_citations(batch) => @citations.retain(citation => not batch.has(citation))
  }
}

pub fn Model.is_published(self, id: Str) -> Bool {
  @filings.get(id) is some(filing) and filing.published is not none
}

// The filings in this one's family, with the earliest first.
pub fn Model.relatives(self, id: Str) -> List<Text> {
  var found: List<Text> = [id]
  for _ in 0..@filings.size {
    for ModelLink { filing: a, other: b } in @links {
      if @is_published(a) and @is_published(b) and (found.has(a) or found.has(b)) {
        _ = found.push_unique(a)
        _ = found.push_unique(b)
      }
    }
  }

  found.sorted_by(each_id => "{@filings[each_id].filed} {each_id}")
}

fn ModelFiling.owners_on(self, date: Str) -> Set<Text> {
  var owners = copy @owners
  for transfer in @transfers {
    if transfer.date <= date { owners = transfer.owners }
  }

  Set.of(owners.map(owner => owner.trim().lower_ascii()))
}

// What the public is shown, on one basis. `counted` has the citations that count, with the names of
// families in place of filings.
pub data View { model: Model, families: List<Text>, counted: List<ModelCitation> }

fn Model.verdict(self, citation: ModelCitation) -> Str {
  ModelCitation { citing, cited, date, .. } = citation
  if not @is_published(citing) or not @is_published(cited) { return "hidden" }
  if @relatives(citing).has(cited) { return "same_family" }
  if @filings[citing].owners_on(date).has_any(@filings[cited].owners_on(date)) {
    "same_owner"
  } else {
    "counts"
  }
}

pub fn Model.verdicts_on(self, id: Str) -> List<Text> {
  shown = @citations.filter(it => it.cited == id and @verdict(it) != "hidden")
  shown.map(it => "{it.citing} {it.date} {it.source} {@verdict(it)}").sorted()
}

pub fn Model.view(self, by: Str) -> View {
  families = @filings.keys().filter(id => @is_published(id) and @relatives(id)[0] == id).sorted()
  counted = @citations
    .filter(it => @verdict(it) == "counts" and (by == "anyone" or it.source == "examiner"))
    .map(it => ModelCitation {
      ..it,
      citing: @relatives(it.citing)[0],
      cited: @relatives(it.cited)[0],
    })

  View { model: self, families, counted }
}

fn View.first_cited(self, citing: Str, cited: Str) -> Text? {
  dates =
    @counted.filter(it => it.citing == citing and it.cited == cited).map(it => it.date).sorted()
  copy try dates.first()
}

fn View.cites(self, citing: Str, cited: Str) -> Bool { @first_cited(citing, cited) is not none }

pub fn View.cited_by(self, family: Str) -> List<Text> {
  @families.filter_map(citing => "{citing} {try @first_cited(citing, family)}")
}

fn View.cohort(self, year: Str, field: Str) -> List<Text> {
  @families.filter(
    id => @model.filings[id].filed.starts_with(year) and @model.filings[id].field == field
  )
}

// Its total, its rank, the size of its cohort and its percentile.
pub fn View.standing(self, family: Str) -> Text {
  earliest = @model.filings[family]
  totals = @cohort(earliest.filed.first_bytes(4), earliest.field).map(id => @cited_by(id).size)
  own = @cited_by(family).size
  tenths = 1000 * totals.count(total => total < own) / totals.size
  "{own} {1 + totals.count(total => total > own)} {totals.size} {tenths / 10}.{tenths % 10}"
}

pub fn View.ranking(self, year: Str, field: Str) -> List<Text> {
  @cohort(year, field).sorted_by(id => -@cited_by(id).size).map(id => "{id} {@standing(id)}")
}

pub fn View.cited_with(self, family: Str) -> List<Text> {
  @families
    .map(
      other => (other, @families.count(citing => @cites(citing, family) and @cites(citing, other)))
    )
    .filter(((other, count)) => other != family and count > 0)
    .sorted_by(((_, count)) => -count)
    .map(((other, count)) => "{other} {count}")
}

// As of 2027-03-01.
pub fn View.revivals(self) -> List<Text> {
  var found = List<(Int, Text)>()
  for family in @families {
    dates = @families.filter_map(citing => @first_cited(citing, family))
    recent = dates.count(date => date > "2025-03-01")
    earlier = dates.count(date => date > "2020-03-01" and date <= "2025-03-01")
    (recent_per_decade, earlier_per_decade) = (recent * 5, earlier * 2)
    is_old = @model.filings[family].filed <= "2017-03-01"
    if is_old and recent >= 3 and recent_per_decade >= 3 * earlier_per_decade {
      found.push((earlier_per_decade - recent_per_decade, "{family} {recent} {earlier}"))
    }
  }

  found.sorted().map(((_, line)) => line)
}
