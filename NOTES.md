# Notes

## Open questions
None.

## Rules that must always hold
1. **One family citing another counts once, and a self-citation never counts.** That's so in every
   figure, however many of their filings cite each other, and even when a late link merges families.
   In a search's `together`, a citing family counts once however many known families it cites.
   A self-citation is one whose filings are in one family, or had an owner in common on its date,
   whenever a sale was posted. README.md says when two names are one owner, and no change to that may
   part two names that were one.
2. **An unpublished filing is its own office's secret.** To the public and to other offices it's just
   like one that was never posted, in every reply and every refusal. That includes a search's items,
   order and date, so it's never a relative in another office's search, whoever posted the link.
3. **An office acts only for its own filings.** It can change only those, and the links and citations
   that they make, and can run an office's search only for one of them.
4. **What readers see depends on what stands posted,** and not on the order in which it came.
5. **A family is ranked only against those of its own year and field,** and never below one that's
   cited less.
6. **What an office was told is saved stays saved,** and a batch is saved whole or not at all, however
   many offices post at once. A post that succeeds alone succeeds while others post, once it has its
   turn. If a wait is cut short, it's the waiting post that's refused.
7. **No citation is accepted with a date before its citing filing's `filed`.**
8. **A search never offers a document that was published on or after its date,** and never leaves out
   a family that meets its terms.

## Other rules
### Filings
- Ids and fields are capital letters and digits. A filing has one field. Fields are compared whole, so
  H04 and H04L are different, except in a search.
- No posted date may be after today in UTC, and a filing can't be published before it's filed.
- A filing never becomes public by itself. Its office posts it again once it's published.
- The latest posting of a filing stands, even within a batch, so one without `transfers` drops them.
  Its links and citations are kept. A filing can't be deleted.

### Owners
- One owner in common makes a self-citation. Owners are matched by name, so a parent company and its
  subsidiary differ.
- A transfer names all of the new owners, and takes effect on its own date. Transfers are listed in
  order, with at most one on a day.
- A transfer may be dated before its filing, since inventions are often assigned before they're filed.
- In a name, ß is ss, and for Turkish, i, ı, I and İ are all one letter.
- Unicode's categories say what a character is. So ™, №, ㈱ and Kangxi radicals such as ⽇ (U+2F47) are
  symbols, while the modifier letters ー and ʼ (U+02BC) are letters, and ² and Ⅱ are digits other
  than 2. A private-use or unassigned character counts as a letter, since it may stand for one.
- A mark is on the last visible character before it, and is ignored unless that's a letter.
- A change in how names match applies to stored citations too, at the next start. If that corrects one
  and the correction can't be saved, the server doesn't start.

### Links and families
- An office posts a filing before its links and citations, or gets 409. Their other end may be
  unpublished or not yet posted, and they take effect in public once both ends are published.
- A link needs no agreement from the other office, and only the office that posted it can withdraw
  it. So by linking an earlier filing, one office can give another's family a new name, title, year
  and field, and the other can't undo it. A link that both posted stands until both withdraw it.
- A filing may be linked to itself, which joins nothing.
- If several of a family's filings share its earliest day, it goes by the lowest id. A merge can
  rename a family, but any of its filings' ids still finds it.

### Citations
- A citation's date is the one that its office posts with it, such as that of the search report. It's
  checked against the citing filing's `filed`, published or not, and never against the cited one's. A
  batch gets `before_filing` only if it earns no other refusal.
- If a filing is posted again with a later `filed`, its earlier citations still count and can be
  withdrawn, but posting one of them again is refused.
- A citation is told from others by both its ends, its date and its source. Withdrawing a citation or
  a link that isn't there succeeds, and so does an empty batch of any kind.
- A family's `first_cited` is the date of its earliest citation that counts. By examiners, it's the
  earliest that came from an examiner.

### Lists
- Families that tie share a rank, as in 1, 2, 2, 4, and are listed by id. Uncited families are
  ranked too. `percentile` is rounded down, and `times_average` is null if no family of that year and
  field is cited.
- Two families are cited together once for each family that counts as citing both.
- A revival is a family that's ten years old, and was cited in the last two years by at least three
  new families, at three or more times the rate of the five years before.
- A revival's `recent` and `earlier` count the families that first cited it in each period. It
  needn't have been cited before. The furthest above its earlier rate comes first. `as_of` moves the
  periods, but uses today's families.
- A query's names are case-sensitive. One that a list doesn't take is refused even with no value, and
  so is one that's given twice.
- A list is paged as it stands at each request, so a post between two pages can move an item across
  them. A cursor that can't be read gives the first page, and so does one for a family's `cited-by`
  once that family is renamed.

### Searches
- A search takes families and citations as they stand today. Its date cuts off documents, and not
  their citations. The filing that's in the field needn't be the one that was published in time.
- The examined family and the known ones are never listed, but their own citations count toward
  `together` like any other family's. An id may be given as both `for` and `known`.
- An empty `before`, `for`, `field` or `known` is malformed, and isn't taken as left out. A malformed
  entry is named by its list alone, as `known`. If several of the four are missing or malformed, the
  refusal names the first in that order, in an office's search too.

### Offices
- Offices have no quota. They're trusted, and the operator can revoke a token. One could fill the
  memory, or cite a family so often that its own office can't merge it or take a filing back, which
  then stays public. README.md has the sizes.
- Tokens are read at startup, so adding or revoking one takes a restart.
