# Notes

## Open questions
None.

## Rules that must always hold
1. One family citing another counts once, however many of their filings cite each other, and even
   when a late link merges families.
2. A citation never counts if its two filings had an owner in common on its date, or if they are in
   one family. A sale before or after that date is judged by the date, whenever it's posted.
   Two names are one owner if they have the same letters and digits in the same order, as README.md
   sets out. Names that an earlier build took for one owner stay one.
3. An unpublished filing never affects anything that a public reader can see. Nor can another
   office learn that it exists, or anything about it, even from a refusal.
4. What readers see depends on what stands posted, and not on the order in which it came.
5. A family is ranked only against those of its own year and field, and never below one that's
   cited less.
6. An office can change only its own filings, and the links and citations that they make.
7. What an office was told is saved stays saved, and a batch is saved whole or not at all, however
   many offices post at once. A post that succeeds alone succeeds while others post, once it has its
   turn. If a wait is cut short, it's the waiting post that's refused.
8. No citation is accepted with a date before its citing filing's filing date.
9. A search for prior art, public or an office's, never offers a document that was published on or
   after its date, and never leaves out a family that meets its terms.
10. In a search's `together`, a citing family counts once, even after a late merge and however many
    known families it cites, and a self-citation never counts.
11. An unpublished filing never affects a public search: not its items, their order, its date or its
    refusal.
12. Only a filing's own office can run an office's search for it.
13. Nothing in a search's reply or refusal tells another office's unpublished filing from one that
    was never posted. So such a filing is never a relative, whoever posted the link.

## Other rules
- Examiners see what the public does: one set of families and rankings, made from published filings
  alone. An office can read back its own unpublished records, but they count for nothing, except as
  relatives in its own search.
- A filing never becomes public by itself. Its office posts it again once it's published.
- A family is all the published filings that a chain of links connects. A link to an unpublished
  filing joins no families. A link that both offices posted stands until both withdraw it.
- A link needs no agreement from the other office, and only the office that posted it can withdraw
  it. So by linking an earlier filing, one office can give another's family a new name, title, year
  and field, and the other can't undo it.
- A filing has one field. A family has the filing year and the field of its earliest published filing.
- A family goes by the id of its earliest filing, and by the lowest id if several share that day. So
  a merge can rename it, but any of its filings' ids still finds it.
- Ids and fields are capital letters and digits, up to 32 and 16 of them. Fields are compared whole,
  so H04 and H04L are different, except in a search for prior art. A title has up to 2,000 bytes.
- A filing has 1 to 100 owners at a time, whose names have up to 300 bytes. One owner in common
  makes a self-citation. Owners are matched by name, so a parent company and its subsidiary differ.
- In a name, ß is ss, and for Turkish, i, ı, I and İ are all one letter.
- Unicode's categories say what a character is. So ™, № and ㈱ are symbols, while the modifier
  letters ー and ʼ (U+02BC) are letters, and ² and Ⅱ are digits other than 2. A private-use or
  unassigned character counts as a letter, since it may stand for one.
- A mark is on the last visible character before it, and is ignored unless that's a letter.
- Stored citations are judged again at startup, so a change in how names match applies to them too.
  If that corrects one and the correction can't be saved, the server doesn't start.
- A transfer names all of the new owners, and takes effect on its own date. Transfers are listed in
  order, with at most one on a day.
- No posted date may be after today in UTC, and a filing can't be published before it's filed.
- The latest posting of a filing stands, even within a batch. So one without `published` takes the
  filing back out of public view, and one without `transfers` drops them. Its links and citations
  are kept. A filing can't be deleted.
- An office posts a filing before its links and citations, or gets 409. Their other end may be
  unpublished or not yet posted, and they take effect in public once both ends are published.
- A citation's date is the one that its office posts with it, such as that of the search report. It
  isn't the day of the posting, or the citing filing's filing date.
- A citation's date is checked against its citing filing's, published or not, and never against the
  cited filing's. A batch gets `before_filing` only if it earns no other refusal.
- A filing may be posted again with a later `filed`. Its earlier citations, like any that are already
  stored, stand and count, and can be withdrawn. But posting one of them again is refused.
- A transfer may be dated before its filing, since inventions are often assigned before they're filed.
- Withdrawing something that isn't there succeeds. A citation is told from others by both its ends,
  its date and its source.
- A family counts as citing another if any one citation between them counts. It's dated by the
  earliest such citation, and by examiners, by the earliest that came from an examiner.
- Families that tie share a rank, as in 1, 2, 2, 4, and are listed by id. Uncited families are
  ranked too. `percentile` is the share of the year and field that's cited less, rounded down.
  `times_average` compares with their mean, and is null if none of them is cited.
- Two families are cited together once for each family that counts as citing both.
- A revival is a family that's ten years old, and was cited in the last two years by at least three
  new families, at three or more times the rate of the five years before.
- A revival's `recent` and `earlier` count the families that first cited it in each period. It
  needn't have been cited before. The furthest above its earlier rate comes first. `as_of` moves the
  periods, but uses today's families.
- A search takes families and citations as they stand today. Its date cuts off documents, and not
  their citations. The filing that's in the field needn't be the one that was published in time.
- The examined family and the known ones are never listed, but their own citations count toward
  `together` like any other family's. An id may be given as both `for` and `known`.
- In a search, an empty `before`, `for`, `field` or `known` is malformed, and isn't taken as left out.
  A malformed entry is named by its list alone, as `known`. If several of the four are missing or
  malformed, the refusal names the first in that order.
- In an office's search, a filing's relatives are itself and all that a chain of links connects it
  to, through filings that are published or are that office's own. Its date is their earliest
  `filed`, unless `before` is given, and no family that has one of them is listed.
- So another office can move that date, by linking its own published filing to the unpublished one.
  The search's `dated_by` then names that filing.
- A query's names are case-sensitive, and one that a list doesn't take is refused even with no value.
- An office's search names a missing `for` in its usual place, so a malformed `before` comes first.
- A list is paged as it stands at each request, so a post between two pages can move an item across
  them. A cursor that can't be read gives the first page, and so does one for a family's `cited-by`
  once that family is renamed.
- Offices have no quota. They're trusted, and the operator can revoke a token. One could fill the
  memory, or cite a family so often that its own office can't merge it or take a filing back, which
  then stays public. README.md has the sizes.
- Tokens are read at startup, so adding or revoking one takes a restart.
