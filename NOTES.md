# Notes

## Open questions
SPEC.md is a brief, so each of these was decided here. The owner may want another answer.

- **Should examiners see more than the public?** Here they don't. There is one set of families and
  rankings, made from published filings alone, and anyone may read it without signing in. An office
  can read back its own unpublished records, but they count for nothing until they're published.
- **What is "the date of the citation"?** The date that the office posts with it, such as that of
  the search report. It isn't the day of the posting, or the citing filing's filing date.
- **Is it self-citation if the filings have only one of several owners in common?** Here it is.
  Owners are matched by name, so a parent company and its subsidiary are different owners.
- **What are a family's age and field?** The filing year and the field of its earliest published
  filing. A filing has one field.
- **Should a filing become public by itself, on a date posted in advance?** Here it doesn't. A
  date in the future is refused, and the office posts the filing again once it's published.
- **What are "old" and "suddenly"?** Ten years old, and cited in the last two years by at least
  three new families, at three or more times the rate of the five years before.

## Rules that must always hold
1. One family citing another counts once, however many of their filings cite each other, and even
   when a late link merges families.
2. A citation never counts if its two filings had an owner in common on its date, or if they are in
   one family. A sale before or after that date is judged by the date, whenever it's posted.
3. An unpublished filing never affects anything that a public reader can see. Nor can another
   office learn that it exists.
4. What readers see depends on what stands posted, and not on the order in which it came.
5. A family is ranked only against those of its own year and field, and never below one that's
   cited less.
6. An office can change only its own filings, and the links and citations that they make.
7. What an office was told is saved stays saved, and a batch is saved whole or not at all.
