# Reviews

## 2027-01-09, of b3d5fe1
One bug, which refuses a valid post. No lost data, miscount, panic or leak was found.

### Tried, on the built server
- 110 random histories of 150 steps, with kills and restarts, against a model written for this review.
  Every list, page, ranking, revival and search agreed. They had ties, leap days, dates from the year 1,
  late sales, merges, splits and filings taken back. The searches in the ticket's cases 1 to 5 agreed too.
- Strangers, other offices' ids, reused idempotency keys, malformed and repeated values, extreme years
  and cursors, and 43 pairs of owners' names in several scripts.
- Six callers posting through twelve kills and stops. Each acknowledged batch was kept, and none in part.
- Data files cut short, emptied, damaged, removed, replaced in use, reached through a link and opened
  by a second server. It kept all the data, or refused to start or to save. A full memory got 507.
- 200,000 filings with a million citations, 48 readers at once, and large merges during other posts.

### Bug: one post from another office makes a long post fail, well inside its minute
**Input.** EP posts EPA, filed 2004-01-01, and EPB and EP0 to EP249999, filed 2005-03-01. All are
published, and each has an owner of its own. Each of the 250,000 cites EPB once. EP then posts
`{"links": [{"filing": "EPB", "other": "EPA"}]}`, and two seconds later US posts one filing.

**Right answer.** 204 for both, with EPB in EPA's family. README.md says that other posts wait during a
large link, that it's a post of over a minute that's refused, and that this takes about a million
citations. On an idle server, this link gets 204 in 26 s.

**What it did.** US got 204 after 10 s. EP got 503, `unavailable`, "it can't be done now", after 26 to
33 s, in three tries of three, and the link wasn't saved. It also failed when US's post was empty, or
was refused with 403. Withdrawing the link fails in the same way. One link can't be split, so an office
can't make this merge, or undo it, while others keep posting.

It doesn't take so large a family. With 200,000 filings and a million citations, a batch of 1,000 links
among the most cited filings got the same 503 after 16 s, while US was posting.

### For the owner to decide
README.md or NOTES.md names each of these. Each was tried, and could hurt a user. The worst is first.

1. **An office's search can offer a document that came after the true priority date, with no warning.**
   US1, filed 2026-03-02, and JP7, filed 2025-08-01, are unpublished, and both offices have posted the
   link. US's search for US1 has `before` 2026-03-02, and lists EP2, published 2025-09-03. By the ticket
   the date is 2025-08-01, and EP2 is left out. This keeps JP7 secret, but departs from the ticket in
   what it calls the usual case. Should a link that JP posted itself count? It's NOTES.md's open question.
2. **Another office's mistaken link can empty a search, and the searching office can't find or undo it.**
   EP links EP9, filed in 1990, to the unpublished US1. US's search then has `before` 1990-01-01 and no
   items. US1's `/links` doesn't show that link, and withdrawing it gets 403, or 204 with no effect. The
   same link to a published filing also gave its family EP9's name, title, year and field.
3. **Owners are matched by spelling.** A citation counts between "Acme" and "Acme Inc.", and between
   "Müller" and "Mueller". It's dropped as a self-citation between "A&B" and "AB", and between the
   placeholders "N/A" and "n.a.". A filing has to name an owner, so an office may well send one of those.
4. **Sending an old batch again takes a filing out of public view.** US posts US3 unpublished, then
   published, and then repeats the first post. It gets 204, and `/filings/US3` gets 404. README.md's
   "Sending it twice does no harm" holds only if nothing was posted about that filing in between.
5. **A post between two pages can hide a search's best result.** With `limit=2`, the first page had EPP1
   and EPP2. EPP3 was then cited, and the second page had only EPP2 again. Nothing says that it changed.
6. **A citation can count with an impossible date.** US4's citation of EP2, dated 2006-01-01, was accepted
   though EP2 was filed in 2024. It still counted once US4 was posted again as filed in 2020. Such a date
   decides which owners are compared, and which of a revival's periods the citation is in.
7. **Long names can make each start take minutes.** With 25,000 citations between filings that each had
   100 owners with names of nearly 300 bytes, in accented Greek, a restart took 120 s.

## 2027-01-09, second review, of 38086d1
No new bug. The code hasn't changed since the review above, so its bug is still open.

### Tried, on the built server
- One large history against a new model: 120,000 filings, 590,000 citations and 45,000 links, with
  the longest ids and fields, and many records posted before their filings were published. Every
  page of every ranking agreed, as did samples of the other lists and of offices' searches. They
  agreed again after withdrawals, corrections, filings taken back and a kill.
- About 40 odd bodies, such as misspelled or repeated names, nulls, bad UTF-8 and two batches in one.
  Also cut and borrowed cursors, a family renamed between pages, one idempotency key for a link and
  its withdrawal, shared or empty tokens, and a local date that's ahead of UTC.
- Data saved by the build of 231a2ca, then opened by this one, posted to by the old one and opened
  again. Its answers were those of a fresh server.
- Writes that the disk refused, through a limit on file size. Each got 507 and left nothing, and a
  filing could still be taken back. Restarts with memory full kept the data too.
- Wide searches during four offices' batches and during large merges, which all succeeded. With 200
  at once, a few reads got 503 or 504, and posts weren't held up.

### For the owner to decide
These add to the list above. Each was tried, and the worst is first.

1. **When memory is nearly full, revivals and wide searches stop working before posts do.** With
   `STET_MEMORY=1G`, EP posted 200,000 filings, which each cited EP0 and four others at random on
   2026-01-01. That's README.md's size. On the idle server, `/revivals` then always got 500, `over_cpu`,
   "ask for less at a time", even with `field=G06&limit=1` and after a restart. Both searches with
   `known=EP0`, and EP0's `cited-with`, got 503. Posts still got 204. With 1200M, revivals and the
   public search worked. This isn't counted as a bug, since it's how the library holds off callers,
   and the log warns of it. But README.md says only that posts fail, and not how much memory to allow.
2. **An office's search can offer the invention itself as prior art.** US1, filed 2026-03-02, and EP5,
   published 2026-02-04, are each linked to the unpublished JP7, from both ends. US's search for US1
   lists EP5, which the ticket says is never listed. It's the other cost of NOTES.md's open question.
3. **Another office's citations can stop a filing from being taken back.** EP1 and the later EP2 are
   one family. US posted 70,000 citations of EP2, from 20 filings that each had 100 long Greek names
   as owners. Taking EP1 back got 503 after 120 s, and it stayed public. With 50,000 it succeeded in
   120 s, though README.md gives the limit as a minute. Taking EP2 back first gets round it, in 1 s.
4. **Names that look the same can be two owners, and different ones can be one.** Text copied from a
   PDF can have Kangxi radicals, such as ⽇ (U+2F47) for 日, and Unicode calls those symbols. So a
   citation counted between "⽇⽴製作所" and "日立製作所", and was dropped as a self-citation between
   "⽇⽴製作所" and "⼤⼭製作所". It also counted between "㈱東芝" and "(株)東芝".
5. **A search of a large field can't be had in smaller pages.** With 800,000 families in H04L, a
   search of that field got 507, "ask for less at a time", even with `limit=1`. With 700,000 it worked.
