# Reviews

## 2027-01-09, of b3d5fe1
One bug, which refuses a valid post. No lost data, miscount, panic or leak was found.

### Tried, on the built server
- 110 random histories of 150 steps, with kills and restarts, against a model written for this review.
  Every list, page, ranking, revival and search agreed. They had ties, leap days, dates from the year 1,
  late sales, merges, splits and filings taken back. The searches in the ticket's cases 1 to 5 agreed too.
- Strangers, other offices' ids, reused idempotency keys, malformed and repeated values, extreme years
  and cursors, and 43 pairs of owners' names in several scripts.
- Six callers posting through twelve kills and stops. Each acknowledged batch was kept, and none in part.
- Data files cut short, emptied, damaged, removed, replaced in use, reached through a link and opened
  by a second server. It kept all the data, or refused to start or to save. A full memory got 507.
- 200,000 filings with a million citations, 48 readers at once, and large merges during other posts.

### Bug: one post from another office makes a long post fail, well inside its minute
**Input.** EP posts EPA, filed 2004-01-01, and EPB and EP0 to EP249999, filed 2005-03-01. All are
published, and each has an owner of its own. Each of the 250,000 cites EPB once. EP then posts
`{"links": [{"filing": "EPB", "other": "EPA"}]}`, and two seconds later US posts one filing.

**Right answer.** 204 for both, with EPB in EPA's family. README.md says that other posts wait during a
large link, that it's a post of over a minute that's refused, and that this takes about a million
citations. On an idle server, this link gets 204 in 26 s.

**What it did.** US got 204 after 10 s. EP got 503, `unavailable`, "it can't be done now", after 26 to
33 s, in three tries of three, and the link wasn't saved. It also failed when US's post was empty, or
was refused with 403. Withdrawing the link fails in the same way. One link can't be split, so an office
can't make this merge, or undo it, while others keep posting.

It doesn't take so large a family. With 200,000 filings and a million citations, a batch of 1,000 links
among the most cited filings got the same 503 after 16 s, while US was posting.

### For the owner to decide
README.md or NOTES.md names each of these. Each was tried, and could hurt a user. The worst is first.

1. **An office's search can offer a document that came after the true priority date, with no warning.**
   US1, filed 2026-03-02, and JP7, filed 2025-08-01, are unpublished, and both offices have posted the
   link. US's search for US1 has `before` 2026-03-02, and lists EP2, published 2025-09-03. By the ticket
   the date is 2025-08-01, and EP2 is left out. This keeps JP7 secret, but departs from the ticket in
   what it calls the usual case. Should a link that JP posted itself count? It's NOTES.md's open question.
2. **Another office's mistaken link can empty a search, and the searching office can't find or undo it.**
   EP links EP9, filed in 1990, to the unpublished US1. US's search then has `before` 1990-01-01 and no
   items. US1's `/links` doesn't show that link, and withdrawing it gets 403, or 204 with no effect. The
   same link to a published filing also gave its family EP9's name, title, year and field.
3. **Owners are matched by spelling.** A citation counts between "Acme" and "Acme Inc.", and between
   "Müller" and "Mueller". It's dropped as a self-citation between "A&B" and "AB", and between the
   placeholders "N/A" and "n.a.". A filing has to name an owner, so an office may well send one of those.
4. **Sending an old batch again takes a filing out of public view.** US posts US3 unpublished, then
   published, and then repeats the first post. It gets 204, and `/filings/US3` gets 404. README.md's
   "Sending it twice does no harm" holds only if nothing was posted about that filing in between.
5. **A post between two pages can hide a search's best result.** With `limit=2`, the first page had EPP1
   and EPP2. EPP3 was then cited, and the second page had only EPP2 again. Nothing says that it changed.
6. **A citation can count with an impossible date.** US4's citation of EP2, dated 2006-01-01, was accepted
   though EP2 was filed in 2024. It still counted once US4 was posted again as filed in 2020. Such a date
   decides which owners are compared, and which of a revival's periods the citation is in.
7. **Long names can make each start take minutes.** With 25,000 citations between filings that each had
   100 owners with names of nearly 300 bytes, in accented Greek, a restart took 120 s.
