# Patent Citations That Count

This HTTP service helps patent examiners find the earlier documents that their colleagues rely on.
Patent offices post their filings, the links between filings for the same invention, and the citations
that their filings make. Anyone may then read rankings, see which documents are cited together, find
old inventions that are being cited again, and search for prior art.

The service counts inventions and not documents:
- A **family** is all the published filings that a chain of links connects. It has the id, the title,
  the filing year and the field of its earliest filing.
- One family citing another **counts once**, however many of their filings cite each other.
- A **self-citation** doesn't count. That's a citation within one family, or between filings that had
  an owner in common on its date.
- An **unpublished filing** adds to no family and no figure, and only its own office can see it.

NOTES.md has the rules that must always hold, and the finer ones that this page leaves out.

## Running it
Build the server, and start it with each office's code, which is two capital letters, and its token:

    stet build
    OFFICE_TOKENS=EP:[REDACTED],US:[REDACTED] tmp/main

It listens on 127.0.0.1:8080 and keeps its data in ./data, unless you set `HOST`, `PORT` or `DATA`.
In another terminal, post three filings, a link and a citation, and ask for a ranking:

    curl 127.0.0.1:8080/office/filings -H 'Authorization: Bearer [REDACTED]' --json '{"filings": [
      {"id": "EP100", "title": "Key exchange", "field": "H04L", "filed": "2005-03-01",
       "published": "2006-09-06", "owners": ["Acme"],
       "transfers": [{"date": "2015-01-01", "owners": ["Bolt"]}]}]}'
    curl 127.0.0.1:8080/office/filings -H 'Authorization: Bearer [REDACTED]' --json '{"filings": [
      {"id": "US200", "title": "Key exchange", "field": "H04L", "filed": "2006-02-27",
       "published": "2006-09-07", "owners": ["Acme"]},
      {"id": "US300", "title": "Door lock", "field": "E05B", "filed": "2020-05-04",
       "published": "2021-11-04", "owners": ["Acme"]}]}'
    curl 127.0.0.1:8080/office/links -H 'Authorization: Bearer [REDACTED]' --json '{"links": [
      {"filing": "US200", "other": "EP100"}]}'
    curl 127.0.0.1:8080/office/citations -H 'Authorization: Bearer [REDACTED]' --json '{"citations": [
      {"citing": "US300", "cited": "EP100", "date": "2022-01-10", "source": "examiner"}]}'
    curl '127.0.0.1:8080/rankings?year=2005&field=H04L'

The link makes one family of EP100 and US200. Acme owns US300, but it had sold EP100 by the date of
the citation, so the citation counts:

    {"items":[{"family":"EP100","title":"Key exchange","year":2005,"field":"H04L","cited_by":1,"rank":1,"out_of":1,"percentile":0.0,"times_average":1.00}],"next":null}

A family is compared only with those of its own year and field. `cited_by` is the number of families
that cite it, `percentile` is the share of its year and field that's cited less, and `times_average`
compares it with their mean.

## Routes
### For offices
An office sends its token with each request, as above.

| Route | What it does |
|-|-|
| `POST /office/filings` | Adds filings, or replaces them whole. Leave out `published` for one that isn't yet. An id begins with the office's code |
| `POST /office/links` | Says that `filing`, which is the office's own, and `other` are for the same invention |
| `POST /office/citations` | Says that `citing`, which is the office's own, cites `cited`. The `source` is `examiner` or `applicant` |
| `POST /office/links/withdraw`, `/office/citations/withdraw` | Takes back what was posted with the same body |
| `GET /office/filings/:id`, and its `/links` and `/citations` | Reads back what the office has posted, published or not |
| `GET /office/prior-art?for=&before=&field=&known=` | Searches for one of the office's own filings, published or not, as below |

A post is a batch of records, which is saved whole or not at all, and gets 204 once it's saved. A batch
with a citation that's dated before its citing filing's `filed` gets 400, `before_filing`, and its
`field` names the first, as in `citations[1]`. The filing day itself is allowed.

A post that gets a 5xx or no reply may still have been saved. **It's safe to send it again only if
nothing has been posted about those records in between,** because the latest posting stands. For
example, an old batch that has a filing without `published` takes that filing back out of public view,
even if it has been published since.

Posts are saved one at a time, in the order that they come, and reads go on meanwhile.

### For anyone
| Route | What it gives |
|-|-|
| `GET /filings/:id` | A filing and its family |
| `GET /filings/:id/cited-by` | Each citation of it, with a `verdict` of `counts`, `same_family` or `same_owner` |
| `GET /families/:id` | The family that has this filing, and its standing by `examiners` and by `anyone` |
| `GET /families/:id/cited-by` | The families that cite it, and when each first did |
| `GET /families/:id/cited-with?at_least=2` | The families that are cited `together` with it, by at least that many |
| `GET /rankings?year=&field=` | That year's and field's families, with the most cited first |
| `GET /revivals?field=&as_of=` | Old families that are suddenly cited again. By default it covers all fields, as of today |
| `GET /prior-art?before=&for=&field=&known=` | The families that were published in time to be cited, as below |

The last five count only examiners' citations, unless you add `by=anyone`. A list has `items` and
`next`. Pass that as `from` for the following page, and `limit` for 1 to 1,000 items in place of 50.
A refusal has an `error` code and a `message`.

Each route that gives a list, an office's included, refuses a query name that it doesn't take with 400,
`bad_request`, and `field` is the first such name. That comes after 401, and before a 403 or a 404 for
a well-formed id. If a value is also missing or malformed, either may be named. Other routes ignore
their query.

## Searching for prior art
With the filings above, this lists the family of EP100, which was published before US300 was filed:

    curl '127.0.0.1:8080/prior-art?for=US300&field=H04'

A search needs `before` or `for`, and `field` or `known`. It may have all four.

| Term | Lists a family only if |
|-|-|
| `before`, any date | One of its filings was published before that day |
| `for`, the published filing that's being examined | It isn't that filing's family. Without `before`, the date is that family's earliest `filed` |
| `field`, 1 to 20 with commas between | One of its filings has a field that begins with one of them, so H04 covers H04L |
| `known`, 1 to 20 published filings with commas between | It isn't one of their families, and some family cites both it and one of those |

The reply also has `before`, the date that was used. An item has all that it has in its own ranking,
and these:
- `document` and `published`: the family's first published filing, which is the one to cite, and its
  date. If several share that day, it's the lowest id.
- `together`: how many families cite both it and at least one known family, or null without `known`.

The highest `together` comes first, then the highest `percentile` as shown, then the highest
`cited_by`, and then the lowest `family`. A missing or malformed value gets 400, `bad_request`, and
`field` names it. Otherwise an id that isn't a published filing gets 404, `not_found`, whose `field`
is `for` or else names the first such entry, as in `known[1]`.

### Before a filing is published
An office can search for one of its own filings, even one that the public can't see yet:

    curl '127.0.0.1:8080/office/prior-art?for=US300&field=H04' -H 'Authorization: Bearer [REDACTED]'

An office's search has the same terms, items, order and pages, but it needs `for`. That filing's
relatives take the place of its family. They're the filing itself, and those that a chain of links
connects it to, whichever end posted each link.
- Without `before`, the date is the earliest `filed` among them.
- A family that has one of them is never listed.
- A relative is either published or the office's own. **Another office's unpublished filing joins
  nothing,** whoever posted the link, just like one that hasn't been posted. Otherwise the search
  would give it away.

So the date can be wrong, and each page has two more fields by which to check it:
- `dated_by` is the relative whose `filed` gave the date, or the lowest id if several tie. It's null
  when `before` is given. **Check that it's a filing for this invention.** If it isn't, a link is
  mistaken, and the search may miss documents. Search again with the right date as `before`, and have
  the link withdrawn by the office that posted it. Until then, the families that it joins stay unlisted.
- `not_followed` has each id that your own office has linked a relative to, and that isn't a relative,
  once each and in order, with or without `before`. Each is either unposted or another office's
  unpublished filing, and the reply doesn't say which. **Look up each one's filing date in the
  application's papers.** If one is earlier than the reply's `before`, search again with that as
  `before`, or some documents may be too late to cite. A family that's linked only through one of them
  can be listed, though it's the same invention. If an id is mistyped, or is your office's own and
  hasn't been posted, correct the link or post the filing.

All else comes from published filings alone, including the ids that `known` accepts. The first refusal
that applies is given: 401 without a token, 400 as above, 403 `other_office` for another office's
`for`, 404 for a `for` that hasn't been posted, and then 404 for `known`.

## Owners' names
Names are stored and shown as posted. Two are one owner if they have the same letters and digits in
the same order, as "L'Oréal" and "L’OREAL" do.
- Case is ignored, and so are spaces, punctuation, symbols and invisible characters.
- Full-width and half-width forms are the ordinary ones, so "ＮＥＣ" is "NEC" and "ｿﾆｰ" is "ソニー".
- Accents on Latin and Greek letters are ignored. Marks on letters of other scripts count.
- Of a name with no letter or digit, only case and the spaces around it are ignored.

Nothing more is guessed: no legal forms, translations or other spellings. Letters with a stroke, such
as ø and ł, are letters of their own. So a citation counts between "Acme" and "Acme Inc.", "Müller"
and "Mueller", or "Ørsted" and "Orsted". And two real owners whose names differ only in what's
ignored, such as "A&B" and "AB", are taken for one, so citations between them don't count.

## What to allow, and the limits
**Memory.** All of the data is kept in memory, and is saved to disk before each reply. Set the server's
memory limit, `STET_MEMORY`, to **three times the size of the data**. 200,000 filings with a million
citations take 700 to 850 MB, so they need about `STET_MEMORY=3G`. With too little, wide searches,
`cited-with` and `/revivals` are the first to fail, with 503. Once memory is full, posts get 507.

**Time.** Give a client that posts a timeout of **over 12 minutes**, which covers a post's longest wait
and its longest work.

| What | Limit | Past the limit |
|-|-|-|
| A batch | 1,000 records | 400 |
| A post's body | 4 MiB | 413 |
| An id, and a field | 32 and 16 characters | 400 |
| A title, and an owner's name | 2,000 and 300 bytes | 400 |
| A filing's owners at one time | 1 to 100 | 400 |
| A post's wait for earlier posts | 10 minutes | 503, `busy`, and nothing is saved |
| A post's own work, however long it waited | 2 minutes | It's refused whole |
| A search, `cited-with` or `/revivals` | 10 minutes, for any number of families | It's cut short |

Two things can be too large, though nothing refuses them as they grow:
- A merge, a split or the taking back of a filing is one post, however many citations it moves. So for
  a family with a million citations or more, it may not fit in two minutes. Once memory is full, it
  gets 507 at a much smaller size.
- A start remembers one owner's name for each 12 KB of the memory limit, and is slower if the cited
  and citing filings have more names than that.

These times were measured on four cores, with 200,000 filings and a million citations unless a row
says otherwise. Each page of a search is worked out afresh, and searches share the cores.

| Job | Time |
|-|-|
| Posting full batches | 6,700 citations a second |
| Posting one filing at a time, from any number of clients | 3,000 a second |
| A restart | 11 s |
| A page of a ranking | 4 ms |
| A search of a field that has 2,500 filings | 20 ms |
| The widest searches, alone and 40 at once | Under 2 s, and 11 s |
| A search, `cited-with` or `/revivals`, with 1,500,000 families | 1.5 to 5 s |
| A link that moves 250,000 citations, while other posts wait | 25 to 35 s |

The scripts `search`, `long_post` and `large_field` in slow/ try these sizes, and take some minutes
each. To run one:

    stet build && stet build slow/search.stet -o tmp/slow
    DATA=$(mktemp -d) PORT=8099 URL=http://127.0.0.1:8099 PROGRAM=tmp/main tmp/slow

## What's proved, and what's only tested
`stet prove --thorough` checks the proofs, which hold for every input. `stet test --thorough --scripts`
runs the tests, which try many inputs but not all.

### Proved
The proofs say nothing of a request that panics, and they trust the library that stores the data. To
them, a filing is published if it has a `published` date.

**The stored data.** Each of these is true of an empty server, and every route keeps it true, through
any late transfer, correction, merge, split or filing that's taken back. A start judges each public
citation again, and assumes the rest of data that's already on disk.
- The public filings are exactly the published ones, each as its office has it stored. The public
  links and citations are exactly the posted ones whose two ends are published.
- Two published filings are in one family exactly when a chain of public links connects them. A
  family goes by its earliest filing, and is ranked in that filing's year and field.
- A public citation counts exactly when its filings are in different families, and had no owner in
  common on its date. A filing's owners on a date are those of its last transfer by then, or else its
  first owners, so a later sale doesn't change them.
- One family is stored as citing another exactly when a citation between them counts. It's stored
  once, whichever of their filings are named, with the date of one such citation. For the examiners'
  figures, the citation has to be an examiner's.

**Posts.**
- No office can change what another has posted, though its link can change the other's family, and
  the date of the other's search. The lookups under `/office/filings/:id` refuse any other office.
- No citation is added with a date before its citing filing's `filed`. A batch passes this check
  exactly when each citation is from a filing that the office has posted, and isn't dated before it.
- A batch of unpublished filings leaves the public data exactly as it was, unless it takes one back.
  So does a batch of links or citations that each name an unpublished filing. The compiler lets the
  public routes read only the public data.
- No route changes the data without first getting its turn.

**Searches and revivals.**
- Given its terms, a search finds exactly the families that meet them, once each, with each one's
  first published filing. Each document in its reply was published before the reply's `before`.
- A search's `together` is the number of families that count as citing both the listed family and a
  known one. So no self-citation adds to it, and no family is counted twice after a merge.
- A public search for a filing never lists that filing's family, and without `before` it uses that
  family's earliest `filed`.
- An office's search succeeds only if `for` is that office's own.
- A filing's relatives are exactly what links connect it to, through filings that are published or
  the office's own. The one that gives the date, and the links that aren't followed, are as described
  above. Other offices' unpublished filings change none of these.
- Given the relatives, an office's search lists no family that has one, and without `before` it uses
  their earliest `filed`.
- A steady or falling rate of citations is never taken for a revival.

### Checked at every change
A change is refused unless each family's total is the number of families that are stored as citing it.
That isn't proved. Several of the proved rules are checked in the same way too.

### Only tested
The proofs rely on the first four of these.
- **Requests.** Reading a request or a search's terms, signing in, telling a filing's office from its
  id, refusing a future date or an unknown query name, and choosing among refusals.
- **Valid posts.** That each is accepted, and stored as it was sent.
- **Names.** Whether two names are one owner. It's proved only that names which match once case is
  taken out stay matched.
- **Saving.** That a post is saved whole or not at all, and stays saved, through other offices' posts,
  a crash, a power loss or a failing disk.
- **Replies.** That each shows what was stored or found, with the right ranks, percentiles, averages,
  order and pages, and that `first_cited` is the earliest date. Which families are cited together, how
  a revival's citations are counted, and that real revivals are found. That an office's search is given
  its filing's relatives, and shows them as `dated_by` and `not_followed`. All of these are compared
  with a plain model, on random histories of posts.
- **Secrecy from end to end.** That outsiders get the same bytes with and without an unpublished
  filing, even one that shared a batch with published ones or was taken back. Nothing checks how long
  a reply takes.
- **Turns.** That posts go one at a time, how long each may wait and work, and that a search sees all
  of a post or none of it.
- **Old data.** That a start corrects the verdicts that an older build saved.
- **Speed.** That neither a long list of transfers nor long names make a filing's citations slow. Only
  the scripts in slow/, which are run by hand, test that a long post outlasts others and that the
  largest lists are answered.
