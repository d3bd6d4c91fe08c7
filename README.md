# Patent Citations That Count

An HTTP service that joins patent filings into families, counts the citations between families, and
ranks each against others of its year and field. Examiners can search it for prior art. Offices post
with a token. Anyone may read, and sees only what's published. NOTES.md has the rules.

## Running it
    stet build
    OFFICE_TOKENS=EP:[REDACTED],US:[REDACTED] tmp/main

`OFFICE_TOKENS` lists each office's two-letter code and its token. `HOST`, `PORT` and `DATA` default
to 127.0.0.1, 8080 and ./data.

    curl 127.0.0.1:8080/office/filings -H 'Authorization: Bearer [REDACTED]' --json '{"filings": [
      {"id": "EP100", "title": "Key exchange", "field": "H04L", "filed": "2005-03-01",
       "published": "2006-09-06", "owners": ["Acme"],
       "transfers": [{"date": "2015-01-01", "owners": ["Bolt"]}]}]}'
    curl 127.0.0.1:8080/office/filings -H 'Authorization: Bearer [REDACTED]' --json '{"filings": [
      {"id": "US200", "title": "Key exchange", "field": "H04L", "filed": "2006-02-27",
       "published": "2006-09-07", "owners": ["Acme"]},
      {"id": "US300", "title": "Door lock", "field": "E05B", "filed": "2020-05-04",
       "published": "2021-11-04", "owners": ["Acme"]}]}'
    curl 127.0.0.1:8080/office/links -H 'Authorization: Bearer [REDACTED]' --json '{"links": [
      {"filing": "US200", "other": "EP100"}]}'
    curl 127.0.0.1:8080/office/citations -H 'Authorization: Bearer [REDACTED]' --json '{"citations": [
      {"citing": "US300", "cited": "EP100", "date": "2022-01-10", "source": "examiner"}]}'
    curl '127.0.0.1:8080/rankings?year=2005&field=H04L'

Acme had sold EP100 by the date of the citation, so it counts:

    {"items":[{"family":"EP100","title":"Key exchange","year":2005,"field":"H04L","cited_by":1,"rank":1,"out_of":1,"percentile":0.0,"times_average":1.00}],"next":null}

## Routes
| For offices | |
|-|-|
| `POST /office/filings` | Adds filings, or replaces them whole. Leave out `published` for one that isn't yet. An id begins with the office's code |
| `POST /office/links` | Says that `filing`, which is the office's own, and `other` are for the same invention |
| `POST /office/citations` | `citing` is the office's own, and `source` is `examiner` or `applicant` |
| `POST /office/links/withdraw`, `/office/citations/withdraw` | Takes back what was posted with the same body |
| `GET /office/filings/:id`, and its `/links` and `/citations` | What the office has posted, published or not |
| `GET /office/prior-art?for=&before=&field=&known=` | A search for one of the office's own filings, published or not, as below |

A post has up to 1,000 records in 4 MiB, and gets 204. Sending it twice does no harm. A batch
with a citation that's dated before its citing filing's `filed` gets 400, `before_filing`, and its
`field` names the first, as in `citations[1]`. The filing day itself is allowed.

Posts are saved one at a time, in the order that they come, and reads go on meanwhile. A post waits up
to 10 minutes for its turn, and otherwise gets 503, `busy`, with nothing saved. It then has 2 minutes
for its own work, however long it waited. So give a client that posts a timeout of over 12 minutes.

| For anyone | |
|-|-|
| `GET /filings/:id` | A filing and its family |
| `GET /filings/:id/cited-by` | Each citation of it, with a `verdict` of `counts`, `same_family` or `same_owner` |
| `GET /families/:id` | The family that has this filing, and its standing by `examiners` and by `anyone` |
| `GET /families/:id/cited-by` | The families that cite it, and when each first did |
| `GET /families/:id/cited-with?at_least=2` | The families that are cited `together` with it, by at least that many |
| `GET /rankings?year=&field=` | That year's and field's families, with the most cited first |
| `GET /revivals?field=&as_of=` | Old families that are suddenly cited again. By default it covers all fields, as of today |
| `GET /prior-art?before=&for=&field=&known=` | The families that were published in time to be cited, as below |

The last five count only examiners' citations, unless you add `by=anyone`. A list has `items` and
`next`. Pass that as `from` for the following page, and `limit` for 1 to 1,000 items in place of 50.
A refusal has an `error` code and a `message`.

Each route that gives a list, an office's included, refuses a query name that it doesn't take with 400,
`bad_request`, and `field` is the first such name. That comes after 401, and before a 403 or a 404 for
a well-formed id. If a value is also missing or malformed, either may be named. Other routes ignore
their query.

## Searching for prior art
    curl '127.0.0.1:8080/prior-art?for=US300&field=H04'

A search needs `before` or `for`, and `field` or `known`. It may have all four.

| Term | Lists a family only if |
|-|-|
| `before`, any date | One of its filings was published before that day |
| `for`, the published filing that's being examined | It isn't that filing's family. Without `before`, the date is that family's earliest `filed` |
| `field`, 1 to 20 with commas between | One of its filings has a field that begins with one of them, so H04 covers H04L |
| `known`, 1 to 20 published filings with commas between | It isn't one of their families, and some family cites both it and one of those |

The reply also has `before`, the date that was used. An item has all that it has in its own ranking,
and these:
- `document` and `published`: the family's first published filing, which is the one to cite, and its
  date. If several share that day, it's the lowest id.
- `together`: how many families cite both it and at least one known family, or null without `known`.

The highest `together` comes first, then the highest `percentile` as shown, then the highest
`cited_by`, and then the lowest `family`. A missing or malformed value gets 400, `bad_request`, and
`field` names it. Otherwise an id that isn't a published filing gets 404, `not_found`, whose `field`
is `for` or else names the first such entry, as in `known[1]`.

### Before a filing is published
    curl '127.0.0.1:8080/office/prior-art?for=US300&field=H04' -H 'Authorization: Bearer [REDACTED]'

An office's search has the same terms, items, order and pages, but it needs `for`, which is one of the
office's own filings, published or not. That filing's relatives take the place of its family. They're
the filing itself, and those that a chain of links connects it to, whichever end posted each link.
- Without `before`, the date is the earliest `filed` among them.
- A family that has one of them is never listed.
- A relative is either published or the office's own. **Another office's unpublished filing joins
  nothing,** whoever posted the link, just like one that hasn't been posted. Otherwise the search
  would give it away.

So the date can be wrong, and each page has two more fields by which to check it:
- `dated_by` is the relative whose `filed` gave the date, or the lowest id if several tie. It's null
  when `before` is given. **Check that it's a filing for this invention.** If it isn't, a link is
  mistaken, and the search may miss documents. Search again with the right date as `before`, and have
  the link withdrawn by the office that posted it. Until then, the families that it joins stay unlisted.
- `not_followed` has each id that your own office has linked a relative to, and that isn't a relative,
  once each and in order, with or without `before`. Each is either unposted or another office's
  unpublished filing, and the reply doesn't say which. **Look up each one's filing date in the
  application's papers.** If one is earlier than the reply's `before`, search again with that as
  `before`, or some documents may be too late to cite. A family that's linked only through one of them
  can be listed, though it's the same invention. If an id is mistyped, or is your office's own and
  hasn't been posted, correct the link or post the filing.

All else comes from published filings alone, including the ids that `known` accepts. The first refusal
that applies is given: 401 without a token, 400 as above, 403 `other_office` for another office's
`for`, 404 for a `for` that hasn't been posted, and then 404 for `known`.

## Owners' names
Names are stored and shown as posted. Two are one owner if they have the same letters and digits in
the same order, as "L'Oréal" and "L’OREAL" do.
- Case is ignored, and so are spaces, punctuation, symbols and invisible characters.
- Full-width and half-width forms are the ordinary ones, so "ＮＥＣ" is "NEC" and "ｿﾆｰ" is "ソニー".
- Accents on Latin and Greek letters are ignored. Marks on letters of other scripts count.
- Of a name with no letter or digit, only case and the spaces around it are ignored.

Nothing more is guessed: no legal forms, translations or other spellings. Letters with a stroke, such
as ø and ł, are letters of their own. So a citation counts between "Acme" and "Acme Inc.", "Müller"
and "Mueller", or "Ørsted" and "Orsted". And two real owners whose names differ only in what's
ignored, such as "A&B" and "AB", are taken for one, so citations between them don't count.

## What's proved, and what isn't
The proofs say nothing of a request that panics. They trust the store's library, which saves a post
whole or not at all. A post that gets a 5xx or no reply may still have been saved.

These are only tested, though the rules below rely on them:
- Reading a request, signing in, telling a filing's office from its id, and choosing the refusal.
- That a valid post is accepted and stored as it was sent.
- That a reply shows what was stored or found, with the right ranks, percentiles, order and pages.
- Whether two names are one owner. It's proved only that names which match once case is taken out
  stay matched. Taking case out, matching other spellings and keeping real owners apart are tested.
- That a date in the future is refused. To the proofs, a filing is published if it has a `published`
  date, whatever that is.

**Proved of the stored data.** Each of these is true of an empty server, and every route keeps it
true, through any late transfer, correction, merge, split or filing that's taken back:
- The public filings are exactly the published ones, each as its office has it stored. The public
  links and citations are exactly the posted ones whose two ends are published.
- Two published filings are in one family exactly when a chain of public links connects them. A
  family goes by its earliest filing, and is ranked in that filing's year and field.
- A public citation counts exactly when its filings are in different families, and had no owner in
  common on its date. A filing's owners on a date are those of its last transfer by then, or else its
  first owners, so a later sale doesn't change them.
- One family is stored as citing another exactly when a citation between them counts. That's called a
  pair. For the examiners' figures, the citation has to be an examiner's.
- So citations between the same two families make one pair, whichever filings they name. None makes
  a pair if it names an unpublished filing or stays within one family.
- A pair has the date of one of its citations that count. That it's the earliest is only tested.

At startup, each public citation is judged again. The rest is assumed of data that's already on disk.

**Proved of posts:**
- No office can change what another has posted, though its link can change the other's family, and
  the date of the other's search. The lookups under `/office/filings/:id` refuse any other office.
- No citation is added with a date before its citing filing's `filed`. If that filing is posted again
  with a later date, the citation stays. A batch passes this check exactly when each citation is from
  a filing that the office has posted, and isn't dated before it.
- A batch of unpublished filings leaves the public data exactly as it was, unless it takes one back.
  So does a batch of links or citations that each name an unpublished filing. The compiler lets the
  public routes read only the public data.
- A route changes the data only while it holds a semaphore's permit. That this gives the posts one
  turn at a time, and so lets a long one finish while others wait, is only tested.

**Proved of searches and revivals:**
- Given its terms, a search finds exactly the families that meet them, once each, with each one's
  first published filing. Making the terms from the query, such as the date from the public search's
  `for`, is only tested.
- Each document in a search's reply was published before the reply's `before`.
- A search's `together` is the number of families that have a pair with both the listed family and a
  known one. So no self-citation adds to it, and no family is counted twice after a merge.
- An office's search succeeds only if `for` is that office's own.
- A filing's relatives are exactly what links connect it to, through filings that are published or
  the office's own. The one that gives the date, and the links that aren't followed, are as described
  above. Other offices' unpublished filings change none of these. Putting them in the reply as
  `dated_by` and `not_followed` is only tested.
- Given the relatives, a search lists no family that has one, and without `before` it uses their
  earliest `filed`. That an office's search is given them is only tested.
- A steady or falling rate of citations is never taken for a revival. Counting the rates, and that
  real revivals are found, are only tested.

**Checked at every change,** which is refused otherwise: each family's total is the number of pairs
that cite it. That isn't proved. These are both proved and checked: each pair is two different
families under their present names; linked filings are in one family; no new citation is dated before
its filing; and the public data has only published filings, and links and citations between them.

**What the tests cover:**
- That each public reply matches a plain model on random histories of posts. That covers joint
  owners, ranks, percentiles, `times_average`, co-citations, revivals by `field` and `as_of`, searches
  and their refusals, and every page of each public list. An office's search is compared with it too.
- That outsiders get the same bytes with and without an unpublished filing, whether it came alone or
  in a batch with published ones, or was published and taken back. Four random histories are
  compared in the same way with their outcomes, posted afresh without one office's secrets. That
  includes another office's searches. Nothing checks how long a reply takes.
- That each list takes just its own query names.
- That a start corrects the verdicts that an older build saved, and that neither a long list of
  transfers nor long names make a filing's citations slow.
- How long a post may wait and work. That a long post outlasts others', and that the largest lists
  are answered, are tested only by the scripts in slow/, which the gate doesn't run.
- Posts that race, even through a crash, and searches that race a merge or a batch of links. Also a
  crash, a power loss or a failing disk during a batch of citations, a merge, a split, a publication,
  a sale or the taking back of a filing.

## Size
The data is kept in memory, and saved before each reply. On a four-core machine, 200,000 filings
with a million citations took 700 to 850 MB, loaded at 6,700 citations a second, and restarted in
11 s. A page of a ranking took 4 ms, and revivals 0.1 to 0.4 s.

A search took 20 ms for a field of 2,500 filings, 0.6 to 0.8 s for all fields, and 0.9 to 1.1 s for
known references that every family cites. With the longest ids, 60 owners for each filing and a field
for each family, the last took 1.4 to 1.8 s. Each page is searched afresh, and wide searches share
the cores, so 40 at once took 11 s. An office's search took as long as the public one, plus 2 µs
for each relative, or 0.6 s when all 200,000 filings were relatives.

A search, `cited-with` and `/revivals` aren't refused for how many families they cover. Each may take
10 minutes, and any memory that the server can spare. A search of 800,000 families took 1 to 2 s and
270 MB, and each of these lists took 1.5 to 4 s with 1,500,000. They get 503 when the server's memory
runs short, which happens before posts are refused, so set `STET_MEMORY` to three times the data's size.
That search worked with 320 MB of data and a limit of 1G, but not with 800M.

A link that moves 250,000 citations took 25 s, during which other posts wait. A post that needs over
two minutes is refused whole, so a family with a million citations or more may be too large to merge,
split or take a filing back from. Once memory is full, such posts get 507 at a much smaller size.
Posts of one filing each were saved at about 3,000 a second, however many clients sent them.

Long names add little, since a post or a start works out how each name matches just once. That took
2 ms for a filing that had 100 owners with the longest names allowed, in accented Greek. With 70,000
citations from 20 such filings, a merge, a split and a taking back each took under 2 s, and a restart
1 s. A start remembers one name for each 12 KB of the memory limit, and is slower if there are more.

The scripts in slow/ try these sizes: `search`, `long_post` and `large_field`. To run one:

    stet build && stet build slow/search.stet -o tmp/slow
    DATA=$(mktemp -d) PORT=8099 URL=http://127.0.0.1:8099 PROGRAM=tmp/main tmp/slow
