// Posting, correcting and taking back filings.
import server/scenarios { anonymous }
import /src/main { with_server }
import ./helpers/records { filing, transfer }
import ./helpers/replies { refusal_in }
import ./helpers/requests { as_office, get, post_filings, send_as }

with scenarios

test "only its own office can post a filing" {
  with_server(() => {
    expect send_as(anonymous(), :filings([filing("EP1")])).status() == 401
    expect send_as(as_office("KR"), :filings([filing("KR1")])).status() == 401
    expect send_as(as_office("US"), :filings([filing("EP1")])).status() == 403
    expect send_as(as_office("EP"), :filings([filing("EP1")])).status() == 204
  })
}

test "a malformed filing is refused" {
  with_server(() => {
    for bad in [
      filing("EP"),
      filing("ep1"),
      filing("EP 1"),
      filing("E1234"),
      filing("EP1", filed: "2010-02-30"),
      filing("EP1", filed: "2020-01-02", published: "2020-01-01"),
      filing("EP1", field: "h04l"),
      filing("EP1", owners: [" "]),
      filing("EP1", transfers: [
        transfer("2016-01-01", ["Acme"]),
        transfer("2015-01-01", ["Bolt"]),
      ]),
      filing("EP1", transfers: [
        transfer("2016-01-01", ["Acme"]),
        transfer("2016-01-01", ["Bolt"]),
      ]),
      filing("EP1", transfers: [transfer("2027-03-02", ["Acme"])]),
    ] {
      expect send_as(as_office("EP"), :filings([bad])).status() == 400
    }
  })
}

test "a filing can't be dated in the future" {
  with_server(() => {
    (ep, today) = (as_office("EP"), filing("EP1", published: "2027-03-01"))
    refusal = send_as(ep, :filings([today, filing("EP2", published: "2027-03-02")]))
    expect refusal_in(refusal) == "400 future_date filings[1]"
    expect send_as(ep, :filings([today])).status() == 204
  })
}

test "a filing is published, corrected and taken back by posting it again" {
  with_server(() => {
    post_filings([filing("EP1", published: none), filing("EP1")])
    expect get("/filings/EP1").text_at("published") == "2020-01-01"

    post_filings([filing("EP1", transfers: [transfer("2021-01-01", ["Acme"])])])
    expect get("/filings/EP1").text_at("transfers.0.owners.0") == "Acme"

    post_filings([filing("EP1", published: none)])
    expect get("/filings/EP1").status() == 404
  })
}

test "if a batch has a filing twice, the later one stands" {
  with_server(() => {
    (shown, hidden) = (filing("EP1"), filing("EP1", published: none))
    for (batch, status) in [([hidden, shown], 200), ([shown, hidden], 404)] {
      expect send_as(as_office("EP"), :filings(batch)).status() == 204
      expect get("/filings/EP1").status() == status
    }
  })
}

test "none of a batch is saved if part of it is refused" {
  with_server(() => {
    expect send_as(as_office("EP"), :filings([filing("EP1"), filing("US1")])).status() == 403
    expect as_office("EP").get("/office/filings/EP1").status() == 404
    expect get("/filings/EP1").status() == 404
  })
}
