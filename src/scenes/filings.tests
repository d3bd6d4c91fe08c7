// Posting, correcting and taking back filings.
import json
import server/scenarios { anonymous }
import /src/main { with_server }
import /src/model { ModelFiling }
import ./helpers/records { filing, transfer }
import ./helpers/replies { refusal_in }
import ./helpers/requests { as_office, get, post_filings, send, send_as }

with scenarios

test "only its own office can post a filing" {
  with_server(() => {
    expect send_as(anonymous(), :filings([filing("EP1")])).status() == 401
    expect send_as(as_office("KR"), :filings([filing("KR1")])).status() == 401
    expect send_as(as_office("US"), :filings([filing("EP1")])).status() == 403
    expect send_as(as_office("EP"), :filings([filing("EP1")])).status() == 204
  })
}

test "a malformed filing is refused" {
  with_server(() => {
    for bad in [
      filing("EP"),
      filing("ep1"),
      filing("EP 1"),
      filing("E1234"),
      filing("EP1", filed: "2010-02-30"),
      filing("EP1", filed: "2020-01-02", published: "2020-01-01"),
      filing("EP1", field: "h04l"),
      filing("EP1", owners: [" "]),
      filing("EP1", transfers: [
        transfer("2016-01-01", ["Acme"]),
        transfer("2015-01-01", ["Bolt"]),
      ]),
      filing("EP1", transfers: [
        transfer("2016-01-01", ["Acme"]),
        transfer("2016-01-01", ["Bolt"]),
      ]),
      filing("EP1", transfers: [transfer("2027-03-02", ["Acme"])]),
    ] {
      expect send_as(as_office("EP"), :filings([bad])).status() == 400
    }
  })
}

test "a filing may reach each limit on its size, but not pass one" {
  with_server(() => {
    (id, long_name) = ("EP{"1".repeat(30)}", "é".repeat(150))
    others = List.filled_by(99, n => "Owner {n}")
    largest = ModelFiling {
      ..filing(id, "2005-03-01", "2006-09-06", field: "H".repeat(16), owners: others + [long_name]),
      title: "é".repeat(1_000),
    }

    post_filings([largest])
    for bad in [
      ModelFiling { ..largest, id: "{id}1" },
      ModelFiling { ..largest, field: "{largest.field}H" },
      ModelFiling { ..largest, title: "{largest.title}e" },
      ModelFiling { ..largest, owners: others + ["{long_name}e"] },
      ModelFiling { ..largest, owners: largest.owners + ["Acme"] },
      ModelFiling { ..largest, title: "" },
      ModelFiling { ..largest, owners: [] },
    ] {
      reply = send(:filings([bad]))
      expect reply.status() == 400 and reply.text_at("error") == "bad_request"
    }

    for reply in [get("/filings/{id}"), as_office("EP").get("/office/filings/{id}")] {
      expect json.try_decode<ModelFiling>(reply.body) == largest
    }
  })
}

test "a filing can't be dated in the future" {
  with_server(() => {
    (ep, today) = (as_office("EP"), filing("EP1", published: "2027-03-01"))
    refusal = send_as(ep, :filings([today, filing("EP2", published: "2027-03-02")]))
    expect refusal_in(refusal) == "400 future_date filings[1]"
    expect send_as(ep, :filings([today])).status() == 204
  })
}

test "a filing is published, corrected and taken back by posting it again" {
  with_server(() => {
    post_filings([filing("EP1", published: none), filing("EP1")])
    expect get("/filings/EP1").text_at("published") == "2020-01-01"

    post_filings([filing("EP1", transfers: [transfer("2021-01-01", ["Acme"])])])
    expect get("/filings/EP1").text_at("transfers.0.owners.0") == "Acme"

    post_filings([filing("EP1", published: none)])
    expect get("/filings/EP1").status() == 404
  })
}
