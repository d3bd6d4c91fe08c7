// Starting on data that was saved earlier, by this build or an older one.
import server/scenarios { set_disk_fault, start }
import /src/main { with_server, with_server_on }
import ./helpers/lookups { found_by, found_together, totals_of, verdicts_on }
import ./helpers/records { citation, filing }
import ./helpers/replies { column }
import ./helpers/requests { get, post_citations, post_filings, withdraw_citations }

with scenarios

// This was saved by a build that took "ARÇELİK A.Ş.", who owns EP1, and "Arçelik A.Ş.", who owns
// US1, for two owners. US1 and US2 both cite EP1, and it counted both.
const capitals_0: [u8] = embed "old_data/capitals/state.0"
const capitals_1: [u8] = embed "old_data/capitals/state.1"

fn with_old_capitals(scene: fn()) {
  with_server_on([("data/state.0", capitals_0), ("data/state.1", capitals_1)], scene)
}

// This was saved by a build that took "L'Oréal", who owns EP1, and "L'OREAL", who owns US1, for two
// owners. US1 and Dent's US2 both cite EP1, and it counted both. US2, which was filed in 2005, also
// has a citation of EP2 that's dated 1926-01-10.
const spellings_0: [u8] = embed "old_data/spellings/state.0"
const spellings_1: [u8] = embed "old_data/spellings/state.1"

fn with_old_spellings(scene: fn()) {
  with_server_on([("data/state.0", spellings_0), ("data/state.1", spellings_1)], scene)
}

test "a verdict that an older build saved is corrected at startup" {
  with_old_capitals(() => {
    expect verdicts_on("EP1") == "same_owner counts" and totals_of("EP1") == (1, 1)
  })
}

test "a self-citation that an older build counted through a spelling stops counting at startup" {
  with_old_spellings(() => {
    expect verdicts_on("EP1") == "same_owner counts" and totals_of("EP1") == (1, 1)
    expect column(get("/families/EP1/cited-by"), "family") == "US2"
  })
}

test "a citation that an older build took before its filing stands, and can be withdrawn" {
  with_old_spellings(() => {
    expect column(get("/families/EP2/cited-by"), "first_cited") == "1926-01-10"
    withdraw_citations([citation("US2", "EP2", "1926-01-10")])
    expect totals_of("EP2") == (0, 0)
  })
}

test "what an older build saved can be searched" {
  with_old_spellings(() => {
    expect found_by("before=2030-01-01&field=H04") == "EP1 EP2 US1 US2"
    expect found_together("before=2030-01-01&known=EP1") == "EP2: 1"
  })
}

test "a restart that has nothing to correct needs no room on the disk" {
  with_server(() => {
    post_filings([filing("EP1"), filing("US1")])
    post_citations([citation("US1", "EP1")])
    set_disk_fault(:full, optional: true)
    start([])
    expect totals_of("EP1") == (1, 1)
  })
}
