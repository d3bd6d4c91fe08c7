// A patent filing, as its office describes it.
import json { Json }
import time { Date }
import ./ownership { Owners, Ownership, Transfers }

// Identifiers and fields have one spelling, so that "h04l" and "H04L" can't be ranked apart.
fn is_code(text: Str) -> Bool { text.bytes.all(byte => byte is 'A'..='Z' | '0'..='9') }

pub fn is_office_code(text: Str) -> Bool {
  text.size == 2 and text.bytes.all(byte => byte is 'A'..='Z')
}

// Each office numbers its own filings, so posting one never reveals that another office has it.
pub type FilingId = Text
  where 3 <= it.size <= 32 and is_code(it) and is_office_code(it.first_bytes(2)),
    "must be an office's two capital letters, and then 1 to 30 capital letters or digits"

// An id as part of a sort's key. It's borrowed, since a key that owned it would copy each id in a
// list that may have millions.
pub fn sort_key(id: FilingId) -> Str { id[..] }

// A field of technology, in whatever classification the offices agree on, such as "H04L".
pub type Field = Text
  where 1 <= it.size <= 16 and is_code(it), "must be 1 to 16 capital letters or digits"

pub type Title = Text where 1 <= it.size <= 2_000

pub data Filing is Json {
  title: Title,
  field: Field,
  filed: Date,
  published: Date? = none,
  owners: Owners,
  transfers: Transfers = [],
} where (published else filed) >= filed, "can't be published before it was filed"

pub type PublishedFiling = Filing where it.published is not none

pub fn Filing.ownership(self) -> Ownership {
  claim result.owners == @owners and result.transfers == @transfers

  Ownership { owners: @owners, transfers: @transfers }
}

// The last date on which the filing says that something happened.
pub fn Filing.latest_date(self) -> Date {
  last_transfer = @transfers.last()?.date else @filed
  max(@published else @filed, last_transfer)
}
