// The patent offices, which are the only callers that sign in.
import error
import settings
import server/config
import server/http
import server/saved_state { Tx }
import ./filing { is_office_code }

// Only a signed-in request can make one that owns any filing.
pub check Office { pub readonly code: Text }

pub fn signed_in(caller: http.SignedIn<Text>) -> Office { Office { code: caller.id } }

// The office that a change is made for. A proof of the store's rules needs to know that it's the
// same.
pub fn making(tx: Tx) -> Office { Office { code: tx.user_id } }

// Whether the filing with this id belongs to the office with this code.
pub fn is_filed_at(id: Str, code: Str) -> Bool { id.first_bytes(2) == code }

// This looks only at the id, so a refusal says nothing about whether the filing exists.
pub fn Office.permit(self, id: Str) {
  if not is_filed_at(id, @code) {
    fail error.forbidden("that filing belongs to another office", code: "other_office")
  }
}

// Reads the offices and their tokens, which look like "EP:token,US:token".
pub fn read_tokens() -> config.Tokens {
  tokens = config.tokens_from_env("OFFICE_TOKENS")
  if not tokens.names().all(name => is_office_code(name)) {
    fail settings.invalid("OFFICE_TOKENS", "must name each office by two capital letters")
  }

  tokens
}
