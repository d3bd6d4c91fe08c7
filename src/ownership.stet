// Who owned a filing on each date, which decides what's a self-citation.
import json { Json }
import system
import time { Date }
import unicode

const dot_above: Char = '\u{307}'

pub type Owner = Text
  where it.size <= 300 and not unicode.trim(it).is_empty(), "must be a name of 1 to 300 bytes"

pub type Owners = List<Owner> where 1 <= it.size <= 100, "must have 1 to 100 owners"

// From this date on, including the date itself, these are all of the owners.
pub data Transfer is Json { date: Date, owners: Owners }

pub type Transfers = List<Transfer>
  where is_in_order(it), "must be in order of date, with no two on one day"

// `owners` are those before the first transfer. It borrows from a filing, whose history can be too
// long to copy for each citation.
pub data Ownership { owners: read Owners, transfers: read Transfers }

fn is_in_order(transfers: [Transfer]) -> Bool {
  every i in 1..transfers.size { transfers[i - 1].date < transfers[i].date }
}

pub fn Ownership.owners_on(self, date: Date) -> Owners {
  // With no transfer yet, the first owners have it.
  claim if every transfer in @transfers { date < transfer.date } { result == @owners }

  // Otherwise each transfer decides from its own date until the next one's.
  claim every i in 0..@transfers.size {
    if @transfers[i].date <= date
        and every j in i + 1..@transfers.size { date < @transfers[j].date } {
      result == @transfers[i].owners
    }
  }

  made = @transfers.partition_point(transfer => transfer.date <= date)
  if made == 0 { @owners } else { @transfers[made - 1].owners }
}

// Offices write names differently, so a name goes by its letters and digits, if it has any.
fn owner_key(name: Str) -> Text {
  caseless = without_case(name)
  letters = letters_and_digits(caseless)
  if letters.is_empty() { caseless } else { letters }
}

// Whatever else is ignored, it never parts two names that differ only in case.
pub proof fn case_never_parts_names(first: Str, second: Str) {
  claim if without_case(first) == without_case(second) { owner_key(first) == owner_key(second) }
}

// Ignores case and the spaces around a name, and returns it in NFD. `name_key` doesn't know that
// Turkish pairs i with İ and ı with I, or that Greek capitals lose their accents.
fn without_case(name: Str) -> Text {
  folded = unicode.name_key(name)
  if folded.is_ascii() { return folded }

  var key = "", is_on_i = false, is_on_greek = false
  for char in unicode.nfd(folded).replace("ı", "i").chars {
    if unicode.category(char) is not :nonspacing_mark {
      is_on_i = char == 'i'
      is_on_greek = unicode.script(char) is :greek
    } else if is_on_greek or (is_on_i and char == dot_above) {
      continue
    }

    key.push_char(char)
  }

  key
}

// The letters and digits of a name that's in NFD, with the marks on letters that aren't Latin or
// Greek. A mark is on the last visible character before it.
fn letters_and_digits(name: Str) -> Text {
  if name.is_ascii() {
    return name.bytes.filter(byte => byte.is_letter() or byte.is_digit()).into_text()
      else panic("ASCII is text")
  }

  var key = "", keeps_marks = false, has_marks = false
  for written in name.chars {
    char = at_ordinary_width(written)
    match kind_of(char) {
      :letter => {
        key.push_char(char)
        keeps_marks = unicode.script(char) is not (:latin | :greek)
      }
      :digit => {
        key.push_char(char)
        keeps_marks = false
      }
      :mark => if keeps_marks {
        key.push_char(char)
        has_marks = true
      }
      :sign => keeps_marks = false
      :blank => {}
    }
  }

  // Marks that had a blank between them may be out of order.
  if has_marks { unicode.nfd(key) } else { key }
}

type CharKind = letter | digit | mark | sign | blank

fn kind_of(char: Char) -> CharKind {
  if unicode.is_default_ignorable(char) { return :blank }
  match unicode.category(char) {
    :uppercase_letter | :lowercase_letter | :titlecase_letter | :modifier_letter | :other_letter =>
      :letter
    :private_use | :unassigned => :letter  // It may well stand for one.
    :decimal_number | :letter_number | :other_number => :digit
    :nonspacing_mark | :spacing_mark | :enclosing_mark => :mark
    :space_separator | :line_separator | :paragraph_separator | :control | :format => :blank
    else => :sign
  }
}

// NFKD of a whole name would do too much, such as making letters of ™, so it's only used on the
// full-width and half-width forms. It takes half-width Hangul past the ordinary letters, to their
// joining forms, so the ordinary ones have to go the same way.
const width_forms = nfkd_of_each('\u{ff01}', '\u{ffdc}')
const hangul_letters = nfkd_of_each('\u{3131}', '\u{3163}')

fn nfkd_of_each(first: Char, last: Char) -> List<Char> {
  List.filled_by(Int(last) - Int(first) + 1, n => {
    char = Char.of(u32(Int(first) + n)) else panic("the range has no surrogates")
    unicode.nfkd("{char}").char_list()[0]
  })
}

fn at_ordinary_width(char: Char) -> Char {
  match char {
    '\u{ff01}'..='\u{ffdc}' => width_forms[Int(char) - 0xff01]
    '\u{3131}'..='\u{3163}' => hangul_letters[Int(char) - 0x3131]
    else => char
  }
}

// About the most that a matcher needs to remember one name and its key.
const bytes_per_name = 1_500

// Compares owners for many citations. It remembers the keys of the names that it has met, since a
// long name's key takes far longer to work out than the rest of a ruling.
pub type OwnerMatcher { max_bytes: Int, keys: Map<Text, Text> = Map() }
  claim every name, key in @keys { owner_key(name) returns _ and key == owner_key(name) }

// It forgets what it has met whenever that could take more than `max_bytes`.
pub fn OwnerMatcher.new(max_bytes: Int = system.no_limit) -> OwnerMatcher {
  OwnerMatcher { max_bytes }
}

fn OwnerMatcher.key_of(edit self, name: Str) -> Text {
  claim owner_key(name) returns _ and result == owner_key(name)

  if @keys.get(name) is some(key) { return key }
  if @keys.size >= @max_bytes / bytes_per_name { @keys.clear() }
  key = owner_key(name)
  @keys[name] = key
  key
}

pub fn OwnerMatcher.have_one_in_common(edit self, some_names: [Owner], others: [Owner]) -> Bool {
  claim result == any first in some_names {
    any second in others { owner_key(first) == owner_key(second) }
  }

  var keys = Set<Text>()
  for done, name in others {
    invariant every second in others[..done] { owner_key(second) returns _ }
    invariant every key: Text {
      keys.has(key) == any second in others[..done] { key == owner_key(second) }
    }

    keys.put(@key_of(name))
  }

  for done, name in some_names {
    invariant every first in some_names[..done] {
      owner_key(first) returns _ and not keys.has(owner_key(first))
    }

    if keys.has(@key_of(name)) { return true }
  }

  false
}

// Whether a citation between two filings, made on this date, is a self-citation. This is for
// claims and tests. Code that judges citations keeps one matcher for them all.
pub fn share_an_owner(citing: Ownership, cited: Ownership, date: Date) -> Bool {
  claim result == any first in citing.owners_on(date) {
    any second in cited.owners_on(date) { owner_key(first) == owner_key(second) }
  }

  var matcher = OwnerMatcher()
  matcher.have_one_in_common(citing.owners_on(date), cited.owners_on(date))
}

// A sale can't turn an earlier citation into a self-citation, or clear one that was.
pub proof fn later_sale_changes_nothing(
  before: Ownership,
  after: Ownership,
  sale: Transfer,
  date: Date,
) {
  require after.owners == before.owners, after.transfers == before.transfers + [sale]
  require date < sale.date

  claim after.owners_on(date) == before.owners_on(date)

  if before.transfers.find_last_where(transfer => transfer.date <= date) is some(last) {
    prove before.owners_on(date) == before.transfers[last].owners
    prove after.owners_on(date) == after.transfers[last].owners
  } else {
    prove before.owners_on(date) == before.owners
    prove after.owners_on(date) == after.owners
  }
}
