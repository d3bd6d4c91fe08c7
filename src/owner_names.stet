// When two ways of writing a name are one owner. README.md gives the rules in a user's words.
import unicode

const dot_above: Char = '\u{307}'

// Offices write names differently, so a name goes by its letters and digits, if it has any. Two
// names are one owner just if they have the same key.
pub fn owner_key(name: Str) -> Text {
  caseless = without_case(name)
  letters = letters_and_digits(caseless)
  if letters.is_empty() { caseless } else { letters }
}

// The proof in `State.rules` can't assume that a call returns, so it needs this `returns`.
pub spec fn are_two_owners(first: Str, second: Str) -> Bool {
  if owner_key(first) returns key and owner_key(second) returns other_key { key != other_key }
}

// Whatever else is ignored, it never parts two names that differ only in case.
pub proof fn case_never_parts_names(first: Str, second: Str) {
  claim if without_case(first) == without_case(second) { owner_key(first) == owner_key(second) }
}

// Ignores case and the spaces around a name, and returns it in NFD. `name_key` doesn't know that
// Turkish pairs i with İ and ı with I, or that Greek capitals lose their accents.
fn without_case(name: Str) -> Text {
  folded = unicode.name_key(name)
  if folded.is_ascii() { return folded }

  var key = "", is_on_i = false, is_on_greek = false
  for char in unicode.nfd(folded).replace("ı", "i").chars {
    if unicode.category(char) is not :nonspacing_mark {
      is_on_i = char == 'i'
      is_on_greek = unicode.script(char) is :greek
    } else if is_on_greek or (is_on_i and char == dot_above) {
      continue
    }

    key.push_char(char)
  }

  key
}

// The letters and digits of a name that's in NFD, with the marks on letters that aren't Latin or
// Greek. A mark is on the last visible character before it.
fn letters_and_digits(name: Str) -> Text {
  if name.is_ascii() {
    return name.bytes.filter(byte => byte.is_letter() or byte.is_digit()).into_text()
      else panic("ASCII is text")
  }

  var key = "", keeps_marks = false, has_marks = false
  for written in name.chars {
    char = at_ordinary_width(written)
    match kind_of(char) {
      :letter => {
        key.push_char(char)
        keeps_marks = unicode.script(char) is not (:latin | :greek)
      }
      :digit => {
        key.push_char(char)
        keeps_marks = false
      }
      :mark => if keeps_marks {
        key.push_char(char)
        has_marks = true
      }
      :sign => keeps_marks = false
      :blank => {}
    }
  }

  // Marks that had a blank between them may be out of order.
  if has_marks { unicode.nfd(key) } else { key }
}

type CharKind = letter | digit | mark | sign | blank

fn kind_of(char: Char) -> CharKind {
  if unicode.is_default_ignorable(char) { return :blank }
  match unicode.category(char) {
    :uppercase_letter | :lowercase_letter | :titlecase_letter | :modifier_letter | :other_letter =>
      :letter
    :private_use | :unassigned => :letter  // It may well stand for one.
    :decimal_number | :letter_number | :other_number => :digit
    :nonspacing_mark | :spacing_mark | :enclosing_mark => :mark
    :space_separator | :line_separator | :paragraph_separator | :control | :format => :blank
    else => :sign
  }
}

// NFKD of a whole name would do too much, such as making letters of ™, so it's only used on the
// full-width and half-width forms. It takes half-width Hangul past the ordinary letters, to their
// joining forms, so the ordinary ones have to go the same way.
const width_forms = nfkd_of_each('\u{ff01}', '\u{ffdc}')
const hangul_letters = nfkd_of_each('\u{3131}', '\u{3163}')

fn nfkd_of_each(first: Char, last: Char) -> List<Char> {
  List.filled_by(Int(last) - Int(first) + 1, n => {
    char = Char.of(u32(Int(first) + n)) else panic("the range has no surrogates")
    unicode.nfkd("{char}").char_list()[0]
  })
}

fn at_ordinary_width(char: Char) -> Char {
  match char {
    '\u{ff01}'..='\u{ffdc}' => width_forms[Int(char) - 0xff01]
    '\u{3131}'..='\u{3163}' => hangul_letters[Int(char) - 0x3131]
    else => char
  }
}
