import ./owner_matcher { OwnerMatcher }

fn are_one_owner(first: Str, second: Str) -> Bool {
  var matcher = OwnerMatcher()
  matcher.have_one_in_common([first], [second])
}

test "a name is one owner in either case, whatever letter it has" {
  for code in unicode.case_pairs() + [Int('ı'), Int('İ'), Int('ŉ'), Int('ǰ')] {
    name = "a{Char.of(u32(code)) else panic("that's a letter")}b"
    for other in [unicode.upper(name), unicode.lower(name), unicode.nfd(name)] {
      expect are_one_owner(name, other)
    }
  }
}

// These languages don't follow Unicode's default rules for case, so their small letters and
// capitals are written out here.
table Language | small: Str                               | capitals: Str {
  turkish      | "abcçdefgğhıijklmnoöprsştuüvyz"          | "ABCÇDEFGĞHIİJKLMNOÖPRSŞTUÜVYZ"
  greek        | "αάἀβγδεέζηήῆθιίϊΐκλμνξοόπρσςτυύϋΰφχψωώ" | "ΑΑΑΒΓΔΕΕΖΗΗΗΘΙΙΪΪΚΛΜΝΞΟΟΠΡΣΣΤΥΥΫΫΦΧΨΩΩ"
}

test "a name is one owner in its own language's capitals" (language: Language, picks: List<u8>) {
  (small, capitals) = (language.small.char_list(), language.capitals.char_list())
  expect small.size == capitals.size
  var name = "Acme ", in_capitals = "ACME "
  for pick in picks.first_items(50) {
    name.push_char(small[Int(pick) % small.size])
    in_capitals.push_char(capitals[Int(pick) % small.size])
  }

  expect are_one_owner(name, in_capitals) and are_one_owner(in_capitals, name)
}

test "names that differ in a letter are different owners" {
  letters = "abcdđefghħijklłmnoøpqrstuvwxyzийαβγδεζηθικλμνξοπρστυφχψω".char_list()
  for first in letters {
    for second in letters {
      expect are_one_owner("αi{first}", unicode.upper("αi{second}")) == (first == second)
    }
  }
}

// Every character that has one of these Unicode categories.
fn chars_in(categories: Str) -> List<Char> {
  var chars = List<Char>()
  for name in categories.words() {
    for range in (unicode.category_ranges(name) else panic("that's a category")).chunks(2) {
      for code in range[0]..=range[1] { chars.push(Char.of(u32(code)) else panic("it's assigned")) }
    }
  }

  chars
}

test "any space, punctuation, symbol or invisible character is ignored, wherever it stands" {
  set_time_limit(120s)
  invisible = chars_in("L M").filter(char => unicode.is_default_ignorable(char))
  for char in chars_in("Z P S Cc Cf") + invisible {
    expect are_one_owner("{char}a{char}и{char}3{char}ハ{char}", "aи3ハ")
    expect are_one_owner("{char}a{char}3{char}", "á3")
  }

  for char in invisible + [' ', '\u{200d}'] {
    expect are_one_owner("и{char}\u{306}", "й") and are_one_owner("ल{char}ा", "ला")
    expect are_one_owner("и\u{306}{char}\u{323}", "й\u{323}")
  }
}

test "any other letter or digit counts" {
  set_time_limit(120s)
  for char in chars_in("L N").filter(char => not unicode.is_default_ignorable(char)) {
    expect not are_one_owner("ハ{char}", "ハ")
  }
}

test "any mark counts on a letter that isn't Latin or Greek, and nowhere else" {
  set_time_limit(120s)

  // The capital of the Greek subscript iota is a letter, so ignoring case makes a letter of it.
  marks = chars_in("M").filter(mark => not unicode.is_default_ignorable(mark) and mark != '\u{345}')
  for mark in marks {
    expect are_one_owner("a{mark}ω{mark}ø{mark}3{mark}и#{mark}", "aωø3и")
    for letter in "иकハ".chars { expect not are_one_owner("a{letter}{mark}", "a{letter}") }
  }
}

test "each full-width or half-width letter or digit is the ordinary one" {
  (forms, ordinary) = each(
    ("０１２３４５６７８９", "0123456789"),
    ("ＡＢＣＤＥＦＧＨＩＪＫＬＭＮＯＰＱＲＳＴＵＶＷＸＹＺ", "abcdefghijklmnopqrstuvwxyz"),
    ("ａｂｃｄｅｆｇｈｉｊｋｌｍｎｏｐｑｒｓｔｕｖｗｘｙｚ", "ABCDEFGHIJKLMNOPQRSTUVWXYZ"),
    ("ｦｧｨｩｪｫｬｭｮｯｰｱｲｳｴｵｶｷｸｹｺｻｼｽｾｿﾀﾁ", "ヲァィゥェォャュョッーアイウエオカキクケコサシスセソタチ"),
    ("ﾂﾃﾄﾅﾆﾇﾈﾉﾊﾋﾌﾍﾎﾏﾐﾑﾒﾓﾔﾕﾖﾗﾘﾙﾚﾛﾜﾝ", "ツテトナニヌネノハヒフヘホマミムメモヤユヨラリルレロワン"),
    (
      "ﾡﾢﾣﾤﾥﾦﾧﾨﾩﾪﾫﾬﾭﾮﾯﾰﾱﾲﾳﾴﾵﾶﾷﾸﾹﾺﾻﾼﾽﾾ",
      "ㄱㄲㄳㄴㄵㄶㄷㄸㄹㄺㄻㄼㄽㄾㄿㅀㅁㅂㅃㅄㅅㅆㅇㅈㅉㅊㅋㅌㅍㅎ",
    ),
    ("ￂￃￄￅￆￇￊￋￌￍￎￏￒￓￔￕￖￗￚￛￜ", "ㅏㅐㅑㅒㅓㅔㅕㅖㅗㅘㅙㅚㅛㅜㅝㅞㅟㅠㅡㅢㅣ"),
  )

  for i, form in forms.char_list() {
    for j, char in ordinary.char_list() { expect are_one_owner("{form}", "{char}") == (i == j) }
  }
}

// Each of these is a different letter or digit, with the ways to write it.
const spellings: List<Text> = [
  "e E é É e\u{301} ệ ｅ Ｅ",
  "i I ı İ í Ï ｉ",
  "o O ö Ő",
  "ø Ø ǿ",
  "l L ľ",
  "ł Ł",
  "α Α ά Ἀ",
  "и И",
  "й Й и\u{306}",
  "ハ ﾊ",
  "バ ﾊﾞ ハ\u{3099}",
  "パ ﾊﾟ",
  "ー ｰ",
  "ल",
  "ला",
  "株",
  "2 ２",
  "²",
  "Ⅱ ⅱ",
  "\u{e000}",
]

const ignored: List<Text> = [
  "",
  " ",
  "\u{3000}",
  "’",
  "´",
  "．",
  "･",
  "￣",
  "™",
  "㈱",
  "≠",
  "❤\u{fe0f}",
]

// One letter of a name, how it's spelled, and what follows it.
data Written { letter: u8, spelling: u8, then: u8 }

fn Written.row(self) -> Int { Int(@letter) % spellings.size }

fn Written.text(self) -> Text {
  ways = spellings[@row()].words().list()
  "{ways[Int(@spelling) % ways.size]}{ignored[Int(@then) % ignored.size]}"
}

type Name = List<Written> where 1 <= it.size <= 20

test "two names are one owner just if they have the same letters in the same order" (
  first: Name,
  other: Name,
) {
  respelled =
    List.filled_by(first.size, i => Written { ..other[i % other.size], letter: first[i].letter })

  for second in [other, respelled, respelled.reversed(), [other[0]] + respelled[1..]] {
    expect are_one_owner(first.map(it => it.text()).join(""), second.map(it => it.text()).join(""))
      == (first.map(it => it.row()) == second.map(it => it.row()))
  }
}

test "of a name with no letter or digit, only case and the spaces around it are ignored" {
  expect are_one_owner("- ?", "\u{3000}- ? ") and are_one_owner("Ⓐ", "ⓐ")
  expect are_one_owner("≠", "=\u{338}")
  names = ["-", "?", "--", "- -", "－", "=", "≠", "™", "tm", "\u{200b}", "\u{3164}", "\u{301}"]
  for first in names {
    for second in names { expect are_one_owner(first, second) == (first == second) }
  }
}
