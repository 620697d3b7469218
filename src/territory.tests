expect Territory("VN", " Skin  Care") == Territory("VN", "skin-care")
expect Territory("VN", "기초 화장품") == Territory("VN", "기초화장품")
expect Territory("VN", "skincare") != Territory("TH", "skincare")
expect Territory("VN", "skincare") != Territory("VN", "suncare")

test "every kind of space, hyphen and underscore is ignored in a product line" {
  spaces = " \t\u{a0}\u{200b}\u{3000}"
  hyphens = "-\u{ad}\u{2010}\u{2011}\u{2013}\u{ff0d}"
  for separator in (spaces + hyphens + "_\u{ff3f}").chars {
    expect Territory("VN", "skin{separator}care") == Territory("VN", "skincare")
  }
}

test "other marks tell product lines apart" {
  expect Territory("VN", "SPF 50{each("+", "%", ".", "0")}") != Territory("VN", "SPF 50")
}

test "a product line is the same in full-width letters, or with typeset marks" {
  (plain, pasted) = each(
    ("BB cream", "\u{ff22}\u{ff22} cream"),
    ("SPF50+", "SPF\u{ff15}\u{ff10}\u{ff0b}"),
    ("men's", "men\u{2019}s"),
    ("skin-care", "skin\u{2212}care"),
    ("skin-care", "skin\u{2043}care"),
    ("skincare", "skin\u{7f}care"),
    ("skin care", "skin\u{2800}care"),
    ("cr\u{e8}me", "cre\u{200b}\u{300}me"),
  )
  expect Territory("VN", pasted) == Territory("VN", plain)
}

test "Turkish capitals, and marks that only look like an apostrophe, make another product line" {
  expect Territory("TR", "cilt bak\u{131}m\u{131}") != Territory("TR", "C\u{130}LT BAKIMI")
  for mark in "\u{b4}`\u{2032}\u{2bb}".chars {
    expect Territory("VN", "men{mark}s") != Territory("VN", "men's")
  }

  for mark in "\u{2018}\u{2019}\u{2bc}".chars {
    expect Territory("VN", "men{mark}s") == Territory("VN", "men's")
  }
}

// Returns the characters that have a Unicode property.
fn chars_with(property: Str) -> List<Char> {
  ranges = unicode.property_ranges(property) else panic("Unicode defines the property")
  var chars = List<Char>()
  for range in ranges.chunks(2) {
    for code in range[0]..=range[1] {
      chars.push(Char.of(u32(code)) else panic("no surrogate is asked for"))
    }
  }

  chars
}

test "no space, dash, quotation mark or invisible character changes a product line" {
  property = each("White_Space", "Dash", "Pc", "Quotation_Mark", "DI", "Cc", "Cf")
  plain = Territory("VN", "cr\u{e8}me")
  for char in chars_with(property) {
    // One of them comes between a letter and its accent.
    expect Territory("VN", "{char}cr{char}e{char}\u{300}me{char}") == plain
  }
}

test "a character is the same as its other forms, in either case" {
  for char in chars_with(each("Cased", "Changes_When_NFKC_Casefolded")) {
    typed = "a{char}"
    for form in [unicode.nfd(typed), unicode.nfkc(typed), unicode.lower(typed)] {
      expect Territory("VN", form) == Territory("VN", typed)
    }
  }
}

test "letters, digits and syllables tell product lines apart" {
  var names: List<Text> = ["line"]
  for char in "abcdefghijklmnopqrstuvwxyz0123456789\u{e8}\u{e9}\u{111}".chars {
    names.push("line{char}")
  }

  for code in 0xac00..=0xd7a3 {
    names.push("line{Char.of(u32(code)) else panic("these are Hangul's syllables")}")
  }

  expect Set.of(names.map(name => Territory("VN", name).product_line_key)).size == names.size
}

test "each country has one code, and no code is for a group of them" {
  // These are in use or once were, but stand for a country with another code, or for several.
  for code in "UK EL FX EU EZ UN IC EA SU YU CS DD TP ZR BU AN".words() {
    expect Country.of(code) is none
  }

  for code in "GB GR FR ES RU US CN HK MO TW JP KR VN TH ID MY SG PH AE SA XK".words() {
    expect Country.of(code) is not none
  }

  var accepted = 0
  for first in "ABCDEFGHIJKLMNOPQRSTUVWXYZ ".chars {
    for second in "ABCDEFGHIJKLMNOPQRSTUVWXYZ ".chars {
      if Country.of("{first}{second}") is not none { accepted += 1 }
    }
  }

  expect accepted == 250  // ISO 3166-1 has 249, and Kosovo has a code of its own.
}
