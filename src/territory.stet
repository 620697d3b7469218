import unicode

// A country has just one spelling. If "UK" were accepted, it would be free while "GB" was held.
pub type Country = Text
  where country_codes.words().has(it), "must be a country's ISO 3166 code, such as VN or GB"

// ISO 3166-1's two-letter codes, and XK, which is the usual one for Kosovo.
const country_codes = """
  AD AE AF AG AI AL AM AO AQ AR AS AT AU AW AX AZ BA BB BD BE BF BG BH BI BJ BL BM BN BO BQ BR BS
  BT BV BW BY BZ CA CC CD CF CG CH CI CK CL CM CN CO CR CU CV CW CX CY CZ DE DJ DK DM DO DZ EC EE
  EG EH ER ES ET FI FJ FK FM FO FR GA GB GD GE GF GG GH GI GL GM GN GP GQ GR GS GT GU GW GY HK HM
  HN HR HT HU ID IE IL IM IN IO IQ IR IS IT JE JM JO JP KE KG KH KI KM KN KP KR KW KY KZ LA LB LC
  LI LK LR LS LT LU LV LY MA MC MD ME MF MG MH MK ML MM MN MO MP MQ MR MS MT MU MV MW MX MY MZ NA
  NC NE NF NG NI NL NO NP NR NU NZ OM PA PE PF PG PH PK PL PM PN PR PS PT PW PY QA RE RO RS RU RW
  SA SB SC SD SE SG SH SI SJ SK SL SM SN SO SR SS ST SV SX SY SZ TC TD TF TG TH TJ TK TL TM TN TO
  TR TT TV TW TZ UA UG UM US UY UZ VA VC VE VG VI VN VU WF WS XK YE YT ZA ZM ZW
  """

pub type Name = Text where not unicode.trim(it).is_empty(), "can't be blank"

// A garbled name would match no right, and so would pass for a territory that's free.
pub type ProductLine = Name where not is_garbled(it), "has unreadable characters, and must be UTF-8"

// Bytes that aren't UTF-8 become private-use characters in an argument, and U+FFFD in most editors.
fn is_garbled(text: Str) -> Bool {
  text.chars.any(char => char == '\u{fffd}' or unicode.category(char) is :private_use)
}

// One product line in one country.
pub type Territory { pub readonly country: Country, product_line_key: Text }

pub Territory is Equal

// "Skin Care" and "skincare" are the same product line. If they weren't, a slip in typing would
// let a second distributor into an exclusive territory.
pub fn Territory.new(country: Country, product_line: ProductLine) -> Territory {
  // NFKD turns full-width letters into plain ones. The key is made last, so that a letter and its
  // accent are joined even if something invisible stood between them.
  var kept = ""
  for char in unicode.nfkd(product_line).chars {
    if not is_ignored(char) { kept.push_char(char) }
  }

  Territory { country, product_line_key: unicode.name_key(kept) }
}

// A name that's pasted from a contract may have a typeset hyphen or apostrophe, or a character that
// can't be seen. Unicode files some of each under other categories, so those are listed.
fn is_ignored(char: Char) -> Bool {
  category = unicode.category(char)
  is_dash = category is :dash_punctuation | :connector_punctuation
    or char is '\u{2d7}' | '\u{2043}' | '\u{2053}' | '\u{2212}'
  is_quote = category is :initial_punctuation | :final_punctuation
    or char is '\'' | '"' | '\u{2bc}' | '\u{201a}' | '\u{201e}' | '\u{2e42}'
    or char is '\u{300c}'..='\u{300f}' | '\u{301d}'..='\u{301f}'
  is_invisible =
    category is :control | :format or unicode.is_default_ignorable(char) or char == '\u{2800}'

  char.is_space() or is_dash or is_quote or is_invisible
}
