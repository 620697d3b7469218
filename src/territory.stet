import unicode

// An ISO 3166 code. A name isn't accepted, since "Viet Nam" and "Vietnam" would be two countries.
pub type Country = Text
  where it.size == 2 and it.bytes.all(letter => letter is 'A'..='Z'),
    "must be two capital letters, such as VN"

pub type Name = Text where not unicode.trim(it).is_empty(), "can't be blank"

// One product line in one country.
pub type Territory { pub readonly country: Country, product_line_key: Text }

pub Territory is Equal

// "Skin Care" and "skincare" are the same product line. If they weren't, a slip in typing would
// let a second distributor into an exclusive territory.
pub fn Territory.new(country: Country, product_line: Name) -> Territory {
  var product_line_key = ""
  for char in unicode.name_key(product_line).chars {
    if not char.is_space() and char is not '-' | '_' { product_line_key.push_char(char) }
  }

  Territory { country, product_line_key }
}

expect Territory("VN", " Skin  Care") == Territory("VN", "skin-care")
expect Territory("VN", "기초 화장품") == Territory("VN", "기초화장품")
expect Territory("VN", "skincare") != Territory("TH", "skincare")
expect Territory("VN", "skincare") != Territory("VN", "suncare")
