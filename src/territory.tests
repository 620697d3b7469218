test "a product line is the same in full-width letters, or with typeset marks" {
  (plain, pasted) = each(
    ("BB cream", "\u{ff22}\u{ff22} cream"),
    ("SPF50+", "SPF\u{ff15}\u{ff10}\u{ff0b}"),
    ("men's", "men\u{2019}s"),
    ("skin-care", "skin\u{2212}care"),
    ("skin-care", "skin\u{2043}care"),
    ("skincare", "skin\u{7f}care"),
    ("skin care", "skin\u{2800}care"),
    ("cr\u{e8}me", "cre\u{200b}\u{300}me"),
  )
  expect Territory("VN", pasted) == Territory("VN", plain)
}
