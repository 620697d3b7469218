import ./calendar { Target }
import ./event { Grant, Notice }
import ./helpers { date }
import ./territory { Country, ProductLine }

fn grant(country: Country, product_line: ProductLine) -> Event {
  :grant(Grant { distributor: "Hoa Sen", country, product_line, make_up_days: 60 })
}

// The right "first" is short for 2025, and can make that up through March 11.
fn warned_book() -> Book {
  var book = Book.new(date("2025-01-01"))
  book.record("first", grant("VN", "skincare"))
  book.record("first", :target(Target { through: date("2025-12-31"), amount: 100 }))
  book.advance_to(date("2026-01-10"))
  book.record("first", :notice(Notice { period_through: date("2025-12-31") }))
  book
}

test "a second distributor has to wait until the make-up period has closed" {
  var book = warned_book()
  book.advance_to(date("2026-03-11"))
  expect book.appointment(Territory("VN", "Skin Care")) == :blocked("first")
  expect book.record("second", grant("VN", "Skin Care")) fails :territory_is_taken("first")

  book.advance_to(date("2026-03-12"))
  expect book.appointment(Territory("VN", "skincare")) == :allowed("first")
  book.record("second", grant("VN", "skincare"))
  expect book.appointment(Territory("VN", "skincare")) == :blocked("second")
}

test "a territory that's lost twice is answered for by its latest right" {
  var book = warned_book()
  book.advance_to(date("2026-03-12"))
  book.record("second", grant("VN", "skincare"))
  book.record("other", grant("TH", "skincare"))
  book.record("second", :target(Target { through: date("2026-12-31"), amount: 100 }))
  book.advance_to(date("2027-01-10"))
  book.record("second", :notice(Notice { period_through: date("2026-12-31") }))
  book.advance_to(date("2027-06-01"))
  expect book.appointment(Territory("VN", "skincare")) == :allowed("second")
}

test "each country and product line stands on its own" {
  var book = warned_book()
  expect book.appointment(Territory("VN", "makeup")) == :never_granted
  book.record("makeup", grant("VN", "makeup"))
  book.record("thai", grant("TH", "skincare"))
  book.advance_to(date("2027-01-01"))
  expect book.rights.map((_, right) => right.is_exclusive()) == [false, true, true]
}

test "a right is granted once, before anything else is entered for it" {
  var book = warned_book()
  expect book.record("first", grant("TH", "makeup")) fails :already_granted
  expect book.record("other", :target(Target {
    through: date("2026-12-31"),
    amount: 1,
  })) fails :unknown_right("other")
}
