// Tracks whether distributors have kept their exclusive territories. This is all that other
// projects see of the library. Start from `Book.new` or `replay`.
pub module

import time { Date }
import ./src/book
import ./src/calendar
import ./src/concession
import ./src/event
import ./src/journal
import ./src/measure
import ./src/money
import ./src/purchases
import ./src/refusal
import ./src/right
import ./src/territory

pub type Book = book.Book

// What's entered.
pub type Event = event.Event
pub type Grant = event.Grant
pub type Target = calendar.Target
pub type NewOrder = event.NewOrder
pub type NewShipment = event.NewShipment
pub type OrderPart = event.OrderPart
pub type Reschedule = event.Reschedule
pub type Return = event.Return
pub type ReturnReason = purchases.ReturnReason
pub type Notice = event.Notice
pub type Waiver = concession.Waiver
pub type Deferral = concession.Deferral
pub type Extension = concession.Extension

// What a book answers.
pub type Appointment = book.Appointment
pub type Right = right.Right
pub type Standing = right.Standing
pub type Lapse = right.Lapse
pub type Measure = measure.Measure
pub type Calendar = calendar.Calendar
pub type MakeUp = calendar.MakeUp
pub type Concession = concession.Concession
pub type Terms = concession.Terms
pub type Purchases = purchases.Purchases
pub type Order = purchases.Order
pub type Shipment = purchases.Shipment
pub type Refusal = refusal.Refusal
pub type BadLine = journal.BadLine

// The values in both.
pub type Territory = territory.Territory
pub type Country = territory.Country
pub type ProductLine = territory.ProductLine
pub type Name = territory.Name
pub type Money = money.Money
pub type Amount = money.Amount
pub type Quota = money.Quota
pub type Days = calendar.Days

// Returns the book that a journal's text gives after the entries of `day`.
pub fn replay(text: Str, day: Date) -> Book fails BadLine { journal.replay(text, day) }
