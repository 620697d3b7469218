# Distributor Exclusivity Upkeep

Tracks whether overseas distributors have kept their exclusive territories. It's a library, with a
small command that reads the sales team's journal and answers as of any date.

    stet build
    tmp/main report example/journal.jsonl 2026-02-10
    tmp/main may-appoint example/journal.jsonl 2026-02-10 TH suncare

`report` shows each right's standing, periods and unfilled orders, as in
[example/report.txt](example/report.txt), and then any concessions. `may-appoint` says whether a
second distributor may be appointed, and exits with 0 for yes and 1 for no. Both exit with 2, and
give no answer, if the command line or any line of the journal is wrong.

If the answer is yes, but the journal grants that territory on a later date, `may-appoint` still
exits with 0, and its last line names the earliest such grant:

    But this territory is granted to Lotus from 2026-04-01, under S.

## How a right is measured
- A shipment counts toward the period that it's shipped in.
- What's left of an order after its due date lowers the target of the period that it was due in. If
  it's shipped later, it counts toward that same period, in place of the relief.
- A return comes off the period that its shipment counted toward. If the goods were defective or
  late, or both, it lowers that period's target by as much, and shows under both Returned and
  Unsupplied. A shipment is late if its own date is after its order's due date.
- A reschedule gives what's left of an order a new due date, which these rules then use. But **an
  order that was already overdue is still measured by the date that it missed,** so date the entry
  on the day that the change was agreed. The report lists such an order as due
  `2026-03-01 (missed 2025-12-15)`, with what isn't reported short under Overdue.
- Once any of an order is reported short, it can't be rescheduled, earlier or later, until it has
  been overdue.
- A surplus carries forward to the next period. A shortfall doesn't.
- A notice for a period that ended short starts a make-up period on the next day. The notice covers
  those days, and reaches back to the first day of the period that it's given in, whether or not
  that has a target yet. It never takes a day that an earlier notice covers.
- From the notice on, whatever would count on a day that it covers counts toward the missed period,
  and any excess is its surplus. The shortfall is judged before the notice reaches back, so it may
  leave 0.00 to make up at once. Figures for dates before the notice don't change.
- What's left to make up is the missed period's shortfall, or what the distributor is behind overall
  if that's less. Behind overall means the total of the targets, as they stand, of all the periods
  that were over at the notice, less all that counts toward them: Shipped, less Returned, plus
  Unsupplied. It's never below 0.
- If anything is left to make up after the make-up period's last day, exclusivity ends, that much
  short. Otherwise the right is kept. Any shortfall stays in the table and is still owed, so a later
  notice may be given for it.

## Concessions
A concession takes effect from its own place in date order, and is refused once the right has ended.
The report gives each target and last day as they stand on the date that's asked for.
- A **waiver** takes an amount off a period's target for good. A **deferral** moves it to the target
  of a later period that isn't over. The first period may be over, open or ahead, and has to be short
  by at least that much at that moment. Neither needs a notice, or stops a make-up period.
- An **extension** gives the running make-up period a later last day, and its notice covers the added
  days too. It outlives a withdrawal: any later notice on that right allows the grant's number of
  days, or runs through the extension's last day if that's later.
- A **withdrawal** drops the running make-up period's notice at once, and the shortfall is still
  owed. The notice keeps the days that it covers through the whole of that date, and gives up the
  later ones. A fresh notice may be given from the next day, and reaches back no further than that.

[NOTES.md](NOTES.md) has the finer points.

## Six limits
1. **An order that's due after the make-up period helps only if it's shipped by the last day.**
   Reporting it short doesn't help, since the exporter isn't late yet. So enter the due date that
   the contract gives the distributor, and not a later one that suits the exporter.
2. **Goods that are shipped early count on the day that they're shipped,** even in a period before
   the one that they're due in. If that earlier period is short anyway, nothing comes forward.
3. **A make-up period's excess goes to the period after the missed one.** If that one is short, the
   distributor owes it too. So after a notice in 2027 about 2025, what's bought from the start of
   2027 to the close fills 2025 and then 2026, and only the rest comes back to 2027. That includes
   what 2027 had already bought. To spare the distributor this, we waive the shortfall of the period
   between, here 2026, before giving that notice.
4. **There's no fixed list of product lines, so a typo makes a new territory.** So does a missing
   accent or a look-alike letter. `may-appoint` then says yes with a warning, and a grant is
   accepted with none.
5. **A line with no id that's entered twice can count twice.** A repeated shortage, cancellation,
   return, waiver or deferral is taken as a second one, with no warning, if the amounts allow it.
6. **Goods that are ordered again count twice, unless they're shipped against the old order.** The
   overdue order still lowers its period's target, and the new one counts too. So enter no new order
   for them, and give the shipment the old one's id as its `order`.

## The journal
Each line is a JSON object with a `date`, the id of a `right`, a `type`, and that type's fields. See
[example/journal.jsonl](example/journal.jsonl). Entries are taken by date, so one that was forgotten
can be added at the end. Those of one date are taken in the order of their lines.

| `type` | Fields | What happened |
|-|-|-|
| `grant` | `distributor`, `country`, `product_line`, `make_up_days` | An exclusive right began. The country is its ISO 3166 code, such as `VN` or `GB`, or `XK` for Kosovo. |
| `target` | `through`, `amount` | A target was set for the next period, which ends on `through`. |
| `order` | `id`, `due`, `amount` | The exporter accepted an order, to ship by `due`. |
| `shipment` | `id`, `order`, `amount` | All or part of an order was shipped. |
| `shortage` | `order`, `amount` | The exporter can't fill this much of an order, so it can't be canceled against the distributor. |
| `cancellation` | `order`, `amount` | The distributor withdrew this much, or didn't pay. It earns no relief. |
| `reschedule` | `order`, `due` | A new due date was agreed for what's left to ship of an order. |
| `return` | `shipment`, `amount`, `reason` | Goods came back, as `unwanted` or `defective`. |
| `notice` | `period_through` | A warning was given for the period that ended on that date. |
| `waiver` | `period_through`, `amount` | This much of the period's target was forgiven. |
| `deferral` | `period_through`, `to_through`, `amount` | This much of the first period's target was moved to the second's. |
| `extension` | `last_day` | The make-up period was extended through that date. |
| `withdrawal` | none | The notice was dropped. |

## The library
Add this folder to a Stet project with `stet add DIR exporter/exclusivity`. Start from a new `Book`,
or get one from `exclusivity.replay(journal_text, date)`. [exclusivity.stet](exclusivity.stet) lists
all that you can use.

```stet
import time { Date }
import exporter/exclusivity { Book, Concession, Extension, Grant, Notice, Target, Territory }

fn day(text: Str) -> Date { Date.parse(text) else panic("not a date") }

test "a target that's never made up opens the territory" {
  var rights = Book.new(day("2025-01-01"))
  grant = Grant { distributor: "Siam Glow", country: "TH", product_line: "sun", make_up_days: 30 }
  rights.record("TH-SUN", :grant(grant))  // Fails with a Refusal if the entry can't be true.
  rights.record("TH-SUN", :target(Target { through: day("2025-12-31"), amount: 80_000 }))

  rights.advance_to(day("2026-01-05"))  // Time only moves forward.
  rights.record("TH-SUN", :notice(Notice { period_through: day("2025-12-31") }))
  expect rights.rights["TH-SUN"].measures()[0].shortfall() == 80_000

  extension = Extension { last_day: day("2026-02-28") }
  rights.record("TH-SUN", :extension(extension))
  expect rights.rights["TH-SUN"].concessions
    == [Concession { date: day("2026-01-05"), terms: :extension(extension) }]

  rights.advance_to(day("2026-03-01"))
  expect rights.appointment(Territory("TH", "sun")) == :allowed("TH-SUN")
}
```

## What's proved, and what's tested
These rules are proved of the library, from `Book` down, for every call that returns. If an order was
rescheduled once it was overdue, "due" and "late" go by the first date that it missed.
- **Ending.** Exclusivity ends only after a notice for a period that was over and short, and a
  make-up period that closed with something left to make up. It then does end, for good. A withdrawn
  notice never ends it, and it never ends within an extension, even one whose notice was withdrawn.
- **A target that's met.** Nobody loses a right over a period whose target is met by what counts
  toward it: its shipments and overdue orders, less unwanted returns of goods that came on time.
  Nor does anyone lose one if, at the close, the periods that were over at the notice have together
  met the total of their targets.
- **Making up.** The amount left to make up is the smaller of the missed period's shortfall and what
  the distributor is behind overall, and waiting never adds to it. Only a surplus that none of those
  periods has used, and that their other shortfalls don't need, can bring it below that shortfall.
  An ended right shows the amount that it closed with. An order that's due in a make-up period makes
  up the same amount whether it's shipped on a day that the notice covers, or never.
- **Notices.** A notice moves just the days that it covers to the missed period. It never adds to
  the shortfall of a period that was over when it was given. Its make-up period lasts for the grant's
  number of days, or through the latest day that an extension has given, if that's later.
- **Concessions.** Each is added to the right's list, and changes the targets or the last day by just
  its terms. The targets add up to those that were set, less what was waived. When it's entered, a
  concession moves no shipment, adds to no surplus, and adds to the shortfall of no period that's
  over.
- **Entries.** A new right is granted just when nobody holds its territory. Any other entry is
  accepted just when it meets the conditions of `Right.accepts` in src/right.stet. An entry changes
  only its own right, and a refused one changes nothing. The passing of time drops no right or entry.
- **Shipments.** A shipment counts toward exactly one period. Only a notice moves it, whole and at
  most once. The periods add up to all that was shipped. However early or late goods are shipped,
  they stop counting as an unfilled order.
- **Unsupplied orders.** An order that isn't shipped lowers a target by its whole amount from the day
  after it's due. From then on, every shortfall is the same whether the goods were shipped on the due
  date, late or never, or came back as defective. What's reported short or overdue can't be canceled.
- **New due dates.** Only a reschedule changes a due date, and only its own order's. It changes no
  shipment, and no period's figures as of its own date or an earlier one. It changes only when, and
  in which period, what's left of the order would lower a target. If the order has been overdue, or
  any of it is reported short, it doesn't change that either, and so changes no shortfall on any date.
- **Returns and cancellations.** Sending back goods that came late changes no shortfall, whatever
  the reason. Any other unwanted return takes just its amount off the period that its shipment
  counts toward. Canceled goods just stop lowering the target of the period that they were due in.
  Any other period changes only by the surplus that's carried into it.
- **Surpluses.** Each period starts with exactly the surplus of the one before.
- **Appointments.** No territory is exclusive under two rights, and an appointment is blocked just
  when one holds it. The answer names that right, or else the last one to be granted the territory.

Where the proofs stop:
- **Goods that we can't supply protect a right only once they're overdue.** If they're due after the
  make-up period, or are rescheduled to then before they're short or overdue, the right can end even
  though they're then reported short (limit 1 above).
- **A distributor who is behind overall can buy a period's whole target and still lose the right over
  that period,** since the goods may count toward an earlier one. That can happen if they're shipped
  early (limit 2), or on a day that a notice covers (limit 3), even a notice that's then withdrawn.
  It can also happen if they were overdue in the earlier period, though a new date was then agreed.
- The proofs begin at `Book`. Reading the journal, putting it in date order, stopping at the date
  that's asked for, finding a later grant, and all that the command prints or exits with are only
  tested.
- Whether two countries and product lines make the same territory is only tested (see limit 4). So
  are which of them are accepted, and the reason that a refusal gives.

The tests compare the library with a separate day-by-day model on random histories, which have
concessions, new due dates, several rights, and territories that are granted again. They write such
histories as journals with their dates out of order, and compare the book and both commands' output
as of dates before, among and after the entries. One script runs the command on a journal of 385,000
lines, again with 145,000 concessions added, and again with 96,000 reschedules. Another adds the
library to a new project and runs the example above.

Checked at run time: that time doesn't move backward, that no target falls below 0, and that no sum
overflows. An order or a deferral is refused before the orders' total or a target could overflow.
That this keeps every other sum in range is only tested.
