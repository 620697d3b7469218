# Distributor Exclusivity Upkeep

A Korean cosmetics exporter sells through distributors overseas. It grants each one the exclusive
**right** to a **territory**, which is one product line in one country, for as long as the
distributor keeps buying enough. This program tells the exporter's sales team which rights are still
exclusive, and whether a second distributor may be appointed. It's a library, with a small command
that reads the team's **journal** of what has happened, and answers as of any date.

A right has a **target** to buy in each **period**, such as a year. Buying more leaves a **surplus**,
and buying less leaves a **shortfall**. Goods that the exporter failed to supply lower the target,
which is called **relief**. If a period ends short, the exporter may give a warning **notice**. That
starts a **make-up period**, in which the distributor can buy what's missing and keep its right.

## An example
Siam Glow has to buy 100 of suncare for Thailand in 2025. It orders 80, of which the exporter ships
only 70, and in January it's given notice. Run this in the project's folder:

```sh
stet build
cat > tmp/journal.jsonl <<'END'
{"date":"2025-01-01","right":"TH-SUN","type":"grant","distributor":"Siam Glow","country":"TH","product_line":"suncare","make_up_days":30}
{"date":"2025-01-01","right":"TH-SUN","type":"target","through":"2025-12-31","amount":100}
{"date":"2025-03-01","right":"TH-SUN","type":"order","id":"PO-1","due":"2025-04-15","amount":80}
{"date":"2025-04-01","right":"TH-SUN","type":"shipment","id":"SH-1","order":"PO-1","amount":70}
{"date":"2026-01-10","right":"TH-SUN","type":"notice","period_through":"2025-12-31"}
END
tmp/main report tmp/journal.jsonl 2026-01-20
```

The 10 that were never shipped lower the target to 90, which leaves 20 to make up:

```text
TH-SUN: Siam Glow, suncare in TH
Exclusive, with 20.00 left to make up by 2026-02-09.
Notice was given on 2026-01-10 for the period through 2025-12-31.

  Through     State  Target  Unsupplied  Lowered to  Carried in  Shipped  Returned  Shortfall  Surplus
  2025-12-31  over   100.00       10.00       90.00        0.00    70.00      0.00      20.00     0.00
  no target   open     0.00        0.00        0.00        0.00     0.00      0.00       0.00     0.00

  Unfilled order  Due         Reported short  Overdue  Awaited
  PO-1            2025-04-15            0.00    10.00     0.00
```

Siam Glow buys nothing more, so the territory is free once the make-up period is over:

```sh
tmp/main may-appoint tmp/journal.jsonl 2026-02-10 TH suncare
```

```text
A second distributor may be appointed.
TH-SUN: Siam Glow, suncare in TH
Not exclusive. The make-up period closed on 2026-02-09, 20.00 short.
Notice was given on 2026-01-10 for the period through 2025-12-31.
```

There's a longer example in [example/journal.jsonl](example/journal.jsonl), and its report as of
2026-02-10 is [example/report.txt](example/report.txt).

## The command
`report JOURNAL DATE` shows whether each right is exclusive, and then its periods, its unfilled
orders and any [concessions](#concessions).

`may-appoint JOURNAL DATE COUNTRY PRODUCT_LINE` says whether a second distributor may be appointed,
and exits with 0 for yes and 1 for no. For a territory that was never granted, it says yes with a
warning. If the answer is yes, but the journal grants that territory on a later date, it still exits
with 0, and its last line names the earliest such grant:

    But this territory is granted to Lotus from 2026-04-01, under S.

Both exit with 2, and give no answer, if the command line or any line of the journal is wrong.

## The journal
Each line is a JSON object with a `date`, the id of a `right`, a `type`, and that type's fields.
Entries are taken by date, so one that was forgotten can be added at the end. Those of one date are
taken in the order of their lines. A right's first entry has to be its grant.

| `type` | Fields | What happened |
|-|-|-|
| `grant` | `distributor`, `country`, `product_line`, `make_up_days` | An exclusive right began. The country is its ISO 3166 code, such as `VN` or `GB`, or `XK` for Kosovo. |
| `target` | `through`, `amount` | A target was set for the next period, which ends on `through`. |
| `order` | `id`, `due`, `amount` | The exporter accepted an order, to ship by `due`. |
| `shipment` | `id`, `order`, `amount` | All or part of an order was shipped. |
| `shortage` | `order`, `amount` | The exporter can't fill this much of an order, so it can't be canceled against the distributor. |
| `cancellation` | `order`, `amount` | The distributor withdrew this much, or didn't pay. It earns no relief. |
| `reschedule` | `order`, `due` | A new due date was agreed for what's left to ship of an order. |
| `return` | `shipment`, `amount`, `reason` | Goods came back, as `unwanted` or `defective`. |
| `notice` | `period_through` | A warning was given for the period that ended on that date. |
| `waiver` | `period_through`, `amount` | This much of the period's target was forgiven. |
| `deferral` | `period_through`, `to_through`, `amount` | This much of the first period's target was moved to the second's. |
| `extension` | `last_day` | The make-up period was extended through that date. |
| `withdrawal` | none | The notice was dropped. |

## How a right is measured
- The first period begins with the grant, and each later one on the day after the one before ends.
- A shipment counts toward the period that it's shipped in.
- An order is overdue once its due date has passed. What's left of it then lowers the target of the
  period that it was due in, and shows under Unsupplied. If it's shipped later, it counts toward that
  same period, in place of the relief.
- A return comes off the period that its shipment counted toward. If the goods were defective or
  late, or both, it lowers that period's target by as much, and shows under both Returned and
  Unsupplied. A shipment is late if its own date is after its order's due date.
- A reschedule gives what's left of an order a new due date, which these rules then use. But **an
  order that was already overdue is still measured by the date that it missed,** so date the entry
  on the day that the change was agreed. The report lists such an order as due
  `2026-03-01 (missed 2025-12-15)`, with what isn't reported short under Overdue.
- Once any of an order is reported short, it can't be rescheduled, earlier or later, until it has
  been overdue.
- A surplus carries forward to the next period. A shortfall doesn't.

## How a right is kept or lost
- A notice for a period that ended short starts a make-up period on the next day. The notice covers
  those days, and reaches back to the first day of the period that it's given in, whether or not
  that has a target yet. It never takes a day that an earlier notice covers.
- From the notice on, whatever would count on a day that it covers counts toward the missed period,
  and any excess is its surplus. The shortfall is judged before the notice reaches back, so it may
  leave 0.00 to make up at once. Figures for dates before the notice don't change.
- What's left to make up is the missed period's shortfall, or what the distributor is behind overall
  if that's less. Behind overall means the total of the targets, as they stand, of all the periods
  that were over at the notice, less all that counts toward them: Shipped, less Returned, plus
  Unsupplied. It's never below 0.
- If anything is left to make up after the make-up period's last day, exclusivity ends, that much
  short. Otherwise the right is kept. Any shortfall stays in the table and is still owed, so a later
  notice may be given for it.

## Concessions
The exporter can go easier on a distributor in four ways. Each takes effect from its own place in
date order, and is refused once the right has ended. The report gives each target and last day as
they stand on the date that's asked for.
- A **waiver** takes an amount off a period's target for good. A **deferral** moves it to the target
  of a later period that isn't over. The first period may be over, open or ahead, and has to be short
  by at least that much at that moment. Neither needs a notice, or stops a make-up period.
- An **extension** gives the running make-up period a later last day, and its notice covers the added
  days too. It outlives a withdrawal: any later notice on that right, for whichever period, allows
  the grant's number of days, or runs through the extension's last day if that's later.
- A **withdrawal** drops the running make-up period's notice at once, and the shortfall is still
  owed. The notice keeps the days that it covers through the whole of that date, and gives up the
  later ones. A fresh notice may be given from the next day, and reaches back no further than that.

[NOTES.md](NOTES.md) has the finer points of all these rules.

## Six limits
1. **An order that's due after the make-up period helps only if it's shipped by the last day.**
   Reporting it short doesn't help, since the exporter isn't late yet. So enter the due date that
   the contract gives the distributor, and not a later one that suits the exporter.
2. **Goods that are shipped early count on the day that they're shipped,** even in a period before
   the one that they're due in. If that earlier period is short anyway, nothing comes forward.
3. **A make-up period's excess goes to the period after the missed one.** If that one is short, the
   distributor owes it too. So after a notice in 2027 about 2025, what's bought from the start of
   2027 to the close fills 2025 and then 2026, and only the rest comes back to 2027. That includes
   what 2027 had already bought. To spare the distributor this, waive the shortfall of the period
   between, here 2026, before giving that notice.
4. **There's no fixed list of product lines, so a typo makes a new territory.** So does a missing
   accent or a look-alike letter. `may-appoint` then says yes with a warning, and a grant is
   accepted with none.
5. **A line with no id that's entered twice can count twice.** A repeated shortage, cancellation,
   return, waiver or deferral is taken as a second one, with no warning, if the amounts allow it.
6. **Goods that are ordered again count twice, unless they're shipped against the old order.** The
   overdue order still lowers its period's target, and the new one counts too. So enter no new order
   for them, and give the shipment the old one's id as its `order`.

## The library
Add this folder to a Stet project with `stet add DIR exporter/exclusivity`. Start from a new `Book`,
or get one from `exclusivity.replay(journal_text, date)`. [exclusivity.stet](exclusivity.stet) lists
all that you can use.

```stet
import time { Date }
import exporter/exclusivity { Book, Concession, Extension, Grant, Notice, Target, Territory }

fn day(text: Str) -> Date { Date.parse(text) else panic("not a date") }

test "a target that's never made up opens the territory" {
  var rights = Book.new(day("2025-01-01"))
  grant = Grant { distributor: "Siam Glow", country: "TH", product_line: "sun", make_up_days: 30 }
  rights.record("TH-SUN", :grant(grant))  // Fails with a Refusal if the entry can't be true.
  rights.record("TH-SUN", :target(Target { through: day("2025-12-31"), amount: 80_000 }))

  rights.advance_to(day("2026-01-05"))  // Time only moves forward.
  rights.record("TH-SUN", :notice(Notice { period_through: day("2025-12-31") }))
  expect rights.rights["TH-SUN"].measures()[0].shortfall() == 80_000

  extension = Extension { last_day: day("2026-02-28") }
  rights.record("TH-SUN", :extension(extension))
  expect rights.rights["TH-SUN"].concessions
    == [Concession { date: day("2026-01-05"), terms: :extension(extension) }]

  rights.advance_to(day("2026-03-01"))
  expect rights.appointment(Territory("TH", "sun")) == :allowed("TH-SUN")
}
```

## What's proved
The proofs are about the library, from `Book` down, and hold for every call that returns. If an order
was rescheduled once it was overdue, "due" and "late" go by the first date that it missed.

### The three rules of [SPEC.md](SPEC.md)
1. **Exclusivity ends only after a notice and a make-up period that closes with a shortfall.**
   - The notice was for a period that was over and short, and wasn't withdrawn.
   - The right ends just when something is left to make up at the close, and then ends for good.
   - It never ends within an extension, even one whose notice was withdrawn.
   - It never ends over a period whose target is met by what counts toward it. Nor does it end if the
     periods that were over at the notice have together met their targets by the close.
2. **A shipment counts toward exactly one period's target.**
   - The periods add up to all that was shipped. Time after the last target is one more period.
   - Only a notice moves a shipment, whole and at most once.
   - However early or late goods are shipped, they stop counting as an unfilled order.
3. **Orders that the exporter failed to supply never count against the distributor.** The exporter
   has failed once the due date has passed, and not before.
   - From then on, all that's left of the order lowers a target.
   - Every shortfall is then the same whether the goods were shipped on the due date, late or never,
     or came back as defective.
   - Sending back goods that came late changes no shortfall, whatever the reason.
   - Goods that are overdue or reported short can't be canceled, and no new due date for their order
     changes a shortfall.

These rules don't protect a distributor in two cases:
- Goods that are due after the make-up period give no relief in it, so the right can end though
  they're reported short (limit 1). That includes goods that were rescheduled to then before they
  were short or overdue.
- A distributor who is behind overall can buy a period's whole target and still lose the right over
  that period, since the goods may count toward an earlier one. That can happen if they're shipped
  early (limit 2), or on a day that a notice covers (limit 3), even a notice that's then withdrawn.
  It can also happen if they were overdue in the earlier period, though a new date was then agreed.

### The other proved rules
- **Appointments.** No territory is exclusive under two rights. A grant or an appointment is blocked
  just when a right holds the territory. The answer names that right, or else the last to hold it.
- **Surpluses.** Each period starts with exactly the surplus of the one before.
- **Notices.** A notice moves just the days that it covers, and never adds to the shortfall of a
  period that's over when it's given. Its make-up period is as long as is described above.
- **Making up.** What's left to make up is the amount that's described above, and an ended right
  shows what was left at its close. Waiting never adds to it, and no surplus is used twice for it.
- **Orders that are due in a make-up period** make up as much whether they're shipped on a day that
  the notice covers, or never.
- **Returns and cancellations.** An unwanted return of goods that came on time costs just its amount,
  in its shipment's period. A cancellation costs just the relief that its goods would have earned.
- **New due dates.** Only a reschedule changes a due date, and only its own order's. It moves just
  the relief for what's left of the order, and changes no shipment, and no period's figures as of its
  own date or an earlier one.
- **Concessions.** Each is listed, and changes the targets or the last day by just its terms. When
  it's entered, it moves no shipment, and adds to no surplus, nor to the shortfall of a period that's
  over. The targets always add up to those that were set, less what was waived.
- **Entries.** An entry for a right is accepted just when it meets the conditions in
  [src/right/entry_rules.stet](src/right/entry_rules.stet). It changes only its own right, and a
  refused one changes nothing. The passing of time drops no right or entry.

## What's only tested
These jobs are tested, and not proved:
- Reading the journal, putting it in date order, and stopping at the date that's asked for.
- Finding a later grant, and all that the command prints or exits with.
- Deciding which countries and product lines are valid, and which make the same territory (limit 4).
- Choosing the reason that a refusal gives.

The program checks as it runs that time doesn't move backward, that no target falls below 0, and
that no sum overflows. It refuses an order or a deferral before the orders' total or a target could
overflow. That this keeps every other sum in range is only tested.

Besides worked cases, the tests compare the library and both commands with a separate day-by-day
model. They use random histories of several rights, with every kind of entry, which are written as
journals with their dates out of order. The scripts in test/ run the command on a journal of 674,000
lines, and run both of this page's examples.
