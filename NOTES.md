# Notes

## Rules that must always hold
These are in a distributor's words.
1. I lose my right only after a notice that isn't withdrawn, and a make-up period that closes with a
   shortfall. I never lose it before the last day that I was given has passed, including that of any
   extension, even if its notice was withdrawn. Nor do I lose it if, at the close, the periods that
   were over at the notice have together met the total of their targets.
2. On any date, each shipment counts toward exactly one period's target. Only a notice moves it,
   whole and at most once.
3. An order that the exporter failed to supply never counts against me, and sending back goods that
   came late never adds to any shortfall of mine.
4. My surplus is neither lost nor counted twice. What I've used for one period doesn't also make up
   for another.
5. Nobody else is appointed in my country and product line while my right is exclusive.
6. An entry that's refused changes nothing.
7. A notice never adds to the shortfall of a period that's over when it's given. Nor does a
   concession, at the moment it's entered, and it then adds to no surplus either.
8. An order that's due in my make-up period makes up as much if it's shipped on any day that the
   notice covers as if it's never shipped.
9. My targets always add up to those that were set, less what was waived. A deferred amount is owed
   once, in one period.
10. A new due date changes nothing about the goods that were already shipped, and no answer for an
    earlier date. Once goods of mine are reported short, no new due date for their order changes any
    shortfall of mine, on any date.

## Other rules

### Dates
- An answer for a date includes that date's entries. A due date or a make-up period's last day has
  passed only on the day after.
- An answer for a future date supposes that nothing more is entered. A right that's granted after
  the date doesn't block an appointment on it, so date a grant on the day that it's signed. Only
  `may-appoint` names such a grant, since the library's `Book` holds nothing after its own date.

### The journal
- A refusal names one line: the first that's malformed, or else the first in date order that can't be
  true. Blank lines are skipped, but are counted in its number.
- If a backdated entry makes a later one untrue, the journal is refused at the later one's line until
  that's corrected or removed. That can be a notice whose shortfall is gone, a waiver or a deferral
  of more than is now short, a reschedule of an order that's now short and hadn't been overdue, or a
  grant of a territory whose right is now saved.
- Amounts have at most two decimal places, in one currency for each right. They're more than 0,
  except that a target may be 0.
- Ids are compared exactly. Those of orders and of shipments only have to differ within one right.

### Product lines
- Product lines are the same if they differ only in a character's form (such as full-width),
  invisible characters, any kind of space, hyphen, dash or underscore, or in these two ways:
  - Case, by Unicode's default rules, which pair `I` with `i` and keep accents. So Turkish `ı` and
    `İ` match neither, and `cilt bakımı` isn't `CİLT BAKIMI`.
  - The apostrophes `'`, `’`, `‘` and `ʼ`, and what Unicode lists as quotation marks. Look-alikes such
    as `´`, `` ` ``, `′` and `ʻ` aren't ignored, so `men´s` isn't `men's`.
- Other product lines never overlap.
- A product line that's garbled, with bytes that aren't UTF-8, U+FFFD or a private-use character, is
  refused.

### Targets and surpluses
- Targets are entered in the order of their periods, each dated no later than its period's last day.
- Exclusivity doesn't expire with the last target. Later purchases count toward the next one.
- A surplus carries forward until it's used up, with no cap and no expiry, and never backward.
  Unsupplied orders add to it as if they had been shipped.
- A waiver or a deferral isn't undone by what happens later. If the goods are bought after all, or
  an awaited order falls overdue, the excess is a surplus like any other.

### Orders
- A shortage lowers the target when its order is past due, and not before. It can still be shipped.
- An overdue order lowers the target whether or not a shortage was entered. One that fell through by
  the distributor's own doing has to be entered as a cancellation, dated no later than its due date.
- An order that has been overdue can be shipped at any time, and can't be closed.
- A reschedule may give an earlier date or a later one, even after the right has ended. It's refused
  if nothing is left to ship, or if the date is the present one or is before the entry's own.
- Returned goods don't reopen their order, so a free replacement isn't entered as a shipment.

### Notices, and the end of a right
- A notice may be given at any time after its period, while that is still short, unless its make-up
  period would end after the year 9999.
- A right has one make-up period at a time. Unless its notice is withdrawn, it runs to its last day
  even if the shortfall is made up before then.
- An order that's due after a withdrawal's date is no longer due in that make-up period, and lowers
  its own period's target unless a fresh notice covers that day.
- A return during a make-up period can leave more to make up than there was at the notice. One that
  reopens a shortfall after the close ends nothing without a new notice.
- Once a right has ended, it can still be given targets, and its purchases are still measured. Its
  territory may be granted again, to anyone, and nothing carries over to the new right. Whether a
  contract allows that is left to the sales team.
