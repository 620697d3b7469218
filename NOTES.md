# Notes

## Open questions
There are none.

## Rules that must always hold
1. I lose my exclusivity only after a notice, and a make-up period that closes with a shortfall.
2. On any date, each shipment counts toward exactly one period's target. Only a notice moves it,
   whole and at most once.
3. An order that the exporter failed to supply never counts against me.
4. My surplus is neither lost nor counted twice.
5. Nobody else is appointed in my country and product line while my right is exclusive.
6. An entry that's refused changes nothing.
7. A notice never adds to the shortfall of a period that's over when it's given.
8. An order that's due in my make-up period makes up as much if it's shipped on any day that the
   notice covers as if it's never shipped.
9. Sending back goods that came late never adds to any shortfall of mine.
10. My targets always add up to those that were set, less what was waived. A deferred amount is owed
    once, in one period.
11. I never lose my right over a withdrawn notice, or before the last day that I was given has passed.
    That includes the last day of any extension, even if its notice was withdrawn.
12. At the moment it's entered, a concession moves no shipment, adds to no surplus, and adds to the
    shortfall of no period that's over.
13. A new due date changes nothing about the goods that were already shipped, and no answer for an
    earlier date.
14. Once goods of mine are reported short, no new due date for their order changes any shortfall of
    mine, on any date.
15. I never lose my right if, at the close, the periods that were over at the notice have together
    met the total of their targets.
16. A surplus that I've used for one of those periods doesn't also make up for another.

## Other rules
- An answer for a date includes that date's entries. A due date or a make-up period's last day has
  passed only on the day after.
- An answer for a future date supposes that nothing more is entered. A right that's granted after
  the date doesn't block an appointment on it, so date a grant on the day that it's signed. Only
  `may-appoint` names such a grant, since the library's `Book` holds nothing after its own date.
- Amounts have at most two decimal places, in one currency for each right. A target may be 0.
- Ids are compared exactly. Those of orders and of shipments only have to differ within one right.
- Product lines are the same if they differ only in a character's form (such as full-width),
  invisible characters, any kind of space, hyphen, dash or underscore, or in these two ways:
  - Case, by Unicode's default rules, which pair `I` with `i` and keep accents. So Turkish `ı` and
    `İ` match neither, and `cilt bakımı` isn't `CİLT BAKIMI`.
  - The apostrophes `'`, `’`, `‘` and `ʼ`, and what Unicode lists as quotation marks. Look-alikes such
    as `´`, `` ` ``, `′` and `ʻ` aren't ignored, so `men´s` isn't `men's`.
- Other product lines never overlap. For a territory that was never granted, `may-appoint` says yes,
  with a warning.
- A product line that's garbled, with bytes that aren't UTF-8, U+FFFD or a private-use character, is
  refused.
- The first period begins with the grant, and each later one the day after the one before. Targets
  are entered in that order, each dated no later than its period's last day.
- Exclusivity doesn't expire with the last target. Later purchases count toward the next one.
- A shortage lowers the target when its order is past due, and not before. It can still be shipped.
- An overdue order lowers the target whether or not a shortage was entered. One that fell through by
  the distributor's own doing has to be entered as a cancellation.
- A cancellation can't be dated after its order's due date. An overdue order can be shipped at any
  time, and can't be closed.
- A reschedule makes what's left of an order due on a new date, earlier or later, even after the
  right has ended. It's refused if nothing is left to ship, or if the date is the present one or is
  before the entry's own.
- If a backdated shortage comes before a reschedule of an order that hadn't been overdue, the journal
  is refused at the reschedule's line. The same goes for a journal written under earlier rules.
- Once an order has been overdue, a new date changes only its row under "Unfilled order". What's left
  still lowers the target for the first date that was missed, counts there as a late shipment when it
  comes, and can't be canceled.
- Returned goods don't reopen their order, so a free replacement isn't entered as a shipment.
- A surplus carries forward until it's used up, with no cap and no expiry, and never backward.
  Unsupplied orders add to it as if they had been shipped.
- A notice may be given at any time after its period, while that is still short.
- A notice for an older period may take what the current one has already bought.
- A right has one make-up period at a time. Unless its notice is withdrawn, it runs to its last day
  even if the shortfall is made up, waived or deferred before then.
- A withdrawn notice's make-up period stops with the withdrawal's date. An order that's due later is
  no longer due in it, and lowers its own period's target unless a fresh notice covers that day.
- A notice, for whichever period, runs through the later of two days: the one that the grant's number
  of days gives, and the latest that an extension of that right has given. A further extension has to
  go beyond that, even in a journal written under earlier rules.
- A waiver or a deferral isn't undone by what happens later. If the goods are bought after all, or
  an awaited order falls overdue, the excess is a surplus like any other.
- A deferral is refused if it would raise a target above the largest amount that can be counted.
- A return during a make-up period can leave more to make up than there was at the notice. One that
  reopens a shortfall after the close ends nothing without a new notice.
- Once a right has ended, its purchases are still measured, and its territory may be granted again,
  to anyone. Whether a contract allows that is left to the sales team.
- If a backdated entry removes the shortfall that a notice was for, the journal is refused at the
  notice's line until that line is removed. If it saves a right whose territory was granted again,
  the journal is refused at that grant. The same goes for a journal written under earlier rules.
- If a backdated entry leaves less shortfall than a later waiver or deferral takes, the journal is
  refused at that concession's line until it's corrected.
