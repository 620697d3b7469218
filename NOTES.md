# Notes

## Open questions
SPEC.md is a short brief, so these were decided here. Check them against the real contracts. Numbers
3, 6, 7 and 8 can cost a distributor its right, and 9 can let a second one in.

1. **Does an unfilled order lower the target only if a shortage was entered?** Here it always does,
   once its due date has passed, so that a forgotten entry can't cost a distributor its right. An
   order that fell through by the distributor's own doing has to be entered as a cancellation.
2. **How far does a surplus carry?** Here all of it carries forward until it's used up, with no cap
   and no expiry, and never backward. Unsupplied orders add to it as if they had been shipped.
3. **Is an order enough to make up a shortfall?** Here the earlier of its shipment and its due date
   has to fall within the make-up period. Goods that were due before it make nothing up, even if
   they're shipped in it. Nor does an unfilled order that's due after it, even if its shortage is
   reported in it. So enter the due date that the contract gives the distributor, and not a later
   one that suits the exporter. The alternative is to count an order on the day that it's placed.
4. **How late may a notice be given?** Here at any time after its period, while that is still short.
5. **What becomes of a distributor whose exclusivity has ended?** Here its purchases are still
   measured, and the territory may be granted again, to anyone. Whether its contract allows a new
   exclusive grant is left to the sales team.
6. **Should an early shipment be able to hurt a distributor?** Here it counts on the day that it's
   shipped, and not where it was due. So an order that's due in a make-up period, but shipped on or
   before the day of the notice, counts toward the current period and makes nothing up, even if it
   comes back defective. Had it never been shipped, it would have saved the right. Likewise, goods
   that are shipped into a period that's short anyway leave nothing for the one they were due in.
   The alternative is to count every shipment on its due date. The exporter's timing would then
   never matter, but goods shipped in a make-up period and due after it would make nothing up.
7. **May a distributor turn away goods that come late?** Here an overdue order can be shipped at any
   time, and can't be closed. If the goods then come back as unwanted, the relief is gone, and the
   period that they were due in can be given notice of. Entering them as defective keeps the
   relief. The alternative is that late goods keep their relief whatever the reason for the return.
8. **Where does a make-up period's excess go?** Here it goes to the period after the missed one,
   even if that's over and was never given notice of. So a distributor who is warned in 2027 about
   2025, and at once buys the shortfall and all of 2027's target, can see that fill a shortfall of
   2026, and lose its right over 2027. The alternative is that the excess stays in the current period.
9. **Is there a fixed list of product lines?** Here any name is accepted, so a typo, a missing accent,
   another middle dot or a look-alike letter makes a new territory. `may-appoint` then says yes with
   a warning, and a grant is accepted with none. The alternative is to refuse names that aren't listed.

## Rules that must always hold
1. I lose my exclusivity only after a notice, and a make-up period that closes with a shortfall.
2. Each shipment counts toward exactly one period's target.
3. An order that the exporter failed to supply never counts against me.
4. My surplus is neither lost nor counted twice.
5. Nobody else is appointed in my country and product line while my right is exclusive.
6. An entry that's refused changes nothing.

## Other rules
- An answer for a date includes that date's entries. A due date or a make-up period's last day has
  passed only on the day after.
- An answer for a future date supposes that nothing more is entered. A right that's granted after
  the date doesn't block an appointment on it, so date a grant on the day that it's signed.
- Amounts have at most two decimal places, in one currency for each right. A target may be 0.
- Ids are compared exactly. Those of orders and of shipments only have to differ within one right.
- Product lines are the same if they differ only in case, a character's form (such as full-width),
  invisible characters, or any kind of space, hyphen, dash, underscore, apostrophe or quotation mark.
  Otherwise they never overlap. For a territory that was never granted, `may-appoint` says yes, with
  a warning.
- A product line that's garbled, with bytes that aren't UTF-8, U+FFFD or a private-use character, is
  refused.
- The first period begins with the grant, and each later one the day after the one before. Targets
  are entered in that order, each dated no later than its period's last day.
- Exclusivity doesn't expire with the last target. Later purchases count toward the next one.
- A shortage lowers the target when its order is past due, and not before. It can still be shipped.
- A cancellation can't be dated after its order's due date.
- Defective goods don't reopen their order, so a free replacement isn't entered as a shipment.
- A right has one make-up period at a time, and it runs to its last day even if it's made up early.
- A return during a make-up period can raise the shortfall above what it was at the notice. One that
  reopens a shortfall after the close ends nothing without a new notice.
- If a backdated entry removes the shortfall that a notice was for, the journal is refused at the
  notice's line until that line is removed. If it saves a right whose territory was granted again,
  the journal is refused at that grant.
