# Notes

## Open questions
SPEC.md is a short brief, so these were decided here. Check them against the real contracts.

1. **Does an unfilled order lower the target only if a shortage was entered?** Here it always does,
   once its due date has passed, so that a forgotten entry can't cost a distributor its right. An
   order that fell through by the distributor's own doing has to be entered as a cancellation.
2. **How far does a surplus carry?** Here all of it carries forward until it's used up, with no cap
   and no expiry, and never backward. Unsupplied orders add to it as if they had been shipped.
3. **Is an order enough to make up a shortfall?** Here it has to be shipped, or be due, within the
   make-up period. So enter the due date that the contract gives the distributor, and not a later
   one that suits the exporter.
4. **How late may a notice be given?** Here at any time after its period, while that is still short.
5. **What becomes of a distributor whose exclusivity has ended?** Here its purchases are still
   measured, and the territory may be granted again, to anyone. Whether its contract allows a new
   exclusive grant is left to the sales team.

## Rules that must always hold
1. I lose my exclusivity only after a notice, and a make-up period that closes with a shortfall.
2. Each shipment counts toward exactly one period's target.
3. An order that the exporter failed to supply never counts against me.
4. My surplus is neither lost nor counted twice.
5. Nobody else is appointed in my country and product line while my right is exclusive.
6. An entry that's refused changes nothing.
