VN-SKIN: Hoa Sen Trading, skincare in VN
Exclusive, with 20,000.00 left to make up by 2026-03-11.
Notice was given on 2026-01-10 for the period through 2025-12-31.

  Through     State      Target  Unsupplied  Lowered to  Carried in     Shipped  Returned   Shortfall    Surplus
  2025-06-30  over   100,000.00        0.00  100,000.00        0.00  115,000.00  5,000.00        0.00  10,000.00
  2025-12-31  over   120,000.00   30,000.00   90,000.00   10,000.00   60,000.00      0.00   20,000.00       0.00
  2026-06-30  open   120,000.00        0.00  120,000.00        0.00        0.00      0.00  120,000.00       0.00

  Unfilled order  Due         Reported short  Overdue    Awaited
  PO-2            2025-11-14       30,000.00     0.00       0.00
  PO-3            2026-03-06            0.00     0.00  25,000.00

TH-SUN: Siam Glow, suncare in TH
Not exclusive. The make-up period closed on 2026-02-04, 30,000.00 short.
Notice was given on 2026-01-05 for the period through 2025-12-31.

  Through     State     Target  Unsupplied  Lowered to  Carried in    Shipped  Returned  Shortfall  Surplus
  2025-12-31  over   80,000.00        0.00   80,000.00        0.00  50,000.00      0.00  30,000.00     0.00
  no target   open        0.00        0.00        0.00        0.00       0.00      0.00       0.00     0.00
