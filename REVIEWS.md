# Reviews

## 2027-01-07, of b006481
**No bug was found.**

### What was tried
- 6,000 random histories of one right, with every kind of entry and their dates shuffled, against a
  model written for this review. The standing, periods and unfilled orders agreed on all 36,000
  dates that were asked about, and 20,000 wrong entries were each refused at their own line.
- Odd amounts, dates and make-up days, up to the largest and beyond. Repeated and unknown fields,
  control characters in ids, and product lines in several scripts.
- A journal that was empty, cut off within a line, doubled, in CP949 or UTF-16, with a BOM or CRLF,
  behind a link or in a pipe. The report piped back in, and written to a full disk.
- The library from another project, with an extension to 9999-12-31 that outlived its notice.
- Size: 10,000 rights took 0.6 s, and one right with 200,000 rescheduled orders took 2.3 s.

### For the owner to decide
Each of these follows README.md or NOTES.md, but could hurt someone. Each starts from one right,
granted on 2025-01-01 with 30 make-up days, and targets of 100 for each of 2025, 2026 and 2027.

1. **A new due date can end a right over goods that we reported short** (NOTES.md's question 2).
   80 are shipped in 2025. 20 more are due on 12-15, reported short on 12-01, and on 12-10
   rescheduled to 2026-03-01. They're never shipped. After a notice on 2026-01-10, the right ends on
   02-09, 20.00 short. Without the reschedule, that notice is refused. This is the closest that the
   program comes to breaking SPEC.md's rule about orders that we failed to supply. Should such a
   date be refused, or the goods keep their relief?
2. **Measuring an overdue order by the date that it missed can also end a right** (question 1, which
   departs from the ticket, and doesn't mention this cost). 50 are shipped in 2025. 20 more are due
   on 12-15, rescheduled on 12-16 to 2026-03-01, and shipped on that day. 80 more are shipped in
   2026. The 20 count toward 2025, which is short anyway. So after a notice for 2026 on 2027-01-10,
   the right ends 20.00 short, though 100 were due and shipped in 2026. By the ticket's words 2026 is
   met, as it is if the reschedule is dated 12-15. The report gives no sign of the missed date: as of
   2026-01-05 it shows the order as Awaited. Should it show that date, or the entry be refused?
3. **A withdrawn notice can still cost a right.** 80 are shipped in 2025, and 100 on 2026-04-01. A
   notice for 2025 is given on 2026-11-01, and withdrawn that day. It keeps what it took, so 2026 is
   20 short, and a notice for 2026 on 2027-01-10 ends the right. Without the first notice, the second
   is refused. Should a withdrawal give back what its notice took?
4. **A line that's entered twice counts twice, with no warning,** where it has no id and the amounts
   allow it. 110 are shipped in 2025, and an unwanted return of 10 is pasted twice. A notice is then
   accepted, and the right ends 10.00 short. Should identical lines be refused?
5. **`may-appoint` ignores a grant that's dated later.** A right ends on 2026-02-09, and its territory
   is granted again from 04-01. As of 03-01 the answer is yes, with no word of that grant. An empty
   journal also gives yes and exits with 0, though with a warning. Should it name the later grant?
6. **Some spellings of one product line make two territories** (README.md's limit 4). `men's` and
   `men´s` were both granted in TH, and both are exclusive. While `cilt bakımı` is held,
   `may-appoint` says yes to its Turkish capitals, `CİLT BAKIMI`. So it does for `기초ㆍ색조` while
   `기초·색조` is held. NOTES.md's "case" and "any kind of apostrophe" promise a little more than
   this. Should there be a fixed list of product lines?
7. **Limits 1 to 3 each end a right, as README.md warns.** The owner has accepted them already.
   - An order that's due and shipped one day after the make-up period doesn't help.
   - 100 that are due on 2026-01-15 and shipped on 2025-12-31 fill 2025, and leave 2026 short.
   - With 80 shipped in 2025 and none in 2026, a notice for 2025 on 2027-06-01 takes all the 100 that
     2027 had bought, and a notice for 2027 then ends the right 100.00 short.
