# Reviews
The owner has decided cases 1 to 12 below. Cases 1, 5, 8, 9 and 10 are mended, and in case 2 the
report now shows the missed date. The others keep their answers. README.md has today's rules.

## 2027-01-07, of b006481
**No bug was found.**

### What was tried
- 6,000 random histories of one right, with every kind of entry and their dates shuffled, against a
  model written for this review. The standing, periods and unfilled orders agreed on all 36,000
  dates that were asked about, and 20,000 wrong entries were each refused at their own line.
- Odd amounts, dates and make-up days, up to the largest and beyond. Repeated and unknown fields,
  control characters in ids, and product lines in several scripts.
- A journal that was empty, cut off within a line, doubled, in CP949 or UTF-16, with a BOM or CRLF,
  behind a link or in a pipe. The report piped back in, and written to a full disk.
- The library from another project, with an extension to 9999-12-31 that outlived its notice.
- Size: 10,000 rights took 0.6 s, and one right with 200,000 rescheduled orders took 2.3 s.

### For the owner to decide
Each of these follows README.md or NOTES.md, but could hurt someone. Each starts from one right,
granted on 2025-01-01 with 30 make-up days, and targets of 100 for each of 2025, 2026 and 2027.

1. **A new due date can end a right over goods that we reported short** (NOTES.md's question 2).
   80 are shipped in 2025. 20 more are due on 12-15, reported short on 12-01, and on 12-10
   rescheduled to 2026-03-01. They're never shipped. After a notice on 2026-01-10, the right ends on
   02-09, 20.00 short. Without the reschedule, that notice is refused. This is the closest that the
   program comes to breaking SPEC.md's rule about orders that we failed to supply. Should such a
   date be refused, or the goods keep their relief?
2. **Measuring an overdue order by the date that it missed can also end a right** (question 1, which
   departs from the ticket, and doesn't mention this cost). 50 are shipped in 2025. 20 more are due
   on 12-15, rescheduled on 12-16 to 2026-03-01, and shipped on that day. 80 more are shipped in
   2026. The 20 count toward 2025, which is short anyway. So after a notice for 2026 on 2027-01-10,
   the right ends 20.00 short, though 100 were due and shipped in 2026. By the ticket's words 2026 is
   met, as it is if the reschedule is dated 12-15. The report gives no sign of the missed date: as of
   2026-01-05 it shows the order as Awaited. Should it show that date, or the entry be refused?
3. **A withdrawn notice can still cost a right.** 80 are shipped in 2025, and 100 on 2026-04-01. A
   notice for 2025 is given on 2026-11-01, and withdrawn that day. It keeps what it took, so 2026 is
   20 short, and a notice for 2026 on 2027-01-10 ends the right. Without the first notice, the second
   is refused. Should a withdrawal give back what its notice took?
4. **A line that's entered twice counts twice, with no warning,** where it has no id and the amounts
   allow it. 110 are shipped in 2025, and an unwanted return of 10 is pasted twice. A notice is then
   accepted, and the right ends 10.00 short. Should identical lines be refused?
5. **`may-appoint` ignores a grant that's dated later.** A right ends on 2026-02-09, and its territory
   is granted again from 04-01. As of 03-01 the answer is yes, with no word of that grant. An empty
   journal also gives yes and exits with 0, though with a warning. Should it name the later grant?
6. **Some spellings of one product line make two territories** (README.md's limit 4). `men's` and
   `men´s` were both granted in TH, and both are exclusive. While `cilt bakımı` is held,
   `may-appoint` says yes to its Turkish capitals, `CİLT BAKIMI`. So it does for `기초ㆍ색조` while
   `기초·색조` is held. NOTES.md's "case" and "any kind of apostrophe" promise a little more than
   this. Should there be a fixed list of product lines?
7. **Limits 1 to 3 each end a right, as README.md warns.** The owner has accepted them already.
   - An order that's due and shipped one day after the make-up period doesn't help.
   - 100 that are due on 2026-01-15 and shipped on 2025-12-31 fill 2025, and leave 2026 short.
   - With 80 shipped in 2025 and none in 2026, a notice for 2025 on 2027-06-01 takes all the 100 that
     2027 had bought, and a notice for 2027 then ends the right 100.00 short.

## 2027-01-07, a second review, of 32bd61a
**No bug was found.** The code is the same as in the review above, so this one looked elsewhere.

### What was tried
- 1,500 random pairs of rights. The report stayed the same when their lines were interleaved, fields
  reordered, later entries dropped, amounts split, or all dates moved by up to 76 years. Each of the
  1,229 rights that ended could be granted again on the day after its close, and not a day sooner.
- 1,410 journals with no reschedule and no withdrawn extension gave the same reports as the program
  did before the ticket (645687e).
- For each right that ended, each order, shipment, shortage, reschedule and concession was left out
  in turn, to see which had cost the right. Only deferrals, early shipments (limit 2), reschedules
  and withdrawals ever had.
- About 25 wrong or odd command lines, and 45 odd lines of JSON, such as a withdrawal with fields,
  escaped names, huge exponents, deep nesting and two entries on one line.
- Product lines in Korean, Thai, Japanese, Chinese, Vietnamese, Arabic and European scripts.
- From another project: copying a `Book` to look ahead, and trying to forge or edit one.
- Size: 10,000 rights over 10,000 dates took 1.8 s. One right with 182,500 shipments, 240 notices and
  240 waivers took 5 s and 230 MB.

### For the owner to decide
These also follow README.md or NOTES.md. They're numbered on from those above, and start from the
same right, with 80 shipped in 2025.

8. **Withdrawing a notice can void what's then bought within its extension.** A notice on 2026-01-10
   is extended on 01-15 to 2027-06-30, and withdrawn on 01-20. 120 are shipped on 2026-06-01, which
   covers both years, inside the time that we promised. After a fresh notice for 2025 on 2027-01-13,
   the right ends on 2027-06-30, 20.00 short, while 2026 shows a surplus of 20.00. Without the
   withdrawal it's kept. Should a fresh notice count all that was bought within the extension?
9. **An old shortfall can end the right of a distributor who is far ahead.** 500 are shipped on
   2026-01-05. After a notice for 2025 on 2027-01-01, the right ends on 01-31, 20.00 short, though 580
   were bought against targets of 300. If the notice is given a day earlier, it's kept. Should a
   notice have a time limit, or a later surplus cure an earlier shortfall?
10. **The order of two notices can decide a right.** 90 are shipped in 2026, and 130 on 2027-01-05,
    which is enough for all three years. A notice for 2025 on 2027-01-10 clears both shortfalls. But
    one for 2026 on that day takes all the 130, and after one for 2025 on 02-10 the right ends on
    03-12, 20.00 short. Should a notice be refused while an earlier period is short?
11. **A small return on the last day ends a right that was made up.** After a notice on 2026-01-10,
    the 20 are shipped on 01-12. On 02-09, 1.00 of 2025's goods comes back as unwanted, and the right
    ends that day, 1.00 short. A day later, the same return would need a new notice. Should a make-up
    period close as soon as it's made up?
12. **Goods that are ordered again count twice.** 20 are due on 2025-12-15 and reported short. The
    distributor orders them again under a new id, and they're shipped on 2026-03-01. They lower
    2025's target and also fill 2026's. The old order can't be closed, so it's listed as unfilled for
    good. This one costs the exporter. Should an entry be able to say that one order replaces another?

More spellings for case 6, where `may-appoint` says yes to the second while the first is held:
`hóa mỹ phẩm` and `hoá mỹ phẩm` (both are usual in Vietnamese), `防晒` and `防曬`, `Glow` and `Glow®`,
and `men's` and ``men`s``.
