#!/bin/sh
# Runs the command on far more than an exporter would enter: 201 rights, with 20 years of monthly
# targets each. Each of the four parts adds to one journal, and then checks the answers:
# 1. Purchases and notices, in 385,000 lines.
# 2. 145,000 concessions.
# 3. 48,000 more orders, with 96,000 reschedules.
# 4. A grant that comes after all of those.
set -e

# Adds to the journal by running some awk for each `right`, and each month `m` of the 240.
each_month() {
  awk '
    # Returns a day of the nth month from January 2000, in quotes.
    function date(n, day) {
      return sprintf("\"%d-%02d-%02d\"", 2000 + int(n / 12), n % 12 + 1, day)
    }
    function entry(on, type, fields) {
      if (fields != "") fields = "," fields
      printf "{\"date\":%s,\"right\":\"R%d\",\"type\":\"%s\"%s}\n", on, right, type, fields
    }
    function buy(on, id) {
      entry(on, "order", "\"id\":\"" id "\",\"due\":" on ",\"amount\":1000")
      entry(on, "shipment", "\"id\":\"" id "\",\"order\":\"" id "\",\"amount\":1000")
    }
    BEGIN { for (right = 0; right <= 200; right++) for (m = 0; m < 240; m++) {'"$1"'} }
  ' >> journal
}

# 1. Each target is missed, given notice of and made up. R0 has 200 orders a month.
each_month '
  orders = right == 0 ? 200 : 2
  if (m == 0) {
    territory = "\"country\":\"VN\",\"product_line\":\"L" right "\""
    entry(date(0, 1), "grant", "\"distributor\":\"D\"," territory ",\"make_up_days\":10")
  }
  entry(date(0, 1), "target", "\"through\":" date(m, 28) ",\"amount\":" orders * 1000)
  for (n = 1; n < orders; n++) buy(date(m, 20), m "-" n)
  entry(date(m + 1, 1), "notice", "\"period_through\":" date(m, 28))
  # The last shortfall of R0 is never made up.
  if (right > 0 || m < 239) buy(date(m + 1, 11), m "-0")
'

"$PROGRAM" report journal 2020-02-01 > out
[ "$(grep -c '^Exclusive\.$' out)" = 200 ]
[ "$(grep -c '^Not exclusive' out)" = 1 ]

"$PROGRAM" may-appoint journal 2020-02-01 VN L0 > out
grep -q 'closed on 2020-01-11, 1,000.00 short' out

# 2. Each notice is also extended and then withdrawn, and its shortfall deferred, or at last waived.
each_month '
  shortfall = "\"period_through\":" date(m, 28) ",\"amount\":1000"
  entry(date(m + 1, 2), "extension", "\"last_day\":" date(m + 1, 25))
  if (m < 239) entry(date(m + 1, 3), "deferral", shortfall ",\"to_through\":" date(m + 1, 28))
  else entry(date(m + 1, 3), "waiver", shortfall)
  entry(date(m + 1, 15), "withdrawal", "")
'

"$PROGRAM" report journal 2020-02-01 > out
[ "$(grep -c '^Exclusive\.$' out)" = 201 ]
[ "$(grep -c '^  [0-9-]*: ' out)" = $((201 * 240 * 3)) ]
[ "$(grep -c '^  2020-01-03: 1,000.00 waived for the period through 2019-12-28\.$' out)" = 201 ]

code=0
"$PROGRAM" may-appoint journal 2020-01-14 VN L0 > out || code=$?
[ "$code" = 1 ]
grep -q 'with 0.00 left to make up by 2020-01-25' out

# 3. Then 20 years of monthly orders are never shipped. Each is rescheduled in time, and again once
# it's overdue.
each_month '
  entry(date(240 + m, 16), "order", "\"id\":\"P" m "\",\"due\":" date(240 + m, 18) ",\"amount\":7")
  entry(date(240 + m, 17), "reschedule", "\"order\":\"P" m "\",\"due\":" date(240 + m, 20))
  entry(date(240 + m, 21), "reschedule", "\"order\":\"P" m "\",\"due\":\"9999-12-31\"")
'

"$PROGRAM" report journal 2040-01-01 > out
[ "$(grep -c '^  P[0-9]* *9999-12-31 (missed [0-9-]*-20) *0.00 *7.00 *0.00$' out)" = $((201 * 240)) ]
[ "$(grep -c '^  no target *open *0.00 *1,680.00 ' out)" = 201 ]

# 4. A grant that comes after all of those lines is named on the first day.
echo '{"date":"2040-01-02","right":"S","type":"grant","distributor":"Lotus","country":"TH","product_line":"L0","make_up_days":10}' >> journal
"$PROGRAM" may-appoint journal 2000-01-01 TH L0 > out
[ "$(tail -n 1 out)" = 'But this territory is granted to Lotus from 2040-01-02, under S.' ]
