#!/bin/sh
# Runs both commands on far more than an exporter would enter: 20 years of monthly targets for 201
# rights, each missed, given notice of and made up. One right has 200 orders a month.
set -e

awk 'function entry(day, rest) {
  printf "{\"date\":\"%s\",\"right\":\"R%d\",\"type\":%s}\n", day, right, rest
}
function buy(day, id) {
  entry(day, "\"order\",\"id\":\"" id "\",\"due\":\"" day "\",\"amount\":1000")
  entry(day, "\"shipment\",\"id\":\"" id "\",\"order\":\"" id "\",\"amount\":1000")
}
function month(m) { return sprintf("%d-%02d", 2000 + int(m / 12), m % 12 + 1) }
BEGIN {
  for (right = 0; right <= 200; right++) {
    orders = right == 0 ? 200 : 2
    entry("2000-01-01", "\"grant\",\"distributor\":\"D\",\"country\":\"VN\",\"product_line\":\"L" right "\",\"make_up_days\":10")
    for (m = 0; m < 240; m++) {
      through = "\"" month(m) "-28\""
      entry("2000-01-01", "\"target\",\"through\":" through ",\"amount\":" orders * 1000)
      for (n = 1; n < orders; n++) buy(month(m) "-20", m "-" n)
      entry(month(m + 1) "-01", "\"notice\",\"period_through\":" through)
      # The last shortfall of R0 is never made up.
      if (right > 0 || m < 239) buy(month(m + 1) "-11", m "-0")
    }
  }
}' > journal

"$PROGRAM" report journal 2020-02-01 > out
[ "$(grep -c '^Exclusive\.$' out)" = 200 ]
[ "$(grep -c '^Not exclusive' out)" = 1 ]

"$PROGRAM" may-appoint journal 2020-02-01 VN L0 > out
grep -q 'closed on 2020-01-11, 1,000.00 short' out

# Each notice is also extended and then withdrawn, and its shortfall deferred, or at last waived.
awk 'function entry(day, rest) {
  printf "{\"date\":\"%s-%s\",\"right\":\"R%d\",\"type\":%s}\n", month(m + 1), day, right, rest
}
function month(n) { return sprintf("%d-%02d", 2000 + int(n / 12), n % 12 + 1) }
BEGIN {
  for (right = 0; right <= 200; right++) {
    for (m = 0; m < 240; m++) {
      owed = "\"period_through\":\"" month(m) "-28\",\"amount\":1000"
      entry("02", "\"extension\",\"last_day\":\"" month(m + 1) "-25\"")
      if (m < 239) entry("03", "\"deferral\"," owed ",\"to_through\":\"" month(m + 1) "-28\"")
      else entry("03", "\"waiver\"," owed)
      entry("15", "\"withdrawal\"")
    }
  }
}' >> journal

"$PROGRAM" report journal 2020-02-01 > out
[ "$(grep -c '^Exclusive\.$' out)" = 201 ]
[ "$(grep -c '^  [0-9-]*: ' out)" = $((201 * 240 * 3)) ]
[ "$(grep -c '^  2020-01-03: 1,000.00 waived for the period through 2019-12-28\.$' out)" = 201 ]

code=0
"$PROGRAM" may-appoint journal 2020-01-14 VN L0 > out || code=$?
[ "$code" = 1 ]
grep -q 'with 0.00 left to make up by 2020-01-25' out

# Then 20 years of monthly orders are never shipped. Each is rescheduled in time, and again once overdue.
awk 'function entry(day, rest) {
  printf "{\"date\":\"%s-%s\",\"right\":\"R%d\",\"type\":%s}\n", month, day, right, rest
}
BEGIN {
  for (right = 0; right <= 200; right++) {
    for (m = 0; m < 240; m++) {
      month = sprintf("%d-%02d", 2020 + int(m / 12), m % 12 + 1)
      entry("16", "\"order\",\"id\":\"P" m "\",\"due\":\"" month "-18\",\"amount\":7")
      entry("17", "\"reschedule\",\"order\":\"P" m "\",\"due\":\"" month "-20\"")
      entry("21", "\"reschedule\",\"order\":\"P" m "\",\"due\":\"9999-12-31\"")
    }
  }
}' >> journal

"$PROGRAM" report journal 2040-01-01 > out
[ "$(grep -c '^  P[0-9]* *9999-12-31 (missed [0-9-]*-20) *0.00 *7.00 *0.00$' out)" = $((201 * 240)) ]
[ "$(grep -c '^  no target *open *0.00 *1,680.00 ' out)" = 201 ]

# A grant that comes after all of those lines is named on the first day.
echo '{"date":"2040-01-02","right":"S","type":"grant","distributor":"Lotus","country":"TH","product_line":"L0","make_up_days":10}' >> journal
"$PROGRAM" may-appoint journal 2000-01-01 TH L0 > out
[ "$(tail -n 1 out)" = 'But this territory is granted to Lotus from 2040-01-02, under S.' ]
