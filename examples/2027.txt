# Some made-up trains in the timetable year 2027.
period: 2026-12-13..2027-12-11

holidays school holidays:
  2026-12-19..2027-01-03 2027-02-20..2027-02-28 2027-04-24..2027-05-02 2027-07-17..2027-08-29
  2027-10-16..2027-10-24

train IC 1521:
  2026-12-13..2027-12-11

train IC 1523:
  2026-12-14..2026-12-18 2026-12-21..2026-12-24 2026-12-28..2026-12-31 2027-01-04..2027-01-08
  2027-01-11..2027-01-15 2027-01-18..2027-01-22 2027-01-25..2027-01-29 2027-02-01..2027-02-05
  2027-02-08..2027-02-12 2027-02-15..2027-02-19 2027-02-22..2027-02-26 2027-03-01..2027-03-05
  2027-03-08..2027-03-12 2027-03-15..2027-03-19 2027-03-22..2027-03-26 2027-03-30..2027-04-02
  2027-04-05..2027-04-09 2027-04-12..2027-04-16 2027-04-19..2027-04-23 2027-04-26
  2027-04-28..2027-04-30 2027-05-03..2027-05-05 2027-05-07 2027-05-10..2027-05-14
  2027-05-18..2027-05-21 2027-05-24..2027-05-28 2027-05-31..2027-06-04 2027-06-07..2027-06-11
  2027-06-14..2027-06-18 2027-06-21..2027-06-25 2027-06-28..2027-07-02 2027-07-05..2027-07-09
  2027-07-12..2027-07-16 2027-07-19..2027-07-23 2027-07-26..2027-07-30 2027-08-02..2027-08-06
  2027-08-09..2027-08-13 2027-08-16..2027-08-20 2027-08-23..2027-08-27 2027-08-30..2027-09-03
  2027-09-06..2027-09-10 2027-09-13..2027-09-17 2027-09-20..2027-09-24 2027-09-27..2027-10-01
  2027-10-04..2027-10-08 2027-10-11..2027-10-15 2027-10-18..2027-10-22 2027-10-25..2027-10-29
  2027-11-01..2027-11-05 2027-11-08..2027-11-12 2027-11-15..2027-11-19 2027-11-22..2027-11-26
  2027-11-29..2027-12-03 2027-12-06..2027-12-10

train SPR 5412:
  2027-04-03..2027-04-04 2027-04-10..2027-04-11 2027-04-17..2027-04-18 2027-04-24..2027-04-25
  2027-05-01..2027-05-02 2027-05-08..2027-05-09 2027-05-15..2027-05-16 2027-05-22..2027-05-23
  2027-05-29..2027-05-30 2027-06-05..2027-06-06 2027-06-13 2027-06-19..2027-06-20
  2027-06-26..2027-06-27 2027-07-03..2027-07-04 2027-07-10..2027-07-11 2027-07-17..2027-07-18
  2027-07-24..2027-07-25 2027-07-31..2027-08-01 2027-08-07..2027-08-08 2027-08-14..2027-08-15
  2027-08-21..2027-08-22 2027-08-28..2027-08-29 2027-09-04..2027-09-05 2027-09-11..2027-09-12
  2027-09-18..2027-09-19 2027-09-25..2027-09-26

train SPR 7630:
  2026-12-14..2026-12-18 2027-01-04..2027-01-08 2027-01-11..2027-01-15 2027-01-18..2027-01-22
  2027-01-25..2027-01-29 2027-02-01..2027-02-05 2027-02-08..2027-02-12 2027-02-15..2027-02-19
  2027-03-01..2027-03-05 2027-03-08..2027-03-12 2027-03-15..2027-03-19 2027-03-22..2027-03-26
  2027-03-30..2027-04-02 2027-04-05..2027-04-09 2027-04-12..2027-04-16 2027-04-19..2027-04-23
  2027-05-03..2027-05-05 2027-05-07 2027-05-10..2027-05-14 2027-05-18..2027-05-21
  2027-05-24..2027-05-28 2027-05-31..2027-06-04 2027-06-07..2027-06-11 2027-06-14..2027-06-18
  2027-06-21..2027-06-25 2027-06-28..2027-07-02 2027-07-05..2027-07-09 2027-07-12..2027-07-16
  2027-08-30..2027-09-03 2027-09-06..2027-09-10 2027-09-13..2027-09-17 2027-09-20..2027-09-24
  2027-09-27..2027-10-01 2027-10-04..2027-10-08 2027-10-11..2027-10-15 2027-10-25..2027-10-29
  2027-11-01..2027-11-05 2027-11-08..2027-11-12 2027-11-15..2027-11-19 2027-11-22..2027-11-26
  2027-11-29..2027-12-03 2027-12-06..2027-12-10

train IC 1525:
  2026-12-14..2026-12-18 2026-12-21..2026-12-24 2026-12-28..2026-12-31 2027-01-04..2027-01-08
  2027-01-11..2027-01-15 2027-01-18..2027-01-22 2027-01-25..2027-01-29 2027-02-01..2027-02-05
  2027-02-08..2027-02-12 2027-02-15..2027-02-19 2027-02-22..2027-02-26 2027-03-01..2027-03-05
  2027-03-08..2027-03-12 2027-03-15..2027-03-19 2027-03-22..2027-03-26 2027-03-30..2027-04-02
  2027-04-05..2027-04-09 2027-04-12..2027-04-16 2027-04-19..2027-04-23 2027-04-26
  2027-04-28..2027-04-30 2027-05-03..2027-05-05 2027-05-07 2027-05-10..2027-05-14
  2027-05-18..2027-05-21 2027-05-24..2027-05-28 2027-05-31..2027-06-04 2027-06-07..2027-06-11
  2027-06-14..2027-06-18 2027-06-21..2027-06-25 2027-06-28..2027-07-02 2027-07-05..2027-07-09
  2027-07-12..2027-07-16 2027-07-19..2027-07-23 2027-07-26..2027-07-30 2027-08-02..2027-08-06
  2027-08-09..2027-08-13 2027-08-16..2027-08-20 2027-08-23..2027-08-27 2027-08-30..2027-09-03
  2027-09-06..2027-09-10 2027-09-13..2027-09-17 2027-09-20..2027-09-24 2027-09-27..2027-10-01
  2027-10-04..2027-10-08 2027-10-11..2027-10-15 2027-10-18..2027-10-22 2027-10-25..2027-10-29
  2027-11-01..2027-11-05 2027-11-08..2027-11-12 2027-11-15..2027-11-19 2027-11-22..2027-11-26
  2027-11-29..2027-12-03 2027-12-06..2027-12-10

train Extra 28001:
  2027-04-27 2027-05-05
