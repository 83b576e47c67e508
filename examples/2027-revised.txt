# A later delivery for the timetable year 2027, with fewer trains.
period: 2026-12-13..2027-12-11

train Extra 28003:
  2027-07-03 2027-07-10

train IC 1521:
  2026-12-13..2027-12-11

train Extra 28001:
  2027-04-27 2027-06-12..2027-06-13
