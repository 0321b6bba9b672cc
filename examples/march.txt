CLOSURES
Line and jobs  Team     From              To                Charged
Coast                   2027-03-06 23:00  2027-03-07 03:00      240
  B1           Bridges  2027-03-06 23:00  2027-03-07 03:00      160
  S1           Signals  2027-03-06 23:00  2027-03-07 01:00       80
Moor                    2027-03-07 03:00  2027-03-07 04:30       90
  S2           Signals  2027-03-07 03:00  2027-03-07 04:30       90

REFUSED
T1 (Track): 180 minutes on Coast by 2027-03-10 00:00
  Its best time would be from 2027-03-06 23:00 to 2027-03-07 02:00, but:
  - B1 (inspection) is incompatible, and has Viaduct from 2027-03-06 23:00 to 2027-03-07 03:00
T2 (Track): 150 minutes on Moor by 2027-03-12 00:00
  Its best time would be from 2027-03-06 23:00 to 2027-03-07 01:30, but:
  - Coast can't be closed with Moor, and B1 closes it from 2027-03-06 23:00 to 2027-03-07 03:00
T3 (Track): 300 minutes on Coast by 2027-03-31 00:00
  Its best time would be from 2027-03-13 23:00 to 2027-03-14 04:00, but:
  - it needed 300 minutes of the 2027 allowance, which had 240 left
B2 (Bridges): 420 minutes on Moor by 2027-04-30 00:00
  The longest window between the job's dates is 360 minutes.

CHARGES
Team     Minutes
Bridges      160
Signals      170

ALLOWANCES
Line   Year  Closed  Allowed
Coast  2027     240      480
Moor   2027      90      600
