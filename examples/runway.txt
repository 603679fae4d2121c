8 sections under 3 outlooks, from 2027-01-10 00:00 to 2027-01-13 00:00

INSPECTION LIST
section     from              outlooks  melt mm  depth cm  starts
turnaround  2027-01-10 00:00    0 of 3     none        40  probe at 0 C
apron       2027-01-10 10:00    3 of 3     78.5      0-37  hidden
touchdown   2027-01-10 12:00    3 of 3     54.1      0-45  hidden
rollout     2027-01-10 15:00    2 of 3     19.9      0-37  hidden
threshold   2027-01-11 14:00    1 of 3     12.6      0-45  top 3 cm
mid-1       2027-01-12 15:00    1 of 3      0.4      0-15  top 3 cm
mid-2       2027-01-12 16:00    1 of 3      0.1       0-7  top 3 cm

DRILL BEFORE EACH FLIGHT
Basler, 2027-01-10 08:30: 1 section
  turnaround
C-17, 2027-01-11 13:00: 5 sections
  threshold, touchdown, rollout, turnaround, apron

WHERE SNOW WOULD PREVENT MELT
section    needs mm  planned mm  melt mm  with plan
threshold        20          20     12.6       none
touchdown        60          60     54.1        0.4
mid-1            20           0      0.4        0.4
mid-2            20           0      0.1        0.1
rollout          40          20     19.9        1.0
apron            80          80     78.5        1.0

SNOW-SPREADING: 9 of 9 free hours
from              to     section    add mm
2027-01-10 06:00  07:00  apron          20
2027-01-10 07:00  08:00  touchdown      20
2027-01-10 09:15  10:15  apron          20
2027-01-10 10:15  11:15  rollout        20
2027-01-10 11:15  12:15  threshold      20
2027-01-11 06:00  07:00  touchdown      20
2027-01-11 07:00  08:00  apron          20
2027-01-11 08:00  09:00  apron          20
2027-01-11 09:00  10:00  touchdown      20

Energy balances in every column, to 0.000 J/m2 (the tolerance is 0.072).
