4 sections under 2 outlooks, from 2027-01-10 00:00 to 2027-01-10 12:00

INSPECTION LIST
section    from              outlooks  melt mm  depth cm  starts
threshold  2027-01-10 00:00    0 of 2     none       3-7  water found
touchdown  2027-01-10 00:00    2 of 2     11.7      6-45  water found
apron      2027-01-10 00:00    0 of 2     none       150  probe at 0 C
rollout    2027-01-10 02:00    1 of 2      9.2      6-45  hidden

DRILL BEFORE EACH FLIGHT
Basler, 2027-01-10 00:30: 3 sections
  section    water mm  outlooks  wet cm  depth cm
  touchdown      68.8    2 of 2   10-31      6-45
  threshold       5.6    2 of 2     3-7       3-7
  apron         probe    0 of 2       -       150
C-17, 2027-01-10 09:30: 4 sections
  section    water mm  outlooks  wet cm  depth cm
  touchdown      78.7    2 of 2    6-45      6-45
  rollout         8.1    1 of 2    6-45      6-45
  apron         probe    0 of 2       -       150
  threshold      none    0 of 2       -       3-7

WHERE SNOW WOULD PREVENT MELT
section         needs mm  planned mm  melt mm  with plan
touchdown  no thin cover           0     11.7       11.7
rollout               40           0      9.2        9.2

SNOW-SPREADING: 0 of 0 free hours

Energy balances in every column, to 0.000 J/m2 (the tolerance is 0.012).
