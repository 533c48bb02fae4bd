# Copy this to family.txt, and let each household correct its own part.
#
#   clock OFFSET              the household's offset before its first change
#   change DATE TIME OFFSET   when its clocks reach this time, they move to this offset
#   through DATE              the changes are all listed up to this day, so don't plan past it
#   hours DAYS FROM-TO POINTS what a call costs it then, or `impossible`
#   on DATES FROM-TO POINTS   the same, for a date or a range such as 2027-07-01..2027-08-31
#   away DATES                it can't come on those dates, and a plan may go ahead without it
#
# Here 0 is easy, 1 is a nuisance, 2 is awkward and 3 hurts. An hour that isn't rated is impossible.

household Beirut
clock UTC+02:00
change 2027-03-28 00:00 UTC+03:00
change 2027-10-31 00:00 UTC+02:00
through 2028-03-25
hours daily   23-07 impossible
hours daily   07-09 1
hours daily   09-21 0
hours daily   21-22 1
hours daily   22-23 2

household Montreal
clock UTC-05:00
change 2027-03-14 02:00 UTC-04:00
change 2027-11-07 02:00 UTC-05:00
through 2028-03-11
hours daily   23-06 impossible
hours mon-fri 06-17 impossible  # school and work
hours sat-sun 06-07 3
hours sat-sun 07-08 2
hours sat-sun 08-17 0
hours daily   17-22 0
hours daily   22-23 1

household São Paulo
clock UTC-03:00
hours daily   00-07 impossible
hours daily   07-09 1
hours mon-fri 09-18 1
hours sat-sun 09-18 0
hours daily   18-23 0
hours daily   23-24 2

household Sydney
clock UTC+11:00
change 2027-04-04 03:00 UTC+10:00
change 2027-10-03 02:00 UTC+11:00
through 2028-04-01
hours daily   00-06 impossible
hours daily   06-07 3
hours daily   07-08 2
hours daily   08-22 0
hours daily   22-23 1
hours daily   23-24 2
