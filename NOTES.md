# Notes

## Open questions about the spec
None.

## Rules that must always hold
1. Every column's energy balances to 0.001 J/m² for each hour of the outlooks, including the heat used in melting, and the heat that found water gives up in freezing.
2. Any section whose ice melts in any outlook, even just at its surface, is on the inspection list, and is named for every flight that it could melt before or during.
3. Work comes in whole hours, each inside one shift, and the crew is never in two places at once.
4. Nobody is sent to work on the runway during a flight.
5. Every hour of work prevents some melt, and wouldn't prevent more on another section. Films don't count here.
6. A section's forecast doesn't depend on which other sections are in the survey.
7. Work never takes a cover past `max_cover_mm`, counting the surveyed snow and every layer, even if some of it melts.
8. A row's depths include all of its forecast melt and each probe at 0 °C or above.
9. A section with a pocket is named for every flight, and its depths include the whole pocket.
10. Every column starts with just the water that was entered.
11. A drill sheet has exactly its flight's sections, and never shows less water than any forecast holds at one of that flight's readings.
12. With `--round`, every job begins on a mark: a time on the station's clock whose minutes are a multiple of N.
13. Every forecast with the plan is for the jobs at the times that are printed.
14. While snow is left, it never takes in less heat than the weather would give its top at 0 °C.
15. A section whose snow has all melted, and left water on the ice, is listed.
16. With `--round`, no other choice of safe hours on marks has more of them.

## Other rules
- Planned snow doesn't take a section off the inspection list, since the work may not get done.
- A pocket that has refrozen still needs drilling, so once a section has melted, it's listed for every later flight.
- Melting snow adds no millimetres of melt, and its water doesn't seep into the ice or drain away.
- A layer is in place as its first hour begins. So if it covers ice that was awash, that hour doesn't begin awash, unless the water melts the whole layer at once.
- There's one spreader and sections are of one size, so an hour lays one layer on one section. Shifts that overlap don't add hours.
- Snow helps most where it keeps the most ice from melting, with every outlook weighted alike. So a plan can add a little melt in one outlook to save more in others.
- The plan needn't be the best one. Rule 5 is enough, even where moving several hours at once would do better.
- The optical and thermal constants are typical of blue ice and packed snow, and aren't fitted to any runway.
- A flight that ends after the outlooks do, or by the time that they begin, is refused, since its list would look safe. The part of a shift that's outside them is ignored.
- A section that melts only after the last flight is still on the inspection list.
- Without `--round`, an hour of work may begin at any minute. With it or without, each free hour is taken as early as it can be.
- If `--round` is given twice, only the last value is read.
- A job's snow counts from the next whole hour of the outlooks after it's finished.
- Hours that would prevent no melt are left free. Of two sections that would gain alike, the one that already holds the hour keeps it, and otherwise the first in the survey gets it.
- Ice starts dry except in the pockets that were entered, even at a probe that reads 0 °C or above. A section with either is listed, but gets snow only if more melt is forecast.
- A pocket that only touches a cell's edge, as at 3 or 6.36 cm, doesn't reach into that cell.
- Snow on a pocket in the top cell starts dry, at 0 °C.
- Any growth of a pocket counts as forecast melt, even from the faint light that reaches a deep one. So does found water that refreezes and melts again.
- A sheet's water is read to a billionth of a millimetre before it's rounded up, so that 10 cm of water shows as 91.7 and not 91.8. Any water at all shows as at least 0.1.
- Temperatures run in a straight line between probes, and stay level above the first and below the last. No heat crosses the bottom of a column.
- Spread snow is as dusty as its section, and as warm as the air, up to 0 °C.
- Ice that refreezes and melts again counts twice. Melt is rounded up to 0.1 mm in the report.
- The air is taken to be saturated, which cools the ice least.
- In a flight's list, a name that has a comma or a double quote is put in double quotes, and its own are doubled.
- A survey is refused if it has an unknown field, a number out of range, two sections or outlooks with one name, two probes at one depth in a section, or hourly lists of different lengths.
- When two sections are refused for having one name, the message gives the first as it was entered.
