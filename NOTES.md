# Notes

## Rules that must always hold
1. Every column's energy balances to 0.001 J/m² for each hour of the outlooks, including the heat used in melting, and the heat that found water gives up in freezing.
2. Every column starts with just the water that was entered.
3. While snow is left, it never takes in less heat than the weather would give its top at 0 °C.
4. A section's forecast doesn't depend on which other sections are in the survey.
5. A section is on the inspection list if its ice melts in any outlook, even just at its surface, if its snow all melts and leaves water on the ice, or if it has a pocket. It's named for every flight that it could melt before or during, and one with a pocket for every flight.
6. A row's depths include all of its forecast melt, the whole of each pocket, and each probe at 0 °C or above.
7. A drill sheet has exactly its flight's sections, and never shows less water than any forecast holds at one of that flight's readings.
8. Work comes in whole hours, each inside one shift and never during a flight, and the crew is never in two places at once.
9. With `--round N`, every job begins on a mark, which is a time on the station's clock whose minutes are a multiple of N. No other choice of safe hours on marks has more of them.
10. Work never takes a cover past `max_cover_mm`, counting the surveyed snow and every layer, even if some of it melts.
11. Every hour of work prevents some melt, and wouldn't prevent more on another section. Films don't count here.
12. Every forecast with the plan is for the jobs at the times that are printed.

## Other rules

### The survey
- A survey is refused if it has an unknown field, a number out of range, two outlooks with one name, or two probes at one depth in a section.
- When two sections are refused for having one name, the message gives the first as it was entered.
- A flight that ends just as the outlooks begin is refused, and one that ends just as they do is accepted.
- If `--round` is given twice, only the last value is read.

### The forecast
- The optical and thermal constants are typical of blue ice and packed snow, and aren't fitted to any runway.
- Temperatures run in a straight line between probes, and stay level above the first and below the last. No heat crosses the bottom of a column.
- The air is taken to be saturated, which cools the ice least.
- A pocket that only touches a cell's edge, as at 3 or 6.36 cm, doesn't reach into that cell.
- Snow on a pocket in the top cell starts dry, at 0 °C.
- Spread snow is as dusty as its section, and as warm as the air, up to 0 °C.
- A layer is in place as its first hour begins. So if it covers ice that was awash, that hour doesn't begin awash, unless the water melts the whole layer at once.
- Any growth of a pocket counts as forecast melt, even from the faint light that reaches a deep one. So does found water that refreezes and melts again.

### The plan
- There's one spreader, and sections are of one size, so an hour's work is the same on each.
- Snow helps most where it keeps the most ice from melting, with every outlook weighted alike. So a plan can add a little melt in one outlook to save more in others.
- Of two sections that would gain alike from an hour, the one that already holds it keeps it, and otherwise the first in the survey gets it.

### The report
- Melt is rounded up to 0.1 mm.
- A sheet's water is read to a billionth of a millimetre before it's rounded up, so that 10 cm of water shows as 91.7 and not 91.8. Any water at all shows as at least 0.1.
- In a flight's list, a name that has a comma or a double quote is put in double quotes, and its own are doubled.
