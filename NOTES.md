# Notes

## Open questions about the spec
- **Does planned snow take a section off the inspection list?** We say no. The work may not get done, so a section is listed if it melts with the planned snow or without it.
- **Does a pocket that has refrozen still need drilling?** We say yes. Once a section has melted, it's listed for every later flight.
- **What does an hour of spreading do?** We take it that there's one spreader and that sections are of one size, so an hour lays one layer on one section. Shifts that overlap don't add hours.
- **What is "helps most"?** We take the most ice kept from melting, with every outlook weighted alike.
- **What is the energy tolerance?** We use 0.001 J/m² for each hour of the outlooks. Melting 1 mm of water takes 334,000.
- **Which optical and thermal constants?** The spec has none. Ours are typical of blue ice and packed snow, and haven't been fitted to any runway.

## Rules that must always hold
1. Every column's energy balances within the tolerance, including the heat used in melting.
2. Any section that melts in any outlook is on the inspection list, and is named for every flight that it could melt before or during.
3. Work comes in whole hours, each inside one shift, and the crew is never in two places at once.
4. Nobody is sent to work on the runway during a flight.
5. Every hour of work prevents some melt, and wouldn't prevent more on another section.
6. A section's forecast doesn't depend on which other sections are in the survey.
