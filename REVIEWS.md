# Reviews

## 2027-01-09, of e3e8d0c

### Bug: in a thaw, a snow-covered section melts and isn't listed

**Input.** One section with 100 mm of snow, under two days at +3 °C, and a flight near their end:

    python3 -c 'import json; print(json.dumps({
      "start": "2027-01-10 00:00", "spreading": {"layer_mm": 20, "max_cover_mm": 100},
      "shifts": [{"from": "2027-01-10 00:00", "to": "2027-01-10 08:00"}],
      "flights": [{"name": "C-17", "from": "2027-01-11 22:00", "to": "2027-01-11 23:00"}],
      "sections": [{"name": "A", "snow_mm": 100, "dust": 0.5,
        "probes": [{"depth_cm": 10, "temp_c": -8}]}],
      "outlooks": [{"name": "thaw", "sunlight_w_m2": [500] * 48, "air_c": [3] * 48,
        "wind_m_s": [5] * 48, "cloud": [0.8] * 48}]}))' | tmp/main

**The right answer.** A is on the inspection list, from early on 11 January, and is named for the C-17. SPEC.md and rule 2 say that any section that melts is listed, and the program's own constants say that this one does:

- The top of snow can't be above 0 °C. At 0 °C or below, it takes in at least 180 W/m² in this weather, or 31 MJ/m² in 48 hours. Melting all the snow takes 14 MJ/m², and ice at -8 °C draws at most 7.6 MJ/m² from a surface at 0 °C in that time. So the snow can't last, and over 9 MJ/m² is left for the ice.
- A separate model with the same constants and ice cells, but with the snow in thin cells whose water runs off, gives the table below. With one cell of snow it finds no melt, as the program does.

| Snow cells | Ice first melts in hour | Water in the ice at 48 hours |
|-|-|-|
| 100 mm | never | none |
| 10 mm | 33 | 31 mm |
| 5 mm | 29 | 41 mm |
| 2.5 mm | 26 | 46 mm |

**What the program did.** It printed `No section melts in any outlook.` and `C-17, 2027-01-11 22:00: 0 sections`, and planned no work. Given more days of the same weather, it lists A from hour 63, a day and a half late. README.md's "What can still be missed" has nothing like this.

The advice on snow is wrong in the same weather. With `snow_mm` 0, it says that A needs 100 mm, and that its melt with the plan is `none`. Milder weather shows the miss too. Take 80 mm of snow and 72 hours with 4 m/s and cloud 0.3, in which the air swings from -3 to +3 °C and the sun from 225 to 725 W/m², both peaking at 13:00. The program lists nothing, and with 5 mm cells the ice melts from hour 59. In the two trials at -6 °C, the program and the finer model agreed.

### What was tried
- 4,000 random surveys, with `--sheets`, were compared with a separate implementation of the same equations and of the README's rules. They had pockets on cells' edges, warm probes, starts at any minute, overlapping shifts, flights at both ends of the outlooks, every `--round`, and weather at the ends of its ranges. Every inspection row, sheet, snow table and count of free hours agreed, and no hour would have helped more elsewhere. This checks the code, and not the equations.
- About twenty snow-covered sections were compared with the finer model above.
- All the given cases, odd values of `--round`, the years 0 and 9999, repeated fields, a file that's cut short, doubled or not UTF-8, a full disk, and names with commas, quotes, control characters and other scripts. Each was handled or refused.
- 10,000 sections, 200 outlooks, a year of weather, and 300 flights with sheets. Each took under 5 s.

### For the owner to decide
Each of these is what README.md or NOTES.md allows. Unless it says otherwise, the survey has one bare section with dust 0.5 and a probe of -2 °C at 10 cm, and layers of 20 mm up to 100. It starts at 00:00, and its one outlook has a steady 600 W/m², -6 °C, 4 m/s and cloud 0.1.

1. **`--round` can throw away a whole day's work.** Take 24 hours, a shift from 06:00 to 18:00, and a ten-minute flight at 06:00 and every two hours after, up to 16:00. Without the option there are 6 free hours and 5 jobs. With `--round 30` or `60` it's `0 of 0 free hours`, though 07:00 to 08:00 and five more such hours are on marks and clear. Nothing says that hours were dropped. Should an hour move to the next safe mark, or should the report count those that it lost? This is the open question in NOTES.md.
2. **A buried pocket under a frozen surface can be labelled `top 3 cm`.** `starts` describes only the first hour of a forecast's first melt. Take a probe of -3 °C and 48 hours with cloud 0.5. The first 3 hours have +4 °C and 10 m/s, and the rest -10 °C and 5 m/s. The sun is 0 for 12 hours and then 650. The surface melts a little and refreezes, and on the second day the sheet shows 20.5 mm of water at 10-53 cm. The row says `top 3 cm`, and without the warm spell it says `hidden`. Melt that begins below and reaches the top cell within the same hour is `top 3 cm` too. The flights' lists and `depth cm` are right. Should any water under a frozen top make a row `hidden`?
3. **Melting snow gives no warning.** Take 100 mm of snow, a probe of -8 °C, and 12 hours of 500 W/m², +3 °C, 5 m/s and cloud 0.8. The report says `No section melts in any outlook.`, and lists nothing for a flight at 10:00, after ten hours of thaw. Should it mention wet snow?
4. **Work that's left half done can melt ice outside `depth cm`.** Over 12 hours with a shift from 00:00 to 03:00, there are three jobs and the depths are 6-45. With only the first job, as with a shift that ends at 01:00, they're 3-45. In 448 random sections, stopping a plan early never made the melt begin before its `from`.
5. **A month of work on many alike sections takes minutes and gigabytes.** 1,000 identical bare sections, with 12 outlooks, 30 days and shifts round the clock, took 153 s and 4 GB on four cores. With varied snow and dust they took 35 s and 97 MB. Thin layers cost memory too: 30 sections, 10 outlooks, 30 days of such shifts and 2 mm layers up to 200 took 25 s and 744 MB. The worst case in README.md is 32 s and 270 MB. Does the station's computer have that much room?

Two more gaps were tried, and look too small to hurt. Water that came and went between a sheet's readings was under 0.1 mm. Ice that refreezes and melts again within one hour may not count twice, which took at most 0.6 mm off `melt mm` in the random surveys with ordinary weather.
