# Reviews

## 2027-01-09, of 1220763

The code is the same as in the review below, whose bug is still open.

### Bug: melt under snow is also missed when the air never reaches 0 °C

This is probably the same fault as the thaw bug below. But that review and README.md's warning speak only of a thaw, so a crew would trust the report in this weather, and a fix should be tried on it.

**Input.** 150 mm of snow, and a week of sun with the air between -5 and -1 °C:

    python3 -c 'import json, math; c = [math.cos((h - 13) * math.pi / 12) for h in range(168)]
    print(json.dumps({
      "start": "2027-01-10 00:00", "spreading": {"layer_mm": 50, "max_cover_mm": 200},
      "shifts": [{"from": "2027-01-10 00:00", "to": "2027-01-10 08:00"}],
      "flights": [{"name": "C-17", "from": "2027-01-16 15:00", "to": "2027-01-16 16:00"}],
      "sections": [{"name": "A", "snow_mm": 150, "dust": 0.5,
        "probes": [{"depth_cm": 10, "temp_c": -5}]}],
      "outlooks": [{"name": "sunny", "sunlight_w_m2": [round(475 + 250 * x) for x in c],
        "air_c": [round(-3 + 2 * x, 1) for x in c], "wind_m_s": [3] * 168,
        "cloud": [0.8] * 168}]}))' | tmp/main

**The right answer.** A is listed from 15 January and named for the C-17, by SPEC.md and rule 2. The evidence is a separate model, and not field data. It has the program's constants and ice cells, with the snow in thin cells. The snow's meltwater either runs off or stays where it forms, and the ice melts both ways:

| Snow cells | Ice first melts in hour (runs off, stays) | Water in the ice at 16:00 on the flight's day |
|-|-|-|
| 10 mm | 133, 129 | 2.2 mm, 4.1 mm |
| 5 mm | 133, 128 | 2.5 mm, 4.6 mm |
| 1.25 mm | 132, 128 | 2.8 mm, 4.5 mm |

**What the program did.** It printed `No section melts in any outlook.` and `C-17, 2027-01-16 15:00: 0 sections`, and planned no work. Given ten days of the same weather, it lists A from hour 180, two days late. With `snow_mm` 0, it says that A needs 150 mm, and that its melt with the plan is `none`.

It happens in colder air too. With a calm, air from -8 to -4 °C, dust 0.75 and a probe of -12 °C, the program lists nothing, and both forms of the model have 6 to 8 mm of water on the last day. Of 3,000 random covered sections in air below 0 °C, about 1,400 melted in the model. With both forms agreeing, the program missed 23, mostly with little melt, and listed 77 at least 12 hours late. In the 69 whose ice melted before any snow did, it was never late.

### Small bug: two names that look alike are accepted

**Input.** Two sections named `"mid-1"` and `"mid\u20111"`, the second with the non-breaking hyphen that a word processor can put in. The same goes for the hyphen `\u2010`, and for `"A"` beside `"A\u2800"`, which ends in a blank.

**The right answer.** The survey is refused. NOTES.md says that two sections have one name if they'd look alike in the report, and excepts only capitals and letters from other alphabets.

**What the program did.** It accepted both, and the flight's list reads `mid-1, mid‑1`. With `max_cover_mm` 60 it planned 60 mm for each, so a section that was entered twice would get 120.

### What was tried
- **The ice's grid over several days.** 4,000 random five-day forecasts, half with pockets, were compared with 5 mm cells of ice, with a sheet for every hour. No section was missed, and seven were an hour late. A sheet never said `none` over more than 0.02 mm, or fell more than 2 mm short. Three rows' depths were 2 to 7 cm too narrow.
- **One change at a time**, on 6,000 random surveys. More sun, dust or warmth, another pocket or less snow never made `from` later. Entering a section's `needs mm` as its surveyed snow left at most 0.3 mm of melt.
- **The gaps in the plan that NOTES.md names**, on those and 15,000 more, of one section each. No plan raised the worst outlook's melt or brought `from` forward. I found none that gave up on a section because one layer alone didn't help.
- **Time.** Sixteen surveys with thaws, pockets or warm probes in every section, 1 mm layers, 50 outlooks or 90 days. The worst took 19 s and 113 MB.
- **Other machines.** Twelve random reports were the same on one core, and under valgrind, which has no AVX-512.
- **Odd input.** A byte-order mark, UTF-16, `-0.0`, NaN, nulls, deep nesting, the thinnest and the largest pockets, a folder, two files, closed input and output, and the program's own report. Each was handled or refused.

### For the owner to decide
1. **Bare ice under standing meltwater can be reported as sound.** Take 40 mm of snow, dust 0.5, a probe of -10 °C, and three days of 12 m/s and cloud 0.9. The air swings from -5 to +5 °C and the sun from 0 to 200 W/m², both peaking at 13:00. By the program's own equations, the last snow is gone at 17:00 on the third day, and 10 to 13 mm of its water lie on the ice until 21:00. The report says `No section melts in any outlook.`, and names nothing for a flight at 20:00. README.md names this gap. It goes further than the wet snow in item 3 below, since no snow is left. Should that count as a film?
2. **A pocket refreezes early unless there are probes beside it.** The ice next to a pocket takes its temperature from the probes alone, as the ticket asked, though it touches water. Take 40 mm of snow, dust 0.5, a pocket at 40-50 cm with `water` 0.5, and probes of -6 °C at 10 cm and -8 °C at 100. The week has 4 m/s and cloud 0.5, with air from -10 to -6 °C and sun from 100 to 500 W/m², peaking at 13:00. The sheets say `none` from hour 104. With probes of -0.01 °C added at 39 and 51 cm, they show water until hour 153. The section is listed either way. Should a pocket's edges count as probes at 0 °C?

## 2027-01-09, of e3e8d0c

### Bug: in a thaw, a snow-covered section melts and isn't listed

**Input.** One section with 100 mm of snow, under two days at +3 °C, and a flight near their end:

    python3 -c 'import json; print(json.dumps({
      "start": "2027-01-10 00:00", "spreading": {"layer_mm": 20, "max_cover_mm": 100},
      "shifts": [{"from": "2027-01-10 00:00", "to": "2027-01-10 08:00"}],
      "flights": [{"name": "C-17", "from": "2027-01-11 22:00", "to": "2027-01-11 23:00"}],
      "sections": [{"name": "A", "snow_mm": 100, "dust": 0.5,
        "probes": [{"depth_cm": 10, "temp_c": -8}]}],
      "outlooks": [{"name": "thaw", "sunlight_w_m2": [500] * 48, "air_c": [3] * 48,
        "wind_m_s": [5] * 48, "cloud": [0.8] * 48}]}))' | tmp/main

**The right answer.** A is on the inspection list, from early on 11 January, and is named for the C-17. SPEC.md and rule 2 say that any section that melts is listed, and the program's own constants say that this one does:

- The top of snow can't be above 0 °C. At 0 °C or below, it takes in at least 180 W/m² in this weather, or 31 MJ/m² in 48 hours. Melting all the snow takes 14 MJ/m², and ice at -8 °C draws at most 7.6 MJ/m² from a surface at 0 °C in that time. So the snow can't last, and over 9 MJ/m² is left for the ice.
- A separate model with the same constants and ice cells, but with the snow in thin cells whose water runs off, gives the table below. With one cell of snow it finds no melt, as the program does.

| Snow cells | Ice first melts in hour | Water in the ice at 48 hours |
|-|-|-|
| 100 mm | never | none |
| 10 mm | 33 | 31 mm |
| 5 mm | 29 | 41 mm |
| 2.5 mm | 26 | 46 mm |

**What the program did.** It printed `No section melts in any outlook.` and `C-17, 2027-01-11 22:00: 0 sections`, and planned no work. Given more days of the same weather, it lists A from hour 63, a day and a half late. README.md's "What can still be missed" has nothing like this.

The advice on snow is wrong in the same weather. With `snow_mm` 0, it says that A needs 100 mm, and that its melt with the plan is `none`. Milder weather shows the miss too. Take 80 mm of snow and 72 hours with 4 m/s and cloud 0.3, in which the air swings from -3 to +3 °C and the sun from 225 to 725 W/m², both peaking at 13:00. The program lists nothing, and with 5 mm cells the ice melts from hour 59. In the two trials at -6 °C, the program and the finer model agreed.

### What was tried
- 4,000 random surveys, with `--sheets`, were compared with a separate implementation of the same equations and of the README's rules. They had pockets on cells' edges, warm probes, starts at any minute, overlapping shifts, flights at both ends of the outlooks, every `--round`, and weather at the ends of its ranges. Every inspection row, sheet, snow table and count of free hours agreed, and no hour would have helped more elsewhere. This checks the code, and not the equations.
- About twenty snow-covered sections were compared with the finer model above.
- All the given cases, odd values of `--round`, the years 0 and 9999, repeated fields, a file that's cut short, doubled or not UTF-8, a full disk, and names with commas, quotes, control characters and other scripts. Each was handled or refused.
- 10,000 sections, 200 outlooks, a year of weather, and 300 flights with sheets. Each took under 5 s.

### For the owner to decide
Each of these is what README.md or NOTES.md allows. Unless it says otherwise, the survey has one bare section with dust 0.5 and a probe of -2 °C at 10 cm, and layers of 20 mm up to 100. It starts at 00:00, and its one outlook has a steady 600 W/m², -6 °C, 4 m/s and cloud 0.1.

1. **`--round` can throw away a whole day's work.** Take 24 hours, a shift from 06:00 to 18:00, and a ten-minute flight at 06:00 and every two hours after, up to 16:00. Without the option there are 6 free hours and 5 jobs. With `--round 30` or `60` it's `0 of 0 free hours`, though 07:00 to 08:00 and five more such hours are on marks and clear. Nothing says that hours were dropped. Should an hour move to the next safe mark, or should the report count those that it lost? This is the open question in NOTES.md.
2. **A buried pocket under a frozen surface can be labelled `top 3 cm`.** `starts` describes only the first hour of a forecast's first melt. Take a probe of -3 °C and 48 hours with cloud 0.5. The first 3 hours have +4 °C and 10 m/s, and the rest -10 °C and 5 m/s. The sun is 0 for 12 hours and then 650. The surface melts a little and refreezes, and on the second day the sheet shows 20.5 mm of water at 10-53 cm. The row says `top 3 cm`, and without the warm spell it says `hidden`. Melt that begins below and reaches the top cell within the same hour is `top 3 cm` too. The flights' lists and `depth cm` are right. Should any water under a frozen top make a row `hidden`?
3. **Melting snow gives no warning.** Take 100 mm of snow, a probe of -8 °C, and 12 hours of 500 W/m², +3 °C, 5 m/s and cloud 0.8. The report says `No section melts in any outlook.`, and lists nothing for a flight at 10:00, after ten hours of thaw. Should it mention wet snow?
4. **Work that's left half done can melt ice outside `depth cm`.** Over 12 hours with a shift from 00:00 to 03:00, there are three jobs and the depths are 6-45. With only the first job, as with a shift that ends at 01:00, they're 3-45. In 448 random sections, stopping a plan early never made the melt begin before its `from`.
5. **A month of work on many alike sections takes minutes and gigabytes.** 1,000 identical bare sections, with 12 outlooks, 30 days and shifts round the clock, took 153 s and 4 GB on four cores. With varied snow and dust they took 35 s and 97 MB. Thin layers cost memory too: 30 sections, 10 outlooks, 30 days of such shifts and 2 mm layers up to 200 took 25 s and 744 MB. The worst case in README.md is 32 s and 270 MB. Does the station's computer have that much room?

Two more gaps were tried, and look too small to hurt. Water that came and went between a sheet's readings was under 0.1 mm. Ice that refreezes and melts again within one hour may not count twice, which took at most 0.6 mm off `melt mm` in the random surveys with ordinary weather.
