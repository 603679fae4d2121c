# Hidden Melt Under the Runway

Sunlight can melt pockets inside an ice runway while its surface still looks sound. This command tells the crew which sections to drill before each flight, and where to spend their hours of spreading snow. It works from a survey of the runway and a few weather outlooks.

**The model hasn't been checked against a real runway.** Use it to choose where to drill, and not as a reason to skip drilling.

## Getting a report

From the project's folder, build the program and give it a survey:

    stet build
    tmp/main examples/runway.json

It prints this report:

    8 sections under 3 outlooks, from 2027-01-10 00:00 to 2027-01-13 00:00

    INSPECTION LIST
    section     from              outlooks  melt mm  depth cm  starts
    turnaround  2027-01-10 00:00    0 of 3     none        40  probe at 0 C
    apron       2027-01-10 10:00    3 of 3     78.5      0-37  hidden
    touchdown   2027-01-10 12:00    3 of 3     54.1      0-45  hidden
    rollout     2027-01-10 15:00    2 of 3     19.9      0-37  hidden
    threshold   2027-01-11 14:00    1 of 3     12.6      0-45  top 3 cm
    mid-1       2027-01-12 15:00    1 of 3      0.4      0-15  top 3 cm
    mid-2       2027-01-12 16:00    1 of 3      0.1       0-7  top 3 cm

    DRILL BEFORE EACH FLIGHT
    Basler, 2027-01-10 08:30: 1 section
      turnaround
    C-17, 2027-01-11 13:00: 5 sections
      threshold, touchdown, rollout, turnaround, apron

    WHERE SNOW WOULD PREVENT MELT
    section    needs mm  planned mm  melt mm  with plan
    threshold        20          20     12.6       none
    touchdown        60          60     54.1        0.4
    mid-1            20           0      0.4        0.4
    mid-2            20           0      0.1        0.1
    rollout          40          20     19.9        1.0
    apron            80          80     78.5        1.0

    SNOW-SPREADING: 9 of 9 free hours
    from              to     section    add mm
    2027-01-10 06:00  07:00  apron          20
    2027-01-10 07:00  08:00  touchdown      20
    2027-01-10 09:15  10:15  apron          20
    2027-01-10 10:15  11:15  rollout        20
    2027-01-10 11:15  12:15  threshold      20
    2027-01-11 06:00  07:00  touchdown      20
    2027-01-11 07:00  08:00  apron          20
    2027-01-11 08:00  09:00  apron          20
    2027-01-11 09:00  10:00  touchdown      20

    Energy balances in every column, to 0.000 J/m2 (the tolerance is 0.072).

So before the Basler lands, the crew drills the turnaround at 40 cm, and before the C-17 they drill five sections. Their first job is to spread 20 mm of snow on the apron at 06:00.

The program reads standard input if no file is named. It exits with 1 for a mistake in the survey, with 2 for a wrong option or a file that can't be read, and with 3 if the output was lost.

## Writing the survey

A survey is one JSON file, and the easiest start is a copy of [examples/runway.json](examples/runway.json). Every field but `pockets` is required. Times are on the station's clock, as in `"2027-01-10 06:30"`.

| Field | What it holds |
|-|-|
| `start` | This is when the probes were read and the outlooks begin. |
| `spreading` | `layer_mm` is the snow that an hour's work lays on one section, and `max_cover_mm` is the deepest cover that the work may leave. |
| `shifts` | Each has a `from` and a `to`. |
| `flights` | Each has a `name`, and the `from` and `to` of the time for which the runway must be clear. It has to end within the outlooks, or its list would look safe. |
| `sections` | Each has a `name`, its `snow_mm`, its `dust` from 0 (clean) to 1 (filthy), its `probes`, and any [`pockets`](#entering-the-pockets-that-drilling-finds). A probe has a `depth_cm` below the top of the ice and a `temp_c`. |
| `outlooks` | Each has a `name`, and a value for every hour in `sunlight_w_m2` (on level ground), `air_c`, `wind_m_s` and `cloud` (0 to 1). All of those lists have to be the same length. |

No two sections may have one name. Names are compared without stray spaces or invisible characters, and however their accents are typed. The dashes U+2010 to U+2015 and the minus sign U+2212 count as the ordinary hyphen, and the Braille blank U+2800 as a space. Names print as they were entered.

**Other look-alikes are accepted as different sections,** such as a Cyrillic `А` for a Latin `A`, `O` for `0`, or the full-width hyphen U+FF0D. So is a name with other capitals. A section that's entered twice in one of those ways could get twice the snow.

## Reading the report

The program makes two forecasts of each section in each outlook, one with no new snow and one with the planned snow. It follows the ice in slices called *cells*, which are 3 cm thick at the top and 41 cm at the bottom, 3.5 m down.

A section is listed if it melts in any of those forecasts, if it has a pocket, or if a probe reads 0 °C or above. Planned snow never takes it off the list, since the work may not get done. It's named for every flight that ends after its `from`, even if the water will have refrozen by then.

A section melts when some of its ice holds water, or when it has a *film*. It has a film if the very top of the ice, beneath any snow, is above 0 °C, however cold the top 3 cm are on average. It also has one in any hour that begins or ends with the ice *awash*, which means that all of its snow has melted and some of that water is unfrozen. Wet snow that's still there doesn't count. A film lists a section as other melt does, but adds no millimetres.

**The plan and the table WHERE SNOW WOULD PREVENT MELT leave films out.** So a section with only a film gets no snow and isn't in that table, and one that has its `needs mm`, or says `none` with the plan, can still get wet.

| Column | Meaning |
|-|-|
| from | This is the first hour in which any outlook melts the section, with the planned snow or without it. It's the survey's `start` if the section has a pocket, or a probe at 0 °C or above. |
| outlooks | This many of the outlooks melt it, with no new snow. |
| melt mm | This much ice melts in the worst outlook with no new snow, as a depth of water. It's `trace` if the only melt with no new snow is a film. |
| depth cm | Drill to these depths, below the top of the ice. They span the melt in every outlook, with the planned snow or without it, every cell that a pocket reaches into, and every probe at 0 °C or above, even one below the last cell. A film counts as 0 to 3 cm. The top is rounded down and the bottom up, and it's one number if they're the same. |
| starts | It's `water found` if the section has a pocket, or else `probe at 0 C` if a probe reads that or more. Otherwise it's `hidden` if, in any of the forecasts, ice melts in an hour that starts with no water in the ice, while the top 3 cm stay frozen throughout that hour. If not, it's `top 3 cm`. Films play no part. |
| needs mm | This is the least new snow, in whole layers, that would keep its ice from melting in every outlook if it were there from the start. It's `no thin cover` if that would pass `max_cover_mm`. |
| planned mm | The plan's jobs lay this much snow on it. |
| with plan | This much ice melts in the worst outlook if the planned work is done. |

A *free hour* is one that the crew could work. It lies inside the outlooks and one shift, and overlaps no flight and no earlier free hour. It may begin at any minute, and each is taken as early as it can be. A *job* is a free hour that's given to the section where its snow prevents the most melt, and an hour that would prevent none is left free. A job's snow counts from the first whole hour of the outlooks once the job is over.

### What the report can miss

- Ice that only just reaches 0 °C can be missed. The surface's temperature is worked out from the 3 cm cell below it, and a thin pocket shows only once its whole cell reaches 0 °C. In a trial of 10,000 random sections over 12 hours, cells of 2 mm wetted 3,956. Of those, 10 weren't listed, none with over 0.002 mm of melt, and 73 were listed late, by up to 8 hours.
- A row that says `top 3 cm` can still have a buried pocket. That's the label if the top cell melts in the same hour, or if the pocket forms while earlier water is still there, so drill to the whole of `depth cm`.
- A warm gust or a burst of sun can be lost in an hour's average. A film can come and go between two of the forecast's steps, which are 4 minutes apart.
- Ice that refreezes and melts again counts twice in `melt mm`, but it may not if both happen within one hour.
- Melt under snow can be missed, or listed late, if it depends on where the heat and water are inside the cover. The cover is one cell, so it can't be wet in one part and cold in another, and its water stays in it. In a trial of 3,000 random covers of 10 to 200 mm over five days, a separate model had the snow in 5 mm cells. With its water running off, the ice melted under 1,151. All of those were listed, and 61 late, by up to 16 hours. With its water seeping down and refreezing, the ice melted under 1,209. Of those, 10 weren't listed, none with over 5 mm of water, and 500 were listed late, by up to 26 hours.
- Slush isn't reported. Until the last of a cover has melted, its water isn't a film, however little snow is left.
- Work that's only partly done can lead to melt that isn't shown. The forecasts have all of the planned work or none of it.

## Entering the pockets that drilling finds

Enter what drilling finds in a section's `pockets`, as it stands at `start`. [examples/drilled.json](examples/drilled.json) has two, such as:

    "pockets": [{"top_cm": 12, "bottom_cm": 27, "water": 0.5}]

Depths are below the top of the ice, from 0 to 350, with the top less than the bottom. `water` is the share of that ice that has melted, above 0 and at most 1, and each centimetre holds 9.17 mm × `water`. Pockets may be in any order, and may touch but not overlap.

Every cell that a pocket reaches into starts at 0 °C, whatever the probes say, with the water of the parts inside it. That water then grows or refreezes in every forecast. The section is listed from `start`, and so for every flight. `tmp/main examples/drilled.json` gives this list:

    INSPECTION LIST
    section    from              outlooks  melt mm  depth cm  starts
    threshold  2027-01-10 00:00    0 of 2     none       3-7  water found
    touchdown  2027-01-10 00:00    2 of 2     11.7      6-45  water found
    apron      2027-01-10 00:00    0 of 2     none       150  probe at 0 C
    rollout    2027-01-10 02:00    1 of 2      9.2      6-45  hidden

**Found water isn't forecast melt.** This list's `outlooks` and `melt mm`, the snow table and the plan count only ice that melts after `start`. So a section that says `none` may still hold water, and the plan doesn't mind that snow on a pocket can slow its freezing.

## Drill sheets

Add `--sheets` to see how much water each section may hold while a flight is there:

    tmp/main --sheets examples/drilled.json

Each flight's names then become a table:

    DRILL BEFORE EACH FLIGHT
    Basler, 2027-01-10 00:30: 3 sections
      section    water mm  outlooks  wet cm  depth cm
      touchdown      68.8    2 of 2   10-31      6-45
      threshold       5.6    2 of 2     3-7       3-7
      apron         probe    0 of 2       -       150
    C-17, 2027-01-10 09:30: 4 sections
      section    water mm  outlooks  wet cm  depth cm
      touchdown      78.7    2 of 2    6-45      6-45
      rollout         8.1    1 of 2    6-45      6-45
      apron         probe    0 of 2       -       150
      threshold      none    0 of 2       -       3-7

The water in the ice is read at the beginning and end of each hour of the outlooks that the flight overlaps, in every outlook, with the planned snow and without it. So the C-17, from 09:30 to 11:00, is read at 09:00, 10:00 and 11:00. A film in any of those hours counts.

| Column | Meaning |
|-|-|
| water mm | This is the most water in all of the section's ice at any one reading, found or melted, rounded up to 0.1. If there's none, it's `trace` for a film, or else `probe` if a probe reads 0 °C or above, or else `none`. |
| outlooks | This many of the outlooks have water or a film then, with the planned snow or without it. |
| wet cm | These depths span the cells that hold water at any of the readings, with 0 to 3 for a film, rounded as `depth cm` is. It's `-` if there's neither. |
| depth cm | These are the same depths as in the inspection list. |

Rows go from the most water to the least, as printed, and then `trace`, `probe` and `none`. Ties keep the survey's order.

### What the sheets can miss

**`none` isn't a reason to skip drilling.** The section was wet, or may have been, and the forecast only says that it's frozen at the readings. The sheets can miss all that the inspection list can, and they have these limits too.

- **A sheet can say `none` two days early for a pocket with no probes near it.** The ice beside a pocket takes its temperature from the probes, so it can start too cold and freeze the pocket too soon.
- Water can form and refreeze between two readings, or peak between them.
- Water that nobody entered isn't there, even around a probe at 0 °C. That ice starts dry.
- Water in the snow isn't counted, and nor is any that drains in from elsewhere. Water stays in its cell. Water on ice that's awash counts only as a film, however deep it is.
- Water that would stand only if part of the planned work were done isn't shown.
- A pocket is spread through its cells. So a sheet can't say where the water is within a cell, and can be wrong about how long a thin pocket lasts.

## Starting jobs at round times

Add `--round N`, where N is 5, 10, 15, 30 or 60, to have every job begin on a *mark*. That's a time on the station's clock whose minutes are a multiple of N.

    tmp/main --round 30 examples/runway.json

An hour is then free only if it begins on a mark. So the work after the Basler, which clears at 09:15, becomes:

    2027-01-10 09:30  10:30  apron          20
    2027-01-10 10:30  11:30  rollout        20
    2027-01-10 11:30  12:30  threshold      20

The plan and its forecasts are made for those hours. The times of flights and the inspection list's `from` aren't rounded.

**Waiting for a mark can cost hours,** though no other choice of hours on marks has more of them. With `--round 60`, the crew goes back out after the Basler at 10:00.

## How long it takes

These times are on four cores with AVX-512, and with only AVX2 they're up to twice as long. The sheets add about an eighth to them, and up to 10 MB.

| Sections | Outlooks | Days | Time | Memory | Survey |
|-|-|-|-|-|-|
| 600 | 8 | 10 | 0.16 s | 6 MB | test/large.py |
| 800 | 20 | 14 | 2.6 s | 17 MB | test/midsummer.py, where two thirds melt |
| 1,000 | 12 | 30 | 3.1 s | 20 MB | test/large.py 1000 12 30 |

The time depends on how much of the runway melts. Thin layers, a thaw, deep pockets or many sections with the same readings take longer, and 800 identical sections took 32 s and 270 MB.

**It can be far worse than that.** 1,000 identical sections, with 12 outlooks, 30 days and shifts round the clock, took minutes and about 4 GB.

## What's proved, and what's only tested

The compiler has checked each proved rule for every survey, while a tested one has only been tried on examples. The proofs are about runs that finish. That the program doesn't stop early is only tested.

The *solver* is the part that follows light and heat through the ice. **Its physics is only tested**, so what's proved is that the report acts on the melt that the solver finds.

### Proved
- An accepted survey has at least one outlook, and all of them cover the same hours. Every flight ends within those hours, no pockets overlap, and no two sections have exactly the same name.
- The solver is asked for two whole forecasts of every section in every outlook. One has no new snow. The other has just the layers of that section's printed jobs, each counted from the first whole hour of the outlooks once the job is over.
- A section that melts in any of those forecasts, even just as a film, is on the inspection list from that hour or earlier. One with a pocket, or a probe at 0 °C or above, is on it from the start. No other section is on it.
- A section's `depth cm` includes all the melt in those forecasts, 0 to 3 cm for a film, the whole of each pocket, and each probe at 0 °C or above.
- A flight's list has exactly the sections whose `from` is before the flight ends, and so has every section with a pocket.
- A flight's sheet has one row for each section on its list, and no others. Its `water mm` is at least the water that the solver records at any of the flight's readings, in any outlook, with the planned snow or without it. It's at least `trace` if the solver records a film in the flight's hours.
- Each job is one hour on one of the survey's sections. It lies inside the outlooks and one shift, and overlaps no flight and no other job, with `--round` or without.
- The jobs take no cover past `max_cover_mm`.
- With `--round`, every job begins on a mark.
- Every hour that the shifts, flights and outlooks allow, and that with `--round` begins on a mark, is a free hour unless it overlaps an earlier one. There are no other free hours, and no other choice of such hours has more of them.
- The printed report has those lists, sheets and jobs. Each listed section has a row with its name, `from` and `depth cm`. Each job has one with its times, section and snow. Each row of a sheet has its name, `water mm` and `depth cm`.

### Checked on every run
- Each column of ice balances its energy to 0.001 J/m² for each hour of the outlooks. That includes the heat used in melting, and the heat that found water gives up in freezing. If one didn't, the program would stop with no report. It's proved that no forecast in the report can skip this check, and tests give a faulty column to the forecasts, the sheets and the planner, and see each of them stop.
- The planner ends with the same free hours and limits on snow that it was given. The proof about `max_cover_mm` rests on this check.

### Only tested
- **Finding the melt** is only tested, films included. That covers turning a section into a column of ice and an outlook into weather, stepping the right column through the right weather, laying each layer on time, and reading back its melt, films and water. The solver is compared with a plain version on random weather, with finer cells and with two exact solutions. It matches a version with no shortcuts to the last bit, in runs of up to ten days. **The finer cells divide only the ice, and not the snow.**
- **The rules about snow** are only tested. While any is left, it takes in at least the heat that the weather would give its top at 0 °C. That's tried hour by hour on random covers and weather, and against an exact answer for how long a cover lasts in a dark thaw. Snow stops shading the ice once it has melted, and each hour that begins or ends awash has a film. Listing the section for that film is proved.
- **The rules about found water** are only tested. Each column starts with just the water that was entered, and that water isn't counted as melt.
- **Sections don't affect each other's forecasts,** and that's only tested.
- **Choosing the jobs** is only tested, and a plan with no jobs at all would meet every proof above. Tests check that every job prevents some melt, that no job would prevent more on another section, and that no hour is left free that could prevent any. Melt is counted in steps of 0.001 mm. Changing several hours at once might still do better.
- **The rest of the report** is only tested. That's `melt mm`, `outlooks`, `starts`, the whole table WHERE SNOW WOULD PREVENT MELT, and the times and counts in the headings. So the forecast with the plan is proved to be for the printed jobs, but not that `with plan` shows it. It's also only tested that a row's depths take in the whole of each cell that a pocket reaches into, and are no wider than they need to be.
- **The rest of a sheet** is only tested. That's its order, its `outlooks` and `wet cm`, that it shows no more water than it must, and that it agrees with the forecasts in the rest of the report. Whole sheets are compared with those of the plain version, on random surveys.
- **Writing the report** is only tested. That's turning times, amounts and depths into text, working out how deep a cell is, and lining up the tables. Without `--sheets`, it's proved that each name due for a flight appears in that flight's text, but not that it stands alone, as `mid-1` beside `mid-10`, or that there's no extra one.
- **Reading the options and the survey** is only tested. That includes accepting a valid survey, and refusing two names that only look alike, as with a stray space, an invisible character or a dash.

## How it works

This part is for programmers. [NOTES.md](NOTES.md) has the rules that must always hold, and the smaller ones that aren't given here.

Each section is a column of 3.5 m of ice in 24 cells, under one cell of snow, and is stepped every 4 minutes. Infrared stops at the surface, and visible light fades with depth. Dust darkens the ice and catches light nearer the top. Snow shades and insulates until it melts. Its top is never above 0 °C, so until the last of it melts, it takes in at least the heat that the weather would give it at 0 °C. Water stays where it forms, and no snow falls or drifts. The constants are at the top of src/ice.stet and src/surface.stet.

src/solver.stet steps eight columns at once, one in each SIMD lane, on every core. The planner, src/sharing.stet, gives each free hour to the section where it prevents the most melt, without solving every choice in full. A layer can't prevent the melt that comes before it, or any that's still there with it. So src/narrowing.stet tries a section in its worst outlooks, with a quicker form of the solver's equations, until it can't win the hour. Only the sections that might are solved in full, and every number in the report comes from the solver. The quicker equations round differently, so each of their runs is allowed 0.001 mm and a millionth of its melt. In tests of up to a fortnight, the difference is under a millionth of that.

src/advice.stet brings the forecasts and the plan together, and src/promises.stet says what it's proved to give. src/inspection.stet decides what each row of the list says. src/sheets.stet does the same for the sheets, for which it has the listed sections solved again, hour by hour. src/report.stet puts it all into words.

### Checking a change

    stet prove --thorough
    stet test --thorough --scripts

The tests build their surveys with src/samples.tests, and those in src/reports/ compare the command's whole reports.

It's only tested that the planner's shortcuts change nothing. Its plan is compared with that of a search that solves every choice, on small random surveys, and on made-up runways with its tasks finishing in any order. test/plans.py also prints the plans for 75 random surveys with 1, 4 and 16 cores, ten of them with pockets and five with `--round`. The program in audit/ then tries every hour of those on every section, with no shortcuts.

The commands above leave out two longer audits. Run them after a change to the planner, from an empty folder, since they leave their files there. `slow/whole_runway.py` audits a plan for 800 sections, 20 outlooks and 14 days, and `test/plans.py 1000 300` audits 355 more random surveys.
