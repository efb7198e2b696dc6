# Reviews

## 2027-01-09, of 00132c9

I drove the built page in Chromium with about 130 made-up routes of ramps, curb ramps, stairs, lips and domes, and 20 odd files. I edited marks in two tabs, entered odd limits, reset, undid and reloaded, opened up to 380,000 heights, and printed to Letter sheets. I also ran 6,000 drawn corners through the rules. On the 3,000 that had rounded or scattered heights and no domes, every curb ramp's landing was judged rightly. Nothing panicked.

Below, heights are exact and 1 in apart, and the limits are the defaults, unless it says otherwise. *The corner* is 15 ft at −2%, 2 ft at −4%, a curb ramp of 7 ft at 7.5%, a flat of 54 in at 1%, 100 ft at 7% and 10 ft level. It has a crossing from 0 to 17 ft, and is along a street of 7% from 28.5 to 128.5 ft. As it stands, it has no finding.

### Bugs, worst first

**1. Warning domes of 0.2 in are cited as taller lips, and can fail a sound curb ramp's slope and landing.**

- Input A: 22 ft of level ground with a height every 1/2 in. From 120 to 144 in, the heights repeat 0, 0, 0.2, 0.1 in.
- Right: no finding. No two heights on the route differ by over 0.2 in, and the limit is 0.25 in.
- Seen: 11 findings of "Lip", each of 0.40 in.
- Input B: the corner, with 0, 0.1, 0.2, 0, 0.2 in added in turn to the heights from 204 to 228 in.
- Right: no finding. The domes are under the lip limit, and it's still one curb ramp of 7.5% with a 54 in landing.
- Seen: 12 findings, and no caution. "Slope too steep" is 19.58% from 17 to 19 ft, but clicking it shows the level on just that stretch at 7.50%, "Within the 8.33% limit". There are nine lips of 0.30 in. "Landing too short" is cited for 1 in at 19 ft, and for the 54 in landing, at least 60 in.
- Of 3,000 drawn corners with 2 ft of such domes, 1.67 to 2.35 in apart, and heights 1/4 to 1 in apart, 1,226 got a lip and 81 got "Landing too short". The tallest lip that I saw from 0.2 in domes was 0.60 in.

**2. A flat that's just under the ramp threshold is taken for ramp, so the steepest landings pass.**

- Input A: the corner, with its flat at 4.8%.
- Right: "Landing not level", 4.80%, from 24 to 28 ft. README.md says that flat means no steeper than 5%, and at 4.7% the page does give that finding.
- Seen: "No findings", no caution, and a "Ramp up" from 17 to 28.5 ft.
- Input B, with no marks: 10 ft level, 5 ft at 8%, a flat, 5 ft at 8%, and 10 ft level. A flat of 60 in at 4.85%, or of 20 ft at 5%, should be "Landing not level". One of 24 in at 4.6% should be "Landing too short", as it is at 4.4%. All three get "No findings".
- Input C: 10 ft level, 30 ft at 8%, 60 in at 4.9%, 30 ft at 8%, and 10 ft level. README.md says that a long enough landing resets the rise even if it's too steep. The page gives "Ramp rises too far", 60.54 in, and no "Landing not level".

**3. With a space before the comma, whole-number heights are read as decimals, and a failing route passes.**

- Input: the heading `distance_mm ,height_mm`, then the 200 lines `0 ,0`, `25 ,3`, `50 ,6` and so on to `4975 ,597`. A first column that's padded to a fixed width does the same.
- Right: "Slope too steep", 12.00%, as the same file gives without the spaces, or else a refusal.
- Seen: it opens with "No findings" and no caution. The only sign is the preview's "0.04 in from lowest to highest", where it should be 23.50 in.

**4. On a printout of several sheets, the last findings are printed over the limits, and hide them.**

- Input: 100 lips of 0.5 in, up and down by turns, 5 ft apart on level ground. Print the findings to Letter sheets, with Chromium's default margins.
- Right: every limit can be read, as on a short printout. The ticket asks for "Shortest curb-ramp landing" on the printout.
- Seen: findings 97 to 100 cover the first six limits, that one among them, and the last sheet is blank. With 300 lips, all of the limits are hidden. With 40, just their heading and the note on cross slope are. Eight findings and 80 marks hide four limits.

### For the owner to decide

These follow README.md, but could hurt an inspector.

- **A curb ramp's flat can wrongly reset the rise with no caution.** Take 10 ft level, 121 in at 7.5%, 58 in level, 361 in at 7.5% and 10 ft level, with a height every 4 in. Mark a crossing to 10 ft, and a street of 7.5% from 25 to 26 ft. The flat reads 60 in, so an unmarked rise of 35 in gets "No findings" and no caution. Should a flat that only just resets a rise be cautioned too?
- **A short flat at the route's end passes, however it slopes.** Take 10 ft level, 20 ft at 8%, and a last 50 in at 4.5%. That's either too short or not level, whatever comes next, but it gets "No findings" and no caution.
- **A heading with no unit is taken to be in the page's own units.** Under `Station (ft),Elevation`, heights in feet are read as inches, so a ramp of 12% gets "No findings". The dialog shows its choice, but doesn't say that it guessed. The units in `DistanceMm,HeightMm`, and in `Distance (mm) Height (mm)` with only spaces between, are missed too.
- **A curb ramp that runs on from a sloping street is one part with it.** So 2 ft of crossing at 5.5% and a ramp of 170 in at 8% make over 15 ft, and its 54 in landing is held to 60 in.
- **A route of over about 5 MB isn't kept,** such as a mile at every 1/4 in. The page says that changes couldn't be saved, and the next visit opens the route before it, whose marks have been discarded.
- **A long straightedge is slow on close heights.** With 100 m at every millimeter, entering one of 10 ft held the page for 19 seconds, and one of 20 ft for 38.

## 2027-01-09, second review, of 00b87ca

I drove the built page in Chromium with nearly 3,000 made-up routes, and looked where the first review hadn't: hollows in slopes and at their ends, lips and steps at corners and on uneven heights, readings that equal their limits, spacings from 1 mm to 2 ft, and about 40 more headings and encodings. I also tried entries that aren't numbers, metric units and the download, random drags, pinches and keys, a phone's width, printing in dark mode, and a mile with 8,101 findings. Nothing panicked or was slow. I didn't try the first review's bugs again.

Below, heights are exact and 1 in apart, and the limits are the defaults, unless it says otherwise.

### Bugs, worst first

**1. A hollow in a slope isn't listed, and along a street the route then passes.**

- Input: 10 ft level, 20 ft at 7%, and 10 ft level. The slope has a V-shaped hollow, 12 in wide and 0.75 in deep, from 19.5 to 20.5 ft. Mark 10 to 30 ft as along a street of 7%.
- Right: "Hollow", 0.75 in, from 19.5 to 20.5 ft. That's three times the limit, and the same hollow is listed on level ground and at 4%. The slope's foot is 10 ft away, and the ground comes back to the same line.
- Seen: "No findings", and no caution. With the level on it, the gauge shows a gap of 0.75 in, "Due to the foot of a ramp". A hollow of 1 in passes the same way on a street of 10%.
- Without the mark, there's still no "Hollow". The one finding is "Landing too short", 6 in, from 19.5 to 20 ft. A hollow of 0.25 in, which is within the limit, gets that finding too.
- I drew 50 such hollows, 8 to 12 in wide and 0.4 to 0.75 in deep, on slopes of 6% to 10% that were marked 1% steeper. Of those, 47 got "No findings". So did 25 of 50 with heights out by up to 0.04 in.

**2. A heading that names its unit is read in another, if a later word looks like one.**

- Input A: 10 ft level, 10 ft at 12% and 10 ft level, in meters, under `Distance (m),Height (m ±1 mm)`. Or the same in feet, under `Station (ft),Elevation (ft ±0.04 in)`.
- Right: "Slope too steep", about 12%, as under plain headings, or else a refusal. README.md says that headings set the units.
- Seen: the heights are taken for millimeters, or inches, and the route gets "No findings" and no caution. The only signs are the dialog's unit and its totals.
- Input B: the same route at 7%, in feet, under `Station (ft),Elevation (ft) above M.S.L.` or `Station (ft),Elevation (ft a.m.s.l.)`. It should have no finding. The heights are taken for meters, and it gets "Slope too steep", 22.97%.
- `Distance (in) from foot of ramp` is taken for feet. And with an empty row (`,`) above `distance_ft,height_ft`, the heading is skipped but its units are lost, so the 12% ramp passes.

**3. Level ground beside a step is cited as too steep, on rounded or scattered heights.**

- Input: 121 in at 1%, a step up of 6 in, and 10 ft at 1%. There's a height every 1/2 in, rounded to 1/16 in, and the one at 121 in is below the step.
- Right: the step alone. README.md says that the page copes with such heights, and that the straightedge can read up to 1% high on them.
- Seen: the step, and "Slope too steep", 12.50%, from 10.13 to 10.17 ft.
- Of 100 steps of 6 in on dead level ground, with heights 1/4 in apart and out by up to 0.04 in, 29 got such a finding, of up to 24.57%. I saw none with heights 1 in apart.

**4. A lip or a hollow that just equals its limit can fail on sloping ground.**

- Input A: `distance_in,height_in`, with heights of 0.012 in times the distance, from 0 to 241 in, and 0.25 in more from 122 in on.
- Input B: 250 in at 1.2%, with a V-shaped hollow that's 0.25 in deep, from 120 to 130 in.
- Right: no finding, as on level ground. README.md says that a reading that equals its limit passes, and every height here is exact to three places.
- Seen: "Lip" for A and "Hollow" for B, each "0.25004 in", against "at most 0.25 in". The lip passes if it's moved an inch either way.

### For the owner to decide

These follow README.md, but could hurt an inspector.

- **A lip at a ramp's foot can pass with no caution.** Take 123.5 in level, a lip up of 0.5 in, 6 ft at 7.5% and 10 ft level, with a height every 4 in. It gets "No findings". So does a lip of 3/8 in at 121.9 in, with a height every 2 in. The caution that lips may be missed only starts at over 4 in apart.
- **Two ramps that meet with no landing at all can pass.** Take 10 ft level, 25 ft at 8%, 25 ft at −8% and 10 ft level. It gets "No findings", though a flat of 12 in at the top is "Landing too short". With the peak midway between two samples, it's cited for a landing of 1 in.
- **A lip that's within its limit can fail as something else.** One of 0.2 in on a 7% ramp is "Slope too steep", 8.67%. With "Tallest lip" at 0.5 in, one of 0.4 in on level ground is a "Hollow" of 0.38 in.
- **A sound walkway of 4.8% is cited for landings on scattered heights.** With 100 ft of it, and heights out by up to 0.04 in, 21 of 30 surveys got findings such as "Landing not level", and no caution. None of the few that I tried at 4.5% did.
