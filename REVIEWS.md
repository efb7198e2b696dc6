# Reviews

## 2027-01-09, of 00132c9

I drove the built page in Chromium with about 130 made-up routes of ramps, curb ramps, stairs, lips and domes, and 20 odd files. I edited marks in two tabs, entered odd limits, reset, undid and reloaded, opened up to 380,000 heights, and printed to Letter sheets. I also ran 6,000 drawn corners through the rules. On the 3,000 that had rounded or scattered heights and no domes, every curb ramp's landing was judged rightly. Nothing panicked.

Below, heights are exact and 1 in apart, and the limits are the defaults, unless it says otherwise. *The corner* is 15 ft at −2%, 2 ft at −4%, a curb ramp of 7 ft at 7.5%, a flat of 54 in at 1%, 100 ft at 7% and 10 ft level. It has a crossing from 0 to 17 ft, and is along a street of 7% from 28.5 to 128.5 ft. As it stands, it has no finding.

### Bugs, worst first

**1. Warning domes of 0.2 in are cited as taller lips, and can fail a sound curb ramp's slope and landing.**

- Input A: 22 ft of level ground with a height every 1/2 in. From 120 to 144 in, the heights repeat 0, 0, 0.2, 0.1 in.
- Right: no finding. No two heights on the route differ by over 0.2 in, and the limit is 0.25 in.
- Seen: 11 findings of "Lip", each of 0.40 in.
- Input B: the corner, with 0, 0.1, 0.2, 0, 0.2 in added in turn to the heights from 204 to 228 in.
- Right: no finding. The domes are under the lip limit, and it's still one curb ramp of 7.5% with a 54 in landing.
- Seen: 12 findings, and no caution. "Slope too steep" is 19.58% from 17 to 19 ft, but clicking it shows the level on just that stretch at 7.50%, "Within the 8.33% limit". There are nine lips of 0.30 in. "Landing too short" is cited for 1 in at 19 ft, and for the 54 in landing, at least 60 in.
- Of 3,000 drawn corners with 2 ft of such domes, 1.67 to 2.35 in apart, and heights 1/4 to 1 in apart, 1,226 got a lip and 81 got "Landing too short". The tallest lip that I saw from 0.2 in domes was 0.60 in.

**2. A flat that's just under the ramp threshold is taken for ramp, so the steepest landings pass.**

- Input A: the corner, with its flat at 4.8%.
- Right: "Landing not level", 4.80%, from 24 to 28 ft. README.md says that flat means no steeper than 5%, and at 4.7% the page does give that finding.
- Seen: "No findings", no caution, and a "Ramp up" from 17 to 28.5 ft.
- Input B, with no marks: 10 ft level, 5 ft at 8%, a flat, 5 ft at 8%, and 10 ft level. A flat of 60 in at 4.85%, or of 20 ft at 5%, should be "Landing not level". One of 24 in at 4.6% should be "Landing too short", as it is at 4.4%. All three get "No findings".
- Input C: 10 ft level, 30 ft at 8%, 60 in at 4.9%, 30 ft at 8%, and 10 ft level. README.md says that a long enough landing resets the rise even if it's too steep. The page gives "Ramp rises too far", 60.54 in, and no "Landing not level".

**3. With a space before the comma, whole-number heights are read as decimals, and a failing route passes.**

- Input: the heading `distance_mm ,height_mm`, then the 200 lines `0 ,0`, `25 ,3`, `50 ,6` and so on to `4975 ,597`. A first column that's padded to a fixed width does the same.
- Right: "Slope too steep", 12.00%, as the same file gives without the spaces, or else a refusal.
- Seen: it opens with "No findings" and no caution. The only sign is the preview's "0.04 in from lowest to highest", where it should be 23.50 in.

**4. On a printout of several sheets, the last findings are printed over the limits, and hide them.**

- Input: 100 lips of 0.5 in, up and down by turns, 5 ft apart on level ground. Print the findings to Letter sheets, with Chromium's default margins.
- Right: every limit can be read, as on a short printout. The ticket asks for "Shortest curb-ramp landing" on the printout.
- Seen: findings 97 to 100 cover the first six limits, that one among them, and the last sheet is blank. With 300 lips, all of the limits are hidden. With 40, just their heading and the note on cross slope are. Eight findings and 80 marks hide four limits.

### For the owner to decide

These follow README.md, but could hurt an inspector.

- **A curb ramp's flat can wrongly reset the rise with no caution.** Take 10 ft level, 121 in at 7.5%, 58 in level, 361 in at 7.5% and 10 ft level, with a height every 4 in. Mark a crossing to 10 ft, and a street of 7.5% from 25 to 26 ft. The flat reads 60 in, so an unmarked rise of 35 in gets "No findings" and no caution. Should a flat that only just resets a rise be cautioned too?
- **A short flat at the route's end passes, however it slopes.** Take 10 ft level, 20 ft at 8%, and a last 50 in at 4.5%. That's either too short or not level, whatever comes next, but it gets "No findings" and no caution.
- **A heading with no unit is taken to be in the page's own units.** Under `Station (ft),Elevation`, heights in feet are read as inches, so a ramp of 12% gets "No findings". The dialog shows its choice, but doesn't say that it guessed. The units in `DistanceMm,HeightMm`, and in `Distance (mm) Height (mm)` with only spaces between, are missed too.
- **A curb ramp that runs on from a sloping street is one part with it.** So 2 ft of crossing at 5.5% and a ramp of 170 in at 8% make over 15 ft, and its 54 in landing is held to 60 in.
- **A route of over about 5 MB isn't kept,** such as a mile at every 1/4 in. The page says that changes couldn't be saved, and the next visit opens the route before it, whose marks have been discarded.
- **A long straightedge is slow on close heights.** With 100 m at every millimeter, entering one of 10 ft held the page for 19 seconds, and one of 20 ft for 38.
