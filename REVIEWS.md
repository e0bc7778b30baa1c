# Reviews

## 9 January 2027, at 75de384
I found two small bugs. No garden was lost, no call aborted, and no bulb broke a rule of growth.
Below, the variety flowers at 15,000 mg, needs 98 cold days and 300 degree-days, and makes 2 offsets,
and a bulb weighs 35,000 mg and is planted 15 cm deep, unless it says otherwise.

### What I tried, all through the C interface
- 3,400 random gardens and 3.4 million calls, against a separate model in Python. They had extreme
  numbers and weather, the years 0 and 9999, and frequent saves, loads and copies. All answers agreed.
- 780,000 edited saves with a correct checksum. Each that loaded passed 120 days, was lifted, and loaded
  again. Every cut, and every byte changed, put in or taken out, of one save: all were refused.
- The ticket's cases 1 to 5, and cooled bulbs bought in May and in summer.
- Fields of 100,000 in seven layouts, a family of 10,000 years, 200 MB of junk to load, and copies on
  five threads with sanitizers on the C side.
- The demo, and README's two programs. The second kept its file when that was cut short or the disk was full.

### Bugs
1. **Lifting a field plant by plant takes minutes.** On 15 October 2027, plant 100,000 bulbs 12 cm apart,
   in 250 rows of 400. Pass 260 days with 360 minutes of sun, at 5 °C from November to February and
   13 °C otherwise. Then call `lift` once for each spot, as a program has to do to pick out single plants.
   - Right: seconds. One call for the whole field lifts the same 300,000 bulbs in 0.01 s, and the field
     has 400,000 records, where the owner has asked for 660,000.
   - Seen: 264 s. Row by row takes 0.8 s. Plant by plant, 10,000 take 3 s and 1,000 take 0.01 s, so a
     hobbyist's bed wouldn't show it.
2. **A neglected clump at 17 cm flowers again, though NOTES.md says that it stops.** On 15 October 2027,
   plant one bulb 17 cm deep, of a variety that needs 200 degree-days. Give it the Dutch weather of
   `weather_on` in hosts/c/demo.c, and never touch it.
   - Right: no more flowers once it has crowded itself out. NOTES.md says so of any "35 g bulb that flowers
     at 15 g and makes two offsets", in Dutch weather, at 17 cm or less, and puts late flowers at about 18 cm.
   - Seen: flowers in 2076, 2086, 2116, 2131, 2156 and 2171. With 450 degree-days, there are two in 2046.
     When each day is up to 4 °C off the monthly mean and the sunshine varies, the variety of 300 does
     it too, and one of 350 did so once at 14 cm. The owner has accepted that some clumps go on
     flowering, so the fault may be the note's.

### For the owner to decide
These are known or deliberate, but could hurt.
- **A cooled bulb that's bought in summer loses its days in your refrigerator.** This is NOTES.md's open
  question. Buy one with 63 days on 1 June, keep it at 5 °C until 1 September, and plant it for a winter
  at 13 °C. It has had 155 cold days, but shows 63 and comes up with `too_little_cold`. The ticket says
  that a cooled bulb doesn't rest, and that cold days in the shed add to its label's.
- **A cooled bulb that's bought in late May can't live.** At 13.4 °C, one with 100 days that's bought and
  planted on 18 May sprouts, and one of 19 May is `missed_spring` on 1 June. Nothing warns of that at
  the purchase. One of 1 June lives, as does an uncooled one of any day in May.
- **An older build calls a good save impossible.** Buy a bulb with 63 days on 15 October, and save. The
  library as of 6b06df7 gives `impossible_garden` and not `newer_save`, so you might throw the save away.
- **Rule 15 only holds for bytes that are added at the end.** Put the line
  `0,116337104102200,15000,98,300,2,,0,0,35000,35000,0,,,,waiting,undecided,,0,0,0,0` before the last line
  of the empty garden of 15 October 2027, and leave `end 51c1ec2c` as it is. It loads, with that bulb.
  I chose the tag to fit the checksum, which an accident would do about once in four billion times.
- **Edited saves can be far from possible.** With a new checksum, each of these loads: a garden whose date
  is moved on ten years, with its daughters still resting; a plant in leaf whose earnings go from 18,256
  to 130,000 mg; and a bought bulb that's resting on the morning of 1 May and has already burned
  3,045 mg. NOTES.md's "no more than the days so far could take" reads tighter than that last one.
- **README's saving program replaces a link.** If garden.txt is a symbolic link, the first run puts a
  plain file in its place, and the file that it pointed to silently stays at the old date.

## 9 January 2027, a second review, at 857ff4b
I looked where the first review didn't, and found no bug in the library's own answers. README's saving
program can lose a garden, and one more sentence of NOTES.md is wrong. The variety, the bulb and the
Dutch weather are as above, and every garden begins on 15 October 2027.

### What I tried, all through the C interface
- 30,000 small plantings, each with one thing changed. Moving, turning or renumbering a bed changed
  nothing. Deadheading, later lifting, more sun and fewer neighbors never cost food or a display bulb,
  cutting leaves never gained any, and a label's cold never delayed a flower.
- Rule 16, against the library as of 6b06df7: 72,000 of its saves and a million edits of them. All that
  it loaded still load, and a sample went on alike for 200 days. Its C callers compile unchanged and pass.
- The rest of NOTES.md's figures for neglected clumps, for 100 years at 1 to 100 cm.
- The demo under valgrind, and with seven sets of compiler flags. The header as C99 to C2x and as C++,
  a thread with little more than the header's stack, a null save, and arguments that point into `records`.
- Fields of 100,000 on diagonals, on a grid of powers of two, and heaped in one spot, with every bulb's
  family tree. A season took about 3 s, or about 25 s among plants that are 1 cm apart.
- README's saving program, run several times at once, and with odd files for garden.txt.

### Bugs
1. **README's saving program can destroy the garden when runs overlap.** Plant 150 bulbs 12 cm apart, in
   5 rows of 30, and save that as garden.txt. Compile the program under "Keep a garden" as `keep`, and run
   `for i in $(seq 100); do ./keep; done` in two shells at once, in that folder.
   - Right: garden.txt is always a whole save, even if some runs are refused. The program says "The old
     save is only replaced once the new one is written in full", and README.md warns of no overlap.
   - Seen: in 7 of 200 tries, every later run said `that save is damaged or incomplete`, and no other copy
     was left. In one such file, dated 2027-12-20, bulb 0 had 66 cold days and bulb 149 had 65. With 1,000
     bulbs it was 5 of 100 tries. It never happened with five bulbs, or in 40 tries with one shell.
   - A day can also go missing unseen. Start just two runs at once on five bulbs. In 74 of 1,500 tries,
     both exited with 0 and the date moved on by one day.
2. **A clump at 21 cm doesn't keep "three or four flowers a year", as NOTES.md says.** Plant one bulb 21 cm
   deep, and never touch it.
   - Right: three or four flowers each spring, at that depth or any greater one.
   - Seen: 0, 4, 0, 5, 1, 5, 1, 6, 0, 7 and 0 from 2034 to 2044. Nor does it always hold as an average. From
     2038 to 2127, that variety averages 3.1, but one of 450 degree-days averages 2.1 and has 34 springs
     with none. At 80 cm, the first has just one flower a year. The fault is probably the note's.

### For the owner to decide
- **A save has no zero byte after it,** though its `data` is a `const char *`. The header says so of a
  problem's message, but neither its comment on `save` nor README.md says so of a save. Taking the length
  by `strlen`, as `fputs` would, seemed to work for five bulbs until the 113th daily save. In all, 428 of
  1,000 such saves didn't load. README's program rightly uses `size`.
- **`copy` can't be used to go back to an earlier garden without care.** `copy(&other, &garden)` leaks the
  records that `garden` had, unless you drop it first. `copy(&garden, &garden)` aborts the process. The
  second is outside C's duties to the library, but README.md mentions neither.
- **A good save with other line endings is called `not_a_save`.** With CR LF, as an editor or git on Windows
  may write it, or with a byte order mark, the message is `that isn't a saved tulip garden`. That's what
  you asked for, but you might throw away a save that only needs converting.
- **README's saving program starts a new garden if garden.txt is a link to a missing file,** such as one
  on a drive that isn't plugged in. It says nothing, and an empty garden takes the link's place.
