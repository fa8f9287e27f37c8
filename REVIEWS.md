# Reviews
Bugs 1 to 4 below have been fixed, and README.md has the owner's answers to the questions.

## 2027-01-07, at bf6f850 (after "Creep up to a stop")
Two bugs. The program wasn't changed.

### 1. After a creep or a wait, a character that's through the gap breathes out, or ends stuck
The passage narrows gently to a neck at x = 1100, and opens out again by x = 1250.

```json
{"width": 1500, "height": 400, "body": {"ellipse": [100, 200, 42, 58], "fill": "orange"},
 "mouth": [100, 200], "route": "M100 200H1500",
 "walls": [{"path": "M200 0V135L1100 178L1250 135V0ZM200 400V265L1100 222L1250 265V400Z", "fill": "gray"}],
 "stops": [{"name": "out", "at": [1400, 200], "creep": 65, "wait": 1}]}
```

**Right answer:** it arrives with no breath, as it does without the `creep`, at either limit below. It
passes the neck at full bulk, and from there the way only widens. SPEC.md has it stuck at "a gap it
fails to pass", and the notes say where a breath was *needed*.

**What it did:** with `--min-bulk 100`, it printed

    stop out not reached
    stuck at (1184.61, 199.94), 72% of the way, after 0 breaths and 1335 frames

The last frame has the whole character beyond the neck, red and sweating, with open air ahead and the
rope pulling it *backward*. At the default limit it arrives, but first takes a needless breath there,
in frame 1256 at (1183.36, 199.59). Creeps of 70, 80 and 100 end stuck too, and 45 to 60 arrive.

**A plain wait does the same.** Make the only stop `{"name": "neck", "at": [1100, 200], "wait": 2}`.
With `--min-bulk 100` it ends `stuck at (1184.56, 199.93)`. At the default limit it takes two breaths
beyond the neck, in frames 600 and 638, where the scene with no stop takes none. It also spends the end
of the wait about 1.7 radii past the stop. NOTES.md allows a swing "a little past the place and back".

It needs a long, gentle way in, and a steeper way out. Of 72 such scenes, with this body or a ball,
14 showed it with a creep or a wait, and none without.

### 2. A creep can speed the pull up, after a stop at which the route turns back
```json
{"width": 600, "height": 400, "body": {"ellipse": [100, 200, 50, 50], "fill": "orange"},
 "mouth": [100, 215], "walls": [], "route": "M100 200H400H200",
 "stops": [{"name": "a", "at": [400, 200], "wait": 0}, {"name": "b", "at": [200, 200], "creep": 3.4, "wait": 1}]}
```

**Right answer:** the film without the `creep`, which reaches `b` in frame 209 and has 294 frames. That
stretch takes 87 frames, and the creep is 82. The ticket and README.md say that a creep never speeds the
pull up, and changes nothing if the usual speed is already that slow.

**What it did:** it reached `b` in frame 204, and the film has 289 frames. A `wait` of 0.1, 0.25 or 0.5
at `a` shows it too. It's small: the most that I saw, on 120 generated routes, was 6 frames.

### For the owner to decide
- **A creep can turn an arrival into a stuck ending,** since it takes away the run-up. README.md warns
  of a lost run-up only for waits, and only that breaths may differ. Take a body
  `{"ellipse": [100, 200, 90, 40]}`, the route `M100 200H800`, a stop at `[700, 200]`, the wall
  `M150 0V120L450 180L550 120V0ZM150 400V280L450 220L550 280V400Z` and `--min-bulk 100`. It arrives with
  no creep, and is stuck before the neck with `"creep": 13`, where the stretch usually takes 13.3 seconds.
  Is that wanted?
- **A creep that's shorter than the usual time can still slow a stretch that has rock,** because NOTES.md
  goes by the time with no rock. The ball of bug 2, on the route `M100 200L140 230H500` over the floor
  `M0 251H600V400H0Z`, reaches a stop at the route's end in 186 frames. With a creep of 174 frames it
  takes 193. Should "already that slow" count the rock?

### What else was tried, and held
- All the given cases. examples.jsonl still has the old answers to 15 and 16, which the ticket corrects.
- 120 new generated scenes with creeps, measured by test/rules.py. Slow creeps through cones, slits and
  horns, and into a dead end. Zigzags, loops and lead-ins on either side of one step. Scales of 0.001
  and 1,000.
- Creeps that are null, -0, tiny, huge, of the wrong type, or on either side of 300 seconds. Degenerate arcs.
- 7,200 one-frame creeps (5 s), 30,000 stops (under 1 s), and the longest creep on the longest straight
  route (11 s).
- A scene that's cut short, piped in, begun with a byte-order mark, or one of the output's own files.
  A linked folder, a frame that's a link out of the folder, and two runs at once.

## 2027-01-08, at f3680f3 (a second look, away from stops and creeps)
Two more bugs. The program wasn't changed, so bugs 1 and 2 are still open.

### 3. A character that slips through during its stuck ending is still called stuck
An L-shaped character hooks its upright on the edge of a slit. There's no stop, and the limit is the default.

```json
{"width": 800, "height": 400, "body": {"path": "M70 120H90V230H180V250H70Z", "fill": "orange"},
 "mouth": [100, 240], "route": "M100 200H700",
 "walls": [{"path": "M250 0h5V160h-5ZM250 400h5V240h-5Z", "fill": "gray"}]}
```

**Right answer:** it goes on and arrives, as it does with `--min-bulk 70` or `50`. SPEC.md has it stuck
only at "a gap it fails to pass". NOTES.md says that if its last heaves move it on, "it stops looking
stuck and the scene goes on".

**What it did:** it printed

    stuck at (312.43, 204.84), 38% of the way, after 4 breaths and 410 frames

By frame 398 the whole character is past the wall. In the last frame, 409, it's 0.81 radii from any rock
and moving forward, with open air ahead, but it's red and sweating. `check` in test/rules.py refuses
this film too. Unlike in bug 1, the rope is pulling it forward.

Slits from 72 to 80 wide all end stuck and clear of the rock. So does the character of bug 4, with
`--min-bulk 70` and the wall `M250 0h5V146h-5ZM250 400h5V254h-5Z`. At very low limits the wrong ending
is longer: a thin ring at `--min-bulk 1` drifted in open air for the whole of it.

### 4. A thin part that's caught on rock stretches to six times its length
The character has an antenna: a stalk 55 long and 2 wide, with a knob on the end.

```json
{"width": 800, "height": 400, "mouth": [100, 215], "route": "M100 200H700",
 "body": {"path": "M55 245V155H99V100A12 12 0 1 1 101 100V155H145V245Z", "fill": "orange"},
 "walls": [{"path": "M250 0h40V153h-40ZM250 400h40V247h-40Z", "fill": "gray"}]}
```

**Right answer:** the stalk is never much over 83 long. NOTES.md says that "a whisker or another thin
part stretches by about half at most".

**What it did:** the knob catches on the slit, and the stalk is drawn out to a hair. Measured along its
right side, it's over twice its length in 334 of the 622 frames. In frame 463, when the knob is already
through, it's 322 long, and the knob is flung to the top of the picture. The character then arrives in
shape, so nothing warns of it. Stalks 4, 6 and 10 wide reach 337, 143 and 118. A thin open ring that's
hooked on a pebble is drawn out to nearly three times its length, and ends that way.

### For the owner to decide
- **A wall with `"fill": "transparent"` is solid where nothing is drawn.** Take the ball of bug 2, the
  route `M100 200H400` and the wall `{"path": "M250 50H500V350H250", "stroke": "gray", "fill": "transparent"}`,
  a room that's open on the left. The ball ends stuck, flattened against the empty doorway. With `"none"`
  it arrives, and `"None"` acts as `"transparent"` does. Should those two count as no fill?
- **Very fine fur takes minutes,** and nothing limits it or warns of it. A ball with 300 spikes takes
  2 s through a funnel, one with 1,000 takes 27 s, and one with 2,000 takes 177 s, or 75 s with no walls.
  Is that much detail wanted?
- **README.md's 70% with no breath doesn't hold for a steep funnel.** A ball `[0, 0, 50, 50]` on the route
  `M0 0H500` takes one breath at `M100-200L200-35L300-200ZM100 200L200 35L300 200Z`. Should the guide say so?

### What else was tried, and held
- About 3,800 generated scenes, with no panic. They had needles, rings, snakes, combs, dumbbells and
  limbs, in the open and among pebbles, bends, hairpins, teeth and thin walls, at limits from 1 to 100.
  They were searched for a breath or a stuck ending away from rock, and test/rules.py measured 40 more.
- 240 of those were passages like bug 1's, with no stop. None showed that bug.
- 400 generated paths with every command, against Chromium's reading of them. The narrated caver's
  preview, stepped through in Chromium, shows just the right frame at every time.
- Outlines traced from pixels, shaky routes, 3,000 features (6 s), and a tiny scene a million from the origin.
- One film's folder inside another's, a hard-linked copy, frames that link to each other, a folder with
  a frame's name, a full standard output, and a run that's killed while saving and then run again.
