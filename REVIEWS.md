# Reviews

## 2027-01-07, at bf6f850 (after "Creep up to a stop")
Two bugs. The program wasn't changed.

### 1. After a creep or a wait, a character that's through the gap breathes out, or ends stuck
The passage narrows gently to a neck at x = 1100, and opens out again by x = 1250.

```json
{"width": 1500, "height": 400, "body": {"ellipse": [100, 200, 42, 58], "fill": "orange"},
 "mouth": [100, 200], "route": "M100 200H1500",
 "walls": [{"path": "M200 0V135L1100 178L1250 135V0ZM200 400V265L1100 222L1250 265V400Z", "fill": "gray"}],
 "stops": [{"name": "out", "at": [1400, 200], "creep": 65, "wait": 1}]}
```

**Right answer:** it arrives with no breath, as it does without the `creep`, at either limit below. It
passes the neck at full bulk, and from there the way only widens. SPEC.md has it stuck at "a gap it
fails to pass", and the notes say where a breath was *needed*.

**What it did:** with `--min-bulk 100`, it printed

    stop out not reached
    stuck at (1184.61, 199.94), 72% of the way, after 0 breaths and 1335 frames

The last frame has the whole character beyond the neck, red and sweating, with open air ahead and the
rope pulling it *backward*. At the default limit it arrives, but first takes a needless breath there,
in frame 1256 at (1183.36, 199.59). Creeps of 70, 80 and 100 end stuck too, and 45 to 60 arrive.

**A plain wait does the same.** Make the only stop `{"name": "neck", "at": [1100, 200], "wait": 2}`.
With `--min-bulk 100` it ends `stuck at (1184.56, 199.93)`. At the default limit it takes two breaths
beyond the neck, in frames 600 and 638, where the scene with no stop takes none. It also spends the end
of the wait about 1.7 radii past the stop. NOTES.md allows a swing "a little past the place and back".

It needs a long, gentle way in, and a steeper way out. Of 72 such scenes, with this body or a ball,
14 showed it with a creep or a wait, and none without.

### 2. A creep can speed the pull up, after a stop at which the route turns back
```json
{"width": 600, "height": 400, "body": {"ellipse": [100, 200, 50, 50], "fill": "orange"},
 "mouth": [100, 215], "walls": [], "route": "M100 200H400H200",
 "stops": [{"name": "a", "at": [400, 200], "wait": 0}, {"name": "b", "at": [200, 200], "creep": 3.4, "wait": 1}]}
```

**Right answer:** the film without the `creep`, which reaches `b` in frame 209 and has 294 frames. That
stretch takes 87 frames, and the creep is 82. The ticket and README.md say that a creep never speeds the
pull up, and changes nothing if the usual speed is already that slow.

**What it did:** it reached `b` in frame 204, and the film has 289 frames. A `wait` of 0.1, 0.25 or 0.5
at `a` shows it too. It's small: the most that I saw, on 120 generated routes, was 6 frames.

### For the owner to decide
- **A creep can turn an arrival into a stuck ending,** since it takes away the run-up. README.md warns
  of a lost run-up only for waits, and only that breaths may differ. Take a body
  `{"ellipse": [100, 200, 90, 40]}`, the route `M100 200H800`, a stop at `[700, 200]`, the wall
  `M150 0V120L450 180L550 120V0ZM150 400V280L450 220L550 280V400Z` and `--min-bulk 100`. It arrives with
  no creep, and is stuck before the neck with `"creep": 13`, where the stretch usually takes 13.3 seconds.
  Is that wanted?
- **A creep that's shorter than the usual time can still slow a stretch that has rock,** because NOTES.md
  goes by the time with no rock. The ball of bug 2, on the route `M100 200L140 230H500` over the floor
  `M0 251H600V400H0Z`, reaches a stop at the route's end in 186 frames. With a creep of 174 frames it
  takes 193. Should "already that slow" count the rock?

### What else was tried, and held
- All the given cases. examples.jsonl still has the old answers to 15 and 16, which the ticket corrects.
- 120 new generated scenes with creeps, measured by test/rules.py. Slow creeps through cones, slits and
  horns, and into a dead end. Zigzags, loops and lead-ins on either side of one step. Scales of 0.001
  and 1,000.
- Creeps that are null, -0, tiny, huge, of the wrong type, or on either side of 300 seconds. Degenerate arcs.
- 7,200 one-frame creeps (5 s), 30,000 stops (under 1 s), and the longest creep on the longest straight
  route (11 s).
- A scene that's cut short, piped in, begun with a byte-order mark, or one of the output's own files.
  A linked folder, a frame that's a link out of the folder, and two runs at once.
