# Notes

## Open questions about the spec
None.

## Rules that must always hold
These are in the illustrator's words. They cover every frame, whether the character is moving as usual, creeping or waiting.

1. What I see of my character never covers less than the limit that I chose.
2. It keeps its bulk until it has stopped getting anywhere, and breathes out or ends stuck only if rock is what keeps it from going on. No breath begins in a wait, or sooner because of one, since waiting never counts toward a stall.
3. Its face stays on: every facial point rides the same triangle in every frame.
4. It never passes through itself or through rock.
5. A thin part stretches by about half at most, even when it's caught on rock.
6. Every scene ends, and playing on adds 240 frames at most. A gap that it can't pass ends the scene with it visibly stuck.
7. Once it's through and has room, it wobbles back to the shape that I drew. It's never left tangled without my being told: a film that says only "arrived" ends in shape, and one that says "still out of shape" doesn't.
8. It never goes past a stop before its time. Stops are reached in order, once each.
9. A stretch that has a length never takes less time than its `creep`. In a scene with no rock, a `creep` that's no longer than its stretch would take without it changes nothing, and a longer one never gets there sooner.
10. The notes and the preview describe exactly the frames beside them. The notes have every breath, with where it was needed, and every wait. The preview shows every part of frame n from n/24 seconds to (n+1)/24, and only then.
11. A folder that has `breaths.json` holds one whole film. It needn't survive a power cut, so nothing is synced.

## Other rules that a user would notice

### The scene
- Numbers in a scene are at most 1,000,000 in size, and the radius is from 0.01 to 1,000,000, or rounding would swamp the physics. An unknown field is refused.
- A body whose mean width is under a five-hundredth of its radius is refused. That's a strip some 800,000 times as long as it's wide.
- Only the outline meets the rock. A feature may stick out by up to half a radius, and goes behind the walls. One that's further out is refused. What sticks out from a whisker or another thin part turns with it, but doesn't stretch.
- The edge of the picture isn't a wall. A wall with neither `fill` nor `stroke` is unseen, but solid.
- Any `stroke` but `none`, spelled just so, counts as one. So an unfilled line with a `transparent` stroke is an unseen thin wall.
- A piece of a path that only moves and closes, such as `M5 5Z`, draws nothing. `M5 5h0` draws a dot.
- Any word is taken as a color's name, so a misspelled one is left to the viewer.

### The body
- Speed, softness and strength go by the character's radius, so a scene plays the same at any scale. There's no gravity and no friction.
- Bulk is measured to the outline itself, so a stroke adds nothing to it, and a wall's stroke takes nothing away. 100% is the first frame's outline, whose straight pieces stand in for the drawn curves.
- Parts that lie against each other stay about a hundredth of a radius apart, or as close as they were drawn. Parts that are drawn close together don't hinder a character that's away from rock.
- A character that's free of the rock, but is tangled and has stopped springing back, wriggles back through the shapes that got it there. It then holds its drawn shape, with no wobble, until it next meets rock.
- A whisker or another thin part that's still bent when the character is waiting or has arrived is put straight.

### Breaths
- A breath lets out 10 points of bulk, or what's left above the limit, and is never cut short.
- The emptier the character, the floppier it is. A thin part's limit on stretching shrinks with it.
- The character breathes in again as soon as it's moving or waiting, and no longer pinched. In a creep, it isn't moving if it's at rest with the rope half taut or more. Leaning on rock isn't a pinch, so one that waits that way may breathe in, and need more breaths afterward.
- Being clear of rock protects a character from beginning a breath or looking stuck. So that every scene ends, that lapses after a minute with no progress.

### The route and the endings
- If the route doesn't begin at the body's center, the character is first pulled straight to where it does.
- The body swings a little past the route's end or a stop's place, and back. If rock squeezes it out ahead of the pull, the pull catches up once it's free to move.
- It has arrived once its center is within about a third of a radius of the route's end, or up to 1.2 radii to one side of it, or has been squeezed out beyond it, with no rock in between. Only the center counts, since a route may be meant to end inside a gap, where the character then stays squeezed.
- Either ending plays for two and a half seconds more. If a stuck character's last heaves move it on or get it clear of the rock, however late, it stops looking stuck and the scene goes on.
- A stuck character may be slipping free as its time runs out, with rock undoing less than half the pull. It gets up to 240 more frames, which are dropped if rock takes hold again or it gets nowhere.

### Stops and creeps
- Points of the route tie for a stop's place if their distances from `at` are within a millionth of a radius. The limit of 300 seconds is on the times as they're written, to a billionth of a second.
- The pull moves in steps of a fortieth of a radius. Stops within one step are reached together, so none of them is while another is behind rock. The route's end counts among them.
- After a breath, a stop may be reached a frame sooner than the route's end would be.
- A stop that waits no frames and isn't late prints "waits 0 frames". It too begins the counts toward a stall afresh. Its last frame, from which the next `creep` is counted, is the one in which it's reached.
- A stretch has no length if it's within a millionth of a radius. Nor has the way to the route's start, if it's within one step, since nobody can draw a route from the body's exact center.
- A `creep` slows the pull if it's longer than the stretch would take in the same film with no rock, with its earlier waits and creeps. If rock hurries the character so that a shorter one would be beaten, the pull pauses a step short of the stop, which isn't a stall.
- However slow a creep is, the pull moves in every frame, so slowness is never taken for a stall or shown as a strain.
- In a creep the pull waits on a taut rope only if the character has met rock, and not for its own weight. So after a sharp turn, its center may be up to about half a radius from the stop that it reaches.

### What's saved
- Coordinates are saved to a ten-thousandth of a radius, or more finely if a hairline slot or a fine point needs it. The notes give places to a hundredth, or to a thousandth of a radius if that's finer.
- A run replaces the film in its folder, and removes a longer film's leftover frames. Runs that share a folder take turns to save. `breaths.json` is missing if a run was cut short while saving, and so is `preview.svg` unless every frame was saved.
