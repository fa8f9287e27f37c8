# Notes

## Open questions about the spec
None.

## Rules that must always hold
1. What I see of my character never covers less than the limit that I chose.
2. It breathes out only after it has stopped getting anywhere, and keeps its bulk until then.
3. Its face stays on: every facial point rides the same triangle in every frame.
4. It never passes through itself or through rock.
5. Every scene ends, and playing on adds 240 frames at most. A gap that it can't pass ends the scene with it visibly stuck.
6. Every breath is noted, with where it was needed.
7. Once it's through and has room, it wobbles back to the shape that I drew, and is never left tangled without my being told.
8. A film that says only "arrived" ends with my character in shape, and one that says "still out of shape" doesn't.
9. The preview and the notes describe exactly the frames beside them. The preview shows every part of frame n from n/24 seconds to (n+1)/24, and only then.
10. A folder that has `breaths.json` holds one whole film. It needn't survive a power cut, so nothing is synced.
11. No breath begins in a wait, or sooner because of one. Waiting never counts toward a stall.
12. It never goes past a stop before its time. Stops are reached in order, once each, and wait exactly as the notes say.
13. A stretch that has a length never takes less time than its `creep`.
14. A scene with no `creep` keeps its frames, notes and printed lines.
15. In a scene with no rock, a `creep` that's no longer than its stretch would take without it changes nothing, and a longer one never gets there sooner.
16. It never breathes out or ends stuck unless rock is keeping it from going on.
17. A thin part stretches by about half at most, even when it's caught on rock.
18. All of these hold in the waiting and creeping frames too.

## Other rules that a user would notice
- Bulk is measured to the outline itself, so a stroke adds nothing to it, and a wall's stroke takes nothing away. 100% is the first frame's outline, whose straight pieces stand in for the drawn curves.
- The character breathes in again as soon as it's moving or waiting, and no longer pinched. In a creep, it isn't moving if it's at rest with the rope half taut or more.
- Before a breath it has to come to rest, with its center within 0.15 radii of one spot for 18 frames. One that swings about on a snag breathes out anyway, after five seconds with no progress.
- A breath lets out 10 points of bulk, or what's left above the limit, and is never cut short.
- The emptier the character, the floppier it is. There's no gravity and no friction.
- Speed, softness and strength go by the character's size, so a scene plays the same at any scale. Its *radius* is that of a disc with its area.
- If the route doesn't begin at the body's center, the character is first pulled straight to where it does.
- It has arrived once its center is within about a third of a radius of the route's end, or up to 1.2 radii to one side of it, or has been squeezed out beyond it, with no rock in between. Only the center counts, since a route may be meant to end inside a gap. An end that's on or in the rock needs no such clear line. If the end is inside a gap, it stays squeezed there.
- The body swings a little past a stop's place and back, as it does at the route's end. If rock squeezes it out ahead of the pull, the pull catches up once it's free to move.
- The pull moves in steps of a fortieth of a radius. Stops within one step are reached together, so none of them is while another is behind rock. The route's end counts among them.
- After a breath, a stop may be reached a frame sooner than the route's end would be.
- A waiting character that only leans on rock isn't pinched, so it may breathe in, and need more breaths afterward.
- A stop that waits no frames and isn't late prints "waits 0 frames". It too begins the counts toward a stall afresh.
- However slow a creep is, the pull moves in every frame, so slowness is never taken for a stall or shown as a strain.
- The last frame at a stop that waits no frames is the one in which it's reached. A `creep` is counted from there.
- A stretch has no length if it's within a millionth of a radius. Nor has the way to the route's start, if it's within one step, since nobody can draw a route from the body's exact center.
- A `creep` slows the pull if it's longer than the stretch would take in the same film with no rock, with its earlier waits and creeps. If rock hurries the character so that a shorter one would be beaten, the pull pauses a step short of the stop, which isn't a stall.
- In a creep the pull waits on a taut rope only if the character has met rock, and not for its own weight. So after a sharp turn, its center may be up to about half a radius from the stop that it reaches.
- Points of the route tie for a stop's place if their distances from `at` are within a millionth of a radius. The limit of 300 seconds is on the times as they're written, to a billionth of a second.
- Either ending plays for two and a half seconds more. If a stuck character's last heaves move it on or get it clear of the rock, however late, it stops looking stuck and the scene goes on.
- A stuck character may be slipping free as its time runs out, with rock undoing less than half the pull. It gets up to 240 more frames, which are dropped if rock takes hold again or it gets nowhere.
- After a frame in which it's over 0.03 radii from all rock, it neither begins a breath nor looks stuck. So that every scene ends, that lapses after a minute with no progress.
- If an arrived character is then out of shape, the film plays on, and ends as soon as it has been in shape for 24 frames running. If 240 added frames wouldn't achieve that, none are added.
- Parts that lie against each other stay about a hundredth of a radius apart, or as close as they were drawn. Parts that are drawn close together don't hinder a character in the open.
- A character that's clear of the rock, but is tangled and has stopped springing back, wriggles back through the shapes that got it there. It then holds its drawn shape, with no wobble, until it next meets rock. The wriggle needs room for those shapes.
- A thin part's limit on stretching shrinks with the character as it breathes out.
- A whisker or another thin part that's still bent when the character is waiting or has arrived is put straight.
- Coordinates are saved to a ten-thousandth of a radius, or more finely if a hairline slot or a fine point needs it. The notes give places to a hundredth, or to a thousandth of a radius if that's finer.
- Only the outline meets the rock. A feature may stick out by up to half a radius, and goes behind the walls. One that's further out is refused. What sticks out from a whisker or another thin part turns with it, but doesn't stretch.
- The edge of the picture isn't a wall. A wall with neither `fill` nor `stroke` is unseen, but solid. Any `stroke` but `none`, spelled just so, counts as one, so an unfilled line with a `transparent` stroke is an unseen thin wall.
- A piece of a path that only moves and closes, such as `M5 5Z`, draws nothing. `M5 5h0` draws a dot.
- Any word is taken as a color's name, so a misspelled one is left to the viewer.
- Numbers in a scene are at most 1,000,000 in size, and the radius is from 0.01 to 1,000,000, or rounding would swamp the physics. An unknown field is refused.
- A body whose mean width is under a five-hundredth of its radius is refused. That's a strip some 800,000 times as long as it's wide.
- A route that's over 500 radii long, counting the way to its start, is refused.
- A run replaces the film in its folder, and removes a longer film's leftover frames. Runs that share a folder take turns to save. `breaths.json` is missing if a run was cut short while saving, and so is `preview.svg` unless every frame was saved.
