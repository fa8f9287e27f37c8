# Notes

## Open questions about the spec
- **What does the illustrator hand over?** SPEC.md names no format. It's one JSON file whose shapes are SVG path data, which drawing programs can copy out.
- **Is "the chosen limit" an area or a width?** It's an area: the least percentage of the outline's original area that the character may keep.
- **Does the character breathe in again?** SPEC.md only says that it wobbles back into shape. It does, as soon as it's moving and no longer pinched.

## Rules that must always hold
1. My character never shrinks beyond the limit that I chose.
2. It breathes out only after it has stopped getting anywhere, and keeps its bulk until then.
3. Its face stays on: every facial point rides the same triangle in every frame.
4. It never goes through rock.
5. Every scene ends, and a gap that it can't pass ends the scene with it visibly stuck.
6. Every breath is noted, with where it was needed.
7. Once it's through and has room, it wobbles back to the shape that I drew.
