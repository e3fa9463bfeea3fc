# Notes

## Open questions
- The spec doesn't name a formation. Every dance here is duple improper, with a single progression. Becket dances and waves are left out.
- The spec doesn't say what dancers do with a figure that they can't reach. Here they stand still through it, and the verdict comes from where that leaves them.
- The spec doesn't say what follows a round that doesn't progress. Here the walk-through stops after that round, since there are no new hands fours to take.

## Rules that must always hold
1. I'm told that my dance progresses exactly when everyone ends one place along, on the side where they began, next to new neighbors.
2. What I watch is what was judged: nobody jumps, and no two dancers end up on one spot.
3. If a figure needs a busy hand or someone out of reach, I'm told the beat and the dancers.
4. If a figure is rushed, drags or runs across a phrase, or the dance doesn't fit the tune, I'm told.
5. No warning ever stops me from editing or saving.
6. A couple that reaches the end waits out one round, crosses over and comes back in the other way.
7. A card that I saved opens as the same dance, and my work isn't thrown away unless I say so.
