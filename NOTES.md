# Notes

## Open questions about the spec
SPEC.md is a brief, so these were decided here. The owner may want them otherwise.
- **Which way does a sleeper turn at a bump?** Always a quarter turn to their right.
- **What does a disturbed sleeper do?** One hard landing makes them restless, and a second one while they're restless wakes them. Noise never turns them, since only a bump may.
- **When do ends meet?** When the end squares touch in a line or at a corner. Girders that lie side by side, or in a T, don't meet, and a sleeper bumps into the other one.
- **Can a sleeper fall onto a lower girder?** No. That would be crossing at different heights, so the net catches them.
- **Do jibs collide?** No, they pass above everything. Girders, cables and riders do.

## Rules that must always hold
1. Nothing ever hits anything: a crane stops before its girder, its cable or its rider would touch steel, a cable or a sleeper.
2. A sleeper walks straight ahead, and turns only at a bump.
3. A sleeper crosses between girders only where their ends meet at the same height.
4. A rider stays on the same spot of their girder however it moves, and nobody else is moved.
5. Every sleeper is counted once: still walking, in bed, or in the net.
6. The projected footsteps are what will happen, unless somebody gives a new order.
7. Nobody else can drive my crane while I'm at work in its cab. I can be relieved only after 120 game seconds without an order.
