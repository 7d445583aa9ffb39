# Don't Wake the Sleepwalker

Sleepwalkers wander onto an unfinished skyscraper all night. You and your friends work three tower cranes, and swing girders under their feet just in time to get them to bed. A net catches the rest. It's a TCP server, and any line-by-line client can play.

    stet build
    tmp/main --listen 127.0.0.1:9000
    nc 127.0.0.1 9000

`--tick 2s` makes each game second last two real ones, and `--seed 1` fixes which doors the sleepers take. There are no passwords, and nothing is saved.

## Your first sleeper
Give your name, and you'll see the site from above. Each girder shows its level. Mo is about to walk along row 3 and off the `!`:

        a  b  c  d  e  f  g  h  i  j  k  l
     3 =3>=3>=3>=3>=3! .  .  . =3==3==3=z3z
     4  .  .  . ### .  .  .  .  .  .  .  .
     5  .  .  .  . -5-(A)-5- .  .  . -5-(B)

Climb into crane A, and put its girder in the gap. The reply tells you at once whether that will work:

    crane a
    * ann takes crane A.
    to g3, level 3
    * ann: crane A will be at g3 level 3 east-west in 9s.
      Mo, due at a3 level 3 in 15s: boards A in 30s, reaches the bed at l3 in 48s

The other three doors need more than a bridge. Try a lift, two cranes' girders end to end, and a turn with the rider aboard.

## How to play
- A sleeper steps straight ahead every 3 seconds, even while riding, and turns right at a bump. They cross between girders only where two ends meet on one level.
- A crane's orders queue up: `swing left 2`, `extend`, `retract`, `raise`, `lower 2`, `turn right`, `to g3`, `level 3`, `wait 5` and `drop`. `stop` forgets them.
- Lowering is slow and silent. A `drop` is instant, but its bang makes nearby sleepers restless, and a second bang wakes them.
- Enter shows the site, and `watch` shows it at every footstep. `say` talks to the crew, and `help` explains the rest.
- A crane carries on when you leave its cab, so one player can work all three. Time stands still while every cab is empty.

NOTES.md has the finer rules.

## What's proved, and what's only tested
Proved:
- No girder or cable is ever inside another girder, a column, a mast or a bed. Every sleeper stands on a girder, and is never inside any of those four or on the same spot as another sleeper. The building's starting plan is checked as each night begins.
- A load moves only if the space that it, its cable and its riders sweep is free. Otherwise nothing moves.
- A sleeper's step goes one square straight ahead on the same level, or turns them right because something is there, or takes them off the site. They change girders only from an end to an end.
- When a load moves, its riders keep their spots on it and turn with it. No other girder or sleeper moves.
- Noise never moves or turns a sleeper who sleeps on, and wakes only one who's already restless.
- Those walking, in bed and in the net add up to those who came.
- Nobody sits in two cabs, or takes a cab from someone who was at work there in the last 120 seconds.

Only tested:
- The shapes of cables, sleepers and sweeps, and exactly which ends meet. These are compared with a separate model made of cubes.
- That the projected footsteps come true, and that each sleeper is counted under the right fate.
- The cranes' timing, routes and drops, and that a player's orders go to their own crane.
- The map, the commands and the connections, including races between players and a full site of 256.

## The code
The rules use no ports. They build up from `space`, `girder` and `site` through `jib`, `crane` and `layout` to `night` and `forecast`. `map`, `words` and `board` show them, `command` reads what players type, and `game` joins those to `cabs` and `crew`. `talk` handles one connection.
