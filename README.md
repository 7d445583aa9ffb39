# Don't Wake the Sleepwalker

This is a game for a few friends, played by typing. Sleepwalkers wander onto an unfinished skyscraper all night. You work three tower cranes, and swing girders under their feet just in time to get them to bed. A net catches the rest. The program is the game's TCP server, and any line-by-line client can play.

## Running a server
Build the server and start it:

    stet build
    tmp/main --listen 127.0.0.1:9000 --seed 1

Each player then connects from another terminal, and has a minute to type a name:

    nc 127.0.0.1 9000

`--seed 1` fixes which doors the sleepers take, so that you see what's shown below. Leave it out to get other doors each time. Add `--tick 2s` to make each game second last two real ones. Nothing is saved when the server stops.

The server is for a friendly crew. It has no passwords and no limit for each address, so one person could take every place, flood the crew from them, or hold every cab.

## Your first sleeper
Give the name `ann`, and you'll see the whole site from above:

        a  b  c  d  e  f  g  h  i  j  k  l  m  n  o  p  q  r  s  t  u  v  w
     1
     2  .  .  .  .  .  .  .  .  .  .  .  .  .  .  .  .  .  .  .  .  .  .  .
     3 =3>=3>=3>=3>=3! .  .  . =3==3==3=z3z=3==3==3= .  .  . =5==5==5==5==5=
     4  .  .  . ### .  .  .  .  .  .  .  .  .  .  .  .  .  .  .  .  .  .  .
     5  .  .  .  . -5-(A)-5- .  .  . -5-(B)-5- .  .  .  .  .  .  .  .  .  .
     6  .  .  .  .        .  .  .  .  .     .  . |3| .  .        .  .  .  .
     7  . z4z .  .    [A] .  .  . z2z . [B] .  . |3| .  . [C]    .  . ### .
     8  .  .  .  .        .  .  . |2| .     .  . |3| .  .        .  .  .  .
     9  .  .  . |4| .  .  .  .  . |2| .  .  .  .  .  . -5-(C)-5- .  .  .  .
    10  .  .  . |4| .  .  .  .  . |2| .  .  .  .  .  .  .  .  .  .  .  .  .
    11  .  .  . |4| .  .  .  . ###=2==2==2= .  .  .  .  .  . =2==2==2==2==2=
    12  .  .  . |4| .  .  .  .  .  .  .  .  .  .  .  .  .  .  .  .  .  .  .
    13          |4|

Each girder shows its level, and `-5-(A)-5-` is the one that hangs from crane A. The first sleeper, Mo, will walk along row 3 and fall at the `!`, short of the bed at `z3z`.

Time stands still until someone climbs into a crane's cab, so there's no hurry. In these examples, you type what follows the `>`. First try putting crane A's girder in the gap. A trial only tells you what would happen:

    > try a to g3, level 3
    If so, crane A will be at g3 level 3 east-west in 9s.
      Mo, due at a3 level 3 in 15s: boards A in 30s, reaches the bed at l3 in 48s

That gets Mo to bed, so type `go`, which gives the crane the orders that you just tried:

    > go
    * ann: crane A will be at g3 level 3 east-west in 9s.
      Mo, due at a3 level 3 in 15s: boards A in 30s, reaches the bed at l3 in 48s

Now climb into a cab to start the clock, and watch for 48 seconds:

    > crane a
    * ann takes crane A.
    * Crane A is still, at g3 level 3 east-west.
    * Mo drifts out of the north-west door at a3, on level 3.
    * Mo steps onto A's girder.
    * Mo curls up in the bed at l3. Zzz.

While you're in a cab, you can give that crane orders directly, as in `raise 2`.

## Your first ride
The other three doors need more than a bridge. Otto comes out at w3 on level 5, and his bed is two levels down. So crane C has to meet him, wait until he's aboard, and lower him. The cue `wait rider` does the timing for you.

Stop the server with Ctrl-C, start it again, and connect as before. Then give crane C its orders:

    > try c to q3, wait rider, lower 2
    If so, crane C will be at q3 level 3 east-west in 132s.
      Mo, due at a3 level 3 in 15s: FALLS off e3 in 30s
      Otto, due at w3 level 5 in 111s: boards C in 126s, reaches the bed at l3 in 144s
    > go
    * ann: crane C will be at q3 level 3 east-west in 132s.
      Mo, due at a3 level 3 in 15s: FALLS off e3 in 30s
      Otto, due at w3 level 5 in 111s: boards C in 126s, reaches the bed at l3 in 144s

Bridge Mo's gap and take a cab, as you did before. Crane C will see to Otto without you, and after 144 seconds you'll be told:

    * Otto curls up in the bed at l3. Zzz.

For the last two doors, try two cranes' girders end to end, and a turn with the rider aboard.

## How to play
- A sleeper steps straight ahead every 3 seconds, even while riding, and turns right at a bump. They cross between girders only where two ends meet on one level.
- A crane's orders queue up. You can give it orders such as `swing left 2`, `extend`, `retract`, `raise`, `lower 2`, `turn right`, `to g3`, `level 3`, `wait 5` and `drop`, with commas between them. `stop` makes it forget them.
- A load has to stay on the map. `to` doesn't steer, so a swing that would take the load off the map stops at "its limit", even if the goal is free. Crane A's `to b12, to b2` stops at b12, but `to b12, retract, to b2` gets there.
- A cue holds back the orders behind it: `wait rider` until a sleeper is on your girder, `wait clear` until nobody is, and `wait crane b` until B has no orders left. Cranes can't wait for each other in a circle.
- `try a to g3, level 3` shows the reply that crane A's operator would get for those orders. Anyone can try any crane, and nobody else sees the trial.
- `go` gives the orders of your latest trial to the crane that it named, once. It works from any cab or none, and leaves you where you are. It's refused while someone else is working that crane.
- If your orders change another crane's forecast, they still stand, and everyone is told: `! That changes crane C: it will STOP short of…`
- Everyone is also warned of each sleeper who was going to reach a bed and now isn't, or who now falls within 9 seconds and wasn't going to fall that soon: `! Otto, due at w3 level 5 in 111s: FALLS off s3 in 126s`. That covers those who are out, the next to come, and each later one who was to board a crane while it had orders. The orders still stand, and a trial shows you the same warnings.
- Lowering is slow and silent. A `drop` is instant, but its bang makes nearby sleepers restless, and a second bang wakes them.
- Enter shows the site, and `watch` shows it at every footstep. `say` talks to the crew, and `help` explains the rest.
- A crane carries on when you leave its cab, so one player can work all three. Time stands still while every cab is empty, so the night is still there after everyone has gone.

NOTES.md has the finer rules.

## What's proved, and what's only tested
The compiler proves these for every input:
- **Nothing collides.** No girder, cable or sleeper is ever inside a girder, a column, a mast or a bed, and no two sleepers share a spot. A load moves only if its whole way is free, and takes just its own riders along.
- **Sleepers keep their habits.** Each stands on a girder, and steps once every third second, straight ahead. They turn right only at a bump, cross only where two ends meet on one level, and fall only if no girder or bed is ahead.
- **Everyone is counted once,** as walking, in bed or in the net, and dawn leaves nobody out. Until then, the next who's due stays in only if every doorway is blocked.
- **Cranes take turns,** from A to C. A hook goes sideways by one square a second at most, within its reach. A blocked crane moves nothing and forgets its orders.
- **Cues hold orders back** just until they're met as a turn starts, and cranes never wait in a circle. A `to` or `level` that's met never takes a turn from another order.
- **A bang reaches just those in its range.** It wakes the restless, and makes the others restless for 30 seconds. A fall of two levels or more always bangs.
- **Your cab is yours** while you stay connected, for 120 game seconds after you climb in or give an order. Nobody else can take it or give its crane orders until then, though they can still block it with another crane.
- **Your orders go to the crane that you sit in,** and are refused only if they're too many, are out of reach or would make a circle. Only a tick makes time pass, and only while someone is in a cab.
- **A trial is private,** and changes only what your own `go` will give. `go` gives just your latest accepted trial, once, to the crane that it named, unless someone else is working the crane or its orders would be refused there.
- **No lost bed is missed.** Given the forecasts from before and after a line, each covered sleeper who loses their bed is picked for a warning, and nobody who'll reach one is.
- **Chat isn't amplified.** The text of a `say` is never longer than the line that was typed.

The building's plan is checked for overlaps as each night begins.

These are only tested:
- **Panics and endless loops** aren't ruled out, since the proofs cover the calls that return. A panic in a tick would end the server.
- **Movement and timing** are compared with separate models, through whole nights. That covers the shapes of sweeps, distances, routes, where a drop ends, the bang of a one-level drop, when and where sleepers come out, and who steps first.
- **Forecasts and warnings** are compared with what then happens. That covers making the forecasts, telling everyone, and the warning of a fall within 9 seconds. Tests also check that a trial or a `go` gets the reply that its orders would.
- **Commands and connections** are tested by playing the server. That covers reading each line as the right command from the right player, and that a refused one changes nothing. It also covers pacing, limits, races, hang-ups, the clock, later nights, the map and a full site of 256.
- **A flood of chat** doesn't disconnect you, as long as you read as fast as it comes. A full site's chat can send about 250 KB a second. Measured by hand, its trials and `go`s can send about twice that.

## The code
The rules use no ports. They build up from `space`, `girder` and `site` through `jib`, `crane` and `layout` to `night` and `forecast`. `map`, `words`, `board` and `reply` show them, `command` reads what players type, and `game` joins those to `cabs` and `crew`. `talk` handles one connection, and `pace` gives each of its lines a pause.

`stet prove` proves the claims, and `stet test --scripts` runs the tests. A module's tests are beside it, and those that play the whole server are in `src/scenes/`, by subject. The two models are in `model.tests` and `night_model.tests`. They repeat the building's plan and the rules' numbers on purpose, as some claims do, so a change to a rule has to be made there too.
