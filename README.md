# Don't Wake the Sleepwalker

Sleepwalkers wander onto an unfinished skyscraper all night. You and your friends work three tower cranes, and swing girders under their feet just in time to get them to bed. A net catches the rest. It's a TCP server, and any line-by-line client can play.

    stet build
    tmp/main --listen 127.0.0.1:9000
    nc 127.0.0.1 9000

`--tick 2s` makes each game second last two real ones, and `--seed 1` fixes which doors the sleepers take. Nothing is saved.

The server is for a friendly crew. It has no passwords and no limit for each address, so one person could take every place, flood the crew from them, or hold every cab.

## Your first sleeper
Give your name, and you'll see the site from above. Each girder shows its level. Mo is about to walk along row 3 and off the `!`:

        a  b  c  d  e  f  g  h  i  j  k  l
     3 =3>=3>=3>=3>=3! .  .  . =3==3==3=z3z
     4  .  .  . ### .  .  .  .  .  .  .  .
     5  .  .  .  . -5-(A)-5- .  .  . -5-(B)

Climb into crane A, and put its girder in the gap. The reply tells you at once whether that will work:

    crane a
    * ann takes crane A.
    to g3, level 3
    * ann: crane A will be at g3 level 3 east-west in 9s.
      Mo, due at a3 level 3 in 15s: boards A in 30s, reaches the bed at l3 in 48s

## Your first ride
The other three doors need more than a bridge. On a fresh server with `--seed 1`, Otto comes out at w3 on level 5, and his bed is two levels down. So crane C has to meet him, wait until he's aboard, and lower him. The cue `wait rider` does the timing for you.

Try the plan before you take a cab, while time stands still. A trial changes nothing, and only you see it:

    try c to q3, wait rider, lower 2
    If so, crane C will be at q3 level 3 east-west in 132s.
      Mo, due at a3 level 3 in 15s: FALLS off e3 in 30s
      Otto, due at w3 level 5 in 111s: boards C in 126s, reaches the bed at l3 in 144s

That gets Otto to bed, so type `go`, which gives crane C the orders that you just tried:

    go
    * ann: crane C will be at q3 level 3 east-west in 132s.
      Mo, due at a3 level 3 in 15s: FALLS off e3 in 30s
      Otto, due at w3 level 5 in 111s: boards C in 126s, reaches the bed at l3 in 144s

You're still in no cab, so time still stands still. Take crane A, which starts the clock, and bridge Mo's gap. Crane C will see to Otto without you. A minute later, Enter shows what C has left to do:

      will be at q3 level 3 east-west in 72s
      orders: wait rider, lower 2

For the last two doors, try two cranes' girders end to end, and a turn with the rider aboard.

## How to play
- A sleeper steps straight ahead every 3 seconds, even while riding, and turns right at a bump. They cross between girders only where two ends meet on one level.
- A crane's orders queue up: `swing left 2`, `extend`, `retract`, `raise`, `lower 2`, `turn right`, `to g3`, `level 3`, `wait 5` and `drop`. `stop` forgets them.
- A load has to stay on the map. `to` doesn't steer, so a swing that would take the load off the map stops at "its limit", even if the goal is free. Crane A's `to b12, to b2` stops at b12, but `to b12, retract, to b2` gets there.
- A cue holds back the orders behind it: `wait rider` until a sleeper is on your girder, `wait clear` until nobody is, and `wait crane b` until B has no orders left. Cranes can't wait for each other in a circle.
- `try a to g3, level 3` shows the reply that crane A's operator would get for those orders. Anyone can try any crane.
- `go` gives the orders of your latest trial to the crane that it named, once. It works from any cab or none, and leaves you where you are. It's refused while someone else is working that crane.
- If your orders change another crane's forecast, they still stand, and everyone is told: `! That changes crane C: it will STOP short of…`
- Everyone is also warned of each sleeper who was going to reach a bed and now isn't, or who now falls within 9 seconds and wasn't going to fall that soon: `! Otto, due at w3 level 5 in 111s: FALLS off s3 in 126s`. That covers those who are out, the next to come, and each later one who was to board a crane while it had orders. The orders still stand, and a trial shows you the same warnings.
- Lowering is slow and silent. A `drop` is instant, but its bang makes nearby sleepers restless, and a second bang wakes them.
- Enter shows the site, and `watch` shows it at every footstep. `say` talks to the crew, and `help` explains the rest.
- A crane carries on when you leave its cab, so one player can work all three. Time stands still while every cab is empty, so the night is still there after everyone has gone.

NOTES.md has the finer rules.

## What's proved, and what's only tested
Proved, of the site:
- No girder or cable is ever inside another girder, a column, a mast or a bed. Every sleeper stands on a girder, and is never inside any of those four or on the same spot as another sleeper.
- A load moves only if the space that it, its cable and its riders sweep is free. Otherwise nothing moves.
- At each step, a sleeper walks one square straight ahead, turns right because something is in the way, gets into a bed or falls. They fall only if no girder or bed is ahead on their own level.
- A sleeper walks ahead exactly when there's room, and either their own girder goes on or its end meets the end of another on the same level.
- When a load moves, its riders keep their spots on it and turn with it. No other girder or sleeper moves.

Proved, of each second of a night:
- Each crane works once, from A to C. Its hook goes sideways by one square at most, and only to a square in its reach. A crane with no orders moves nothing. Nor does one that's blocked, which forgets all its orders.
- A crane gets past a cue only if that's met as its turn starts, with the orders before it done. It then works on the next order in that same turn. At a cue that isn't met, it does nothing.
- A `to` or `level` that's already met never uses a turn that another order could have had, and never keeps a crane busy after the order before it.
- Cranes never wait for each other in a circle, counting every `wait crane` that's queued.
- In every third second and in no other, each sleeper who's out takes exactly one step, after the cranes have worked.
- Until dawn, nobody is kept indoors when they're next and due, unless every doorway is blocked.
- A load that comes down two levels or more in one second makes a bang. A `drop` of one level bangs too, but that's only tested.
- Every sleeper in a bang's range hears it once, and no other does. It wakes those who are restless, and makes the others restless for 30 seconds without moving or turning them.
- Those walking, in bed and in the net add up to those who came, and nobody is out twice. A sleeper who steps off the girders is in bed if a bed was ahead on their level, and in the net if not. The score goes up by one for each sleeper who's reported in bed or in the net, and dawn leaves nobody out.

Proved, of the players:
- Nobody sits in two cabs. While you stay connected, whatever others type and whoever comes or goes, you keep yours for 120 game seconds after you climbed in or last gave an order. After that, anyone may take it.
- In those 120 seconds, nobody else can give your crane an order or a `stop`, even with `go`. They can still block it with another crane, and it then forgets its orders.
- Your valid orders are queued on the crane that you sit in. They're refused only if they're too many, are out of reach or would make a circle. Only `go` can give orders to another crane. No command changes anything in the night but the cranes' orders.
- An accepted `go` gives just the orders of your latest accepted trial, with any `stop`, to the crane that it named, and uses the trial up. It doesn't change who sits where. If you're in a cab, it restarts your 120 seconds, and it never restarts anyone else's.
- A `go` is refused only if you have no trial, someone else is working that crane, or the orders would be refused there. It then changes nothing.
- Your trial is kept until you make another, use it or disconnect. Nothing that anyone else does changes it, and nor does a tick or a new night.
- A trial changes nothing in the night, the cabs or anyone's 120 seconds, and nobody else is told of it.
- Given the forecasts from before and after a line, each covered sleeper who had a bed in the first and ends anywhere else in the second is picked for a warning. Nobody who'll reach a bed is. Making the forecasts and telling everyone are only tested, and so is the warning of a fall within 9 seconds.
- The text of a `say`, not counting the name in front, is never longer than the line that was typed.
- Each tick of the clock moves the night, and everyone's 120 seconds, on by one second, unless every cab is empty. Nothing else makes time pass.

Checked as it runs: that the building's plan has nothing inside anything else, as each night begins.

Only tested:
- That nothing panics or loops forever. The proofs cover the calls that return, and a panic in a tick would end the server.
- That a flood of chat doesn't disconnect you, as long as you read as fast as it comes. A full site's chat can send about 250 KB a second. Measured by hand, its trials and `go`s can send about twice that.
- The shapes of sweeps, and how distances and turns are measured. These are compared with a separate model made of cubes.
- The cranes' timing and routes, where a drop ends, when sleepers are due, which door they take, and who steps first. Whole nights, with crowds out and all three cranes at work, are compared with a separate model at every second.
- That the projected footsteps come true. They're compared with the real night and with that model.
- That a trial gets just the reply or refusal that its orders would. The two are compared all through random nights.
- That a `go` gets just the reply or refusal that its orders would get in that crane, and that everyone else hears the same. Those are compared through random play too.
- What a reply foretells: how a crane ends, its bang, its later riders, and the warnings about other cranes and about sleepers.
- That a line is read as the right command and run under its sender's name, that a refused one changes nothing, that a trial is forgotten however its connection ends, and that ticks come as often as `--tick` says.
- That every line is paced, however its connection ends.
- The pace of later nights, the map, the messages and the connections, including their limits, races between players and a full site of 256.

## The code
The rules use no ports. They build up from `space`, `girder` and `site` through `jib`, `crane` and `layout` to `night` and `forecast`. `map`, `words`, `board` and `reply` show them, `command` reads what players type, and `game` joins those to `cabs` and `crew`. `talk` handles one connection.

The two models are in `model.tests` and `night_model.tests`. They repeat the building's plan and the rules' numbers on purpose, as some claims do, so a change to a rule has to be made there too.
