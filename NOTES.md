# Notes

## Rules that must always hold
Each numbered line must always hold. The lines beneath one are its finer points.

1. Nothing ever hits anything: a crane stops before its girder, its cable or its rider would touch steel, a cable or a sleeper.
   - Jibs pass above everything. A turn needs the 3 by 3 squares around the hook, and a diagonal move needs the squares on both sides of it.
   - A crane that's stopped by something forgets its other orders.
2. Every sleeper who's out takes exactly one step every 3 seconds. They walk straight ahead, and turn only at a bump.
   - In each second the cranes move first, A to C, and then the sleepers, earliest first. So a girder that arrives with the footstep is in time.
   - A sleeper fills the level above their girder. They duck past cables, and bump into each other.
3. A sleeper crosses between girders only where their ends meet at the same height.
   - Two ends meet when their squares touch in a line or at a corner. Girders that lie side by side, or in a T, don't meet, and a sleeper bumps into the other one.
   - A sleeper who steps off falls to the net, and never onto a lower girder.
4. A rider stays on the same spot of their girder however it moves, and nobody else is moved.
5. Every sleeper is counted once: still walking, in bed, or in the net.
6. Sleepers keep coming all night. One who's due stays indoors only while every doorway is blocked.
   - A sleeper whose doorway is blocked takes the next clear one, clockwise, and the forecast names it. The cranes can block two of the four at most.
7. A bang reaches every sleeper in its range, and no others.
   - It's heard 2 squares from the hook, and 2 more for each level fallen, at any height. A sleeper stays restless for 30 seconds.
8. The projected footsteps are what will happen, unless somebody gives a new order.
9. Nobody else can drive my crane while I'm at work in its cab. I can be relieved only after 120 game seconds without an order.
   - Climbing into a cab, even my own, starts those seconds again. So does my accepted `go`, whichever crane it's for. Looking, talking, a trial, a refused line or my crane's waiting doesn't.
   - Once they're up, someone else's `go` for my crane is accepted. I keep my seat, and my seconds don't start again.
10. A trial tells me exactly what giving those orders at that moment would. It changes nothing in the game but what my own `go` will give, so nobody else's trial changes that.
    - My latest accepted trial is kept, even into the next night, until I use it or disconnect.
11. An accepted `go` gives just the line that I last tried, once, to the crane that I tried it on.
    - It has to be alone on its line. It's answered as its orders would be in that crane now, so it may be refused though the trial wasn't, and it then changes nothing. Someone else's working the crane is the reason that's given first.
12. An order behind a cue never starts before the cue is met, and isn't held back once it is. Cranes never wait for each other in a circle.
    - A cue is looked at only as its crane's turn starts, once the orders before it are done. If it's met, the next order starts in that second. So `raise, wait clear` ends in its fourth second. A crane that waits for an earlier letter starts in the second that the other ends, and one that waits for a later letter starts in the next.
    - A line is refused if it would have a crane wait for itself, directly or through others, counting every `wait crane` that would then be queued anywhere. That reason is given ahead of too many orders or a square out of reach.
13. A `to` or `level` that's already met takes no time, whatever order came before it. The exception is a crane that's given nothing else, as in `level 5` or `stop, level 5`, which ends in its next turn.
    - That crane's forecast says 1s, and an earlier letter that waits for it starts a second later. An order behind the met one loses no time.
14. No order costs a covered sleeper their bed without everyone being warned. Those covered are the ones who are out, the next to come, and each later one who was to board any crane while it had orders.
    - A line's warnings come straight after its own forecast. First come the other cranes whose forecasts are now worded differently, from A to C, which leaves out one that "will be busy for the rest of the night" either way. Then come the sleepers, once each, soonest to end first. Whoever gave the line isn't shown those sleepers again in the indented lines.
    - A fall that was already within 9 seconds gets no second warning if a line brings it sooner.
15. Every line that a connection sends is paced, whatever it says and however the connection ends.
    - A line's pause is 20 ms, and 1 ms for each byte up to 400, so a connection sends about 1 KB a second. It never delays what the connection is sent.
    - A connection that ends keeps its place until its last pause is over. If it hung up, it keeps its name and cab until then as well.
    - The pace is for each connection, and nothing limits how fast players clock in. A client that takes a new name each time, and hangs up without waiting for the close, holds many places at once and can send everyone about 160 KB a second.

## Other rules that a player would notice
Cranes:
- A hook reaches the squares that are 2 to 5 from its mast, counting a diagonal as one. Levels go from 1 to 7. A load keeps its compass direction as it swings, and only `turn` spins it.
- `to` retracts first, swings the shorter way around (to the right in a tie), and extends whenever swinging would bring the hook no nearer. From a ring's corner it extends diagonally, so it may pass a square beyond its goal, or be stopped there. If that would take the load off the map and the goal is the next square, `to` moves straight onto the goal, in one second.
- A drop ends where an end of the load meets a girder or a bed, or just above whatever is beneath, and the crane's other orders go on.
- A crane holds 32 orders, cues included. A count is at most 99, and a cue takes none. A line with a bad order in it is refused whole.

Forecasts:
- A crane "will still be waiting" if the night will end with a cue first in its queue. However it ends, its forecast adds the BANG of the first drop that will land tonight with orders behind it.
- The board, the map and the warning 9 seconds before a fall cover the sleepers who are out and the next to come. A reply to orders adds each later one who will board that crane while it has orders, soonest to end first. A crane that ends in the second that they board has none by then. A sleeper's line names the first crane that they'll board, which may be another.

Nights:
- A bed takes any number of sleepers, from any side, on its own level.
- A night lasts 360 seconds, or until its last sleeper is counted. Anyone still out at dawn goes to the net. The cranes are then parked and lose their orders, but keep their operators.
- Sleepers come every 48 seconds at first. That shrinks by 9, down to 12, after a night when more got to bed than to the net, and otherwise grows back by 9.

Connections:
- A name is 1 to 16 letters or digits, shown in lower case, and has to be given within a minute of connecting, however many tries that takes.
- A line that isn't UTF-8, or has a control character in it, is refused.
- The site holds 256 connections. A line over 400 bytes, counting any `try` before its orders, ends its connection, and so does not reading for a minute or falling 256 KB behind.
