# Notes

## Open questions about the spec
These were decided here. The owner may want them otherwise.
- **Should the site limit how fast players clock in?** It doesn't, since the pace is for each connection. A client that takes a new name each time, and hangs up without waiting for the server to close, holds many places at once. It can still send everyone about 160 KB a second, much as a full site's chat can. Stopping that needs a limit for each address or for the site.
- **Is the crew warned when a fall that was already within 9 seconds comes sooner?** No. "Wasn't going to fall that soon" is read as "wasn't going to fall within 9 seconds", since the crew has had its warning of that sleeper.
- **Does a crane that's given nothing but a met `to` or `level` end at once?** No. With no order ahead of it, as in `level 5` or `stop, level 5`, it's looked at in the crane's next turn, like a cue. So the forecast says 1s, and an earlier letter that waits for that crane starts a second later. An order behind it loses no time.

## Rules that must always hold
1. Nothing ever hits anything: a crane stops before its girder, its cable or its rider would touch steel, a cable or a sleeper.
2. A sleeper walks straight ahead, and turns only at a bump.
3. A sleeper crosses between girders only where their ends meet at the same height.
4. A rider stays on the same spot of their girder however it moves, and nobody else is moved.
5. Every sleeper is counted once: still walking, in bed, or in the net.
6. The projected footsteps are what will happen, unless somebody gives a new order.
7. Nobody else can drive my crane while I'm at work in its cab. I can be relieved only after 120 game seconds without an order.
8. Every sleeper who's out takes exactly one step every 3 seconds.
9. A bang reaches every sleeper in its range, and no others.
10. Sleepers keep coming all night. One who's due stays indoors only while every doorway is blocked.
11. A trial changes nothing in the game but what my own `go` will give, and tells me exactly what giving those orders at that moment would.
12. An order behind a cue never starts before the cue is met, and isn't held back once it is.
13. Cranes never wait for each other in a circle.
14. An accepted `go` gives just the line that I last tried, once, to the crane that I tried it on.
15. Nobody else's trial changes what my `go` gives.
16. Every line that a connection sends is paced, whatever it says and however the connection ends.
17. No order costs a covered sleeper their bed without everyone being told. Those covered are the ones who are out, the next to come, and each later one who was to board any crane while it had orders.
18. A `to` or `level` that's already met takes no time, whatever order came before it.

## Other rules that a player would notice
- A hook reaches the squares that are 2 to 5 from its mast, counting a diagonal as one. Levels go from 1 to 7, and a load has to stay on the map.
- `to` retracts first, swings the shorter way around (to the right in a tie), and extends whenever swinging would bring the hook no nearer. From a ring's corner it extends diagonally, so it may pass a square beyond its goal, or be stopped there. If that would take the load off the map and the goal is the next square, it moves straight onto the goal, in one second. `extend` never does that.
- A load keeps its compass direction as it swings. Only `turn` spins it, and that needs the 3 by 3 squares around the hook. A diagonal move needs the squares on both sides of it too.
- Jibs pass above everything. Only girders, cables and riders collide.
- Two ends meet when their squares touch in a line or at a corner. Girders that lie side by side, or in a T, don't meet, and a sleeper bumps into the other one.
- A sleeper never falls onto a lower girder. The net catches them.
- A sleeper whose doorway is blocked takes the next clear one, clockwise, and the forecast names it. The cranes can block two of the four at most.
- A sleeper fills the level above their girder. They duck past cables, and bump into each other.
- A bed takes any number of sleepers, from any side, on its own level.
- In each second the cranes move first, A to C, and then the sleepers, earliest first. So a girder that arrives with the footstep is in time.
- A crane that's stopped by something forgets its other orders. A line with a bad order in it is refused whole. A crane holds 32 orders, and a count is at most 99.
- A cue is an order like any other: it counts toward the 32, and is forgotten with the rest. It takes no count.
- A cue is looked at only at the start of its crane's turn, once the orders before it are done. If it's met, the next order starts in that second. So a crane that waits for an earlier letter starts in the second that the other ends, and one that waits for a later letter starts in the next. `raise, wait clear` ends in its fourth second.
- A line is refused if it would have a crane wait for itself, directly or through others, counting every `wait crane` that would then be queued anywhere. That reason is given ahead of too many orders or a square out of reach.
- A crane's forecast says that it will still be waiting if the night will end with a cue first in its queue. However it ends, it adds the BANG of the first drop that will land tonight with orders behind it.
- Everyone is told when a line changes the words of another crane's forecast, from A to C, straight after the line's own forecast. A crane that "will be busy for the rest of the night" either way gets no `!` line, even if it's now held up.
- A line's warnings about sleepers come straight after any about cranes, soonest to end first, one for each sleeper. Whoever gave the line isn't shown those sleepers again in the indented lines.
- `go` has to be alone on its line. It's answered as its orders would be if they were typed in that crane now, so it may be refused though the trial wasn't. Someone else's working the crane is the reason that's given first. Once that operator's 120 seconds are up, `go` is accepted. They keep their seat, and their seconds don't start again.
- A player's latest trial is kept, even into the next night, until they make another, use it or disconnect. A refused trial doesn't replace it, and a refused `go` changes nothing.
- The board, the map and the warning 9 seconds before a fall cover the sleepers who are out and the next to come. A reply to orders adds each later one who will board that crane while it has orders, soonest to end first. A crane that ends in the second that they board has none by then. A sleeper's line names the first crane that they'll board, which may be another.
- A drop ends where an end of the load meets a girder or a bed, or just above whatever is beneath, and the crane's other orders go on. It's heard 2 squares from the hook, and 2 more for each level fallen, at any height. A sleeper stays restless for 30 seconds.
- A night lasts 360 seconds, or until its last sleeper is counted. Anyone still out at dawn goes to the net. The cranes are then parked and lose their orders, but keep their operators.
- Sleepers come every 48 seconds at first. That shrinks by 9, down to 12, after a night when more got to bed than to the net, and otherwise grows back by 9.
- Climbing into a cab, even one's own, starts its 120 seconds again. So does its operator's accepted `go`, whichever crane that's for. Looking, talking, a trial, a refused line or a crane's waiting doesn't.
- The night is kept, paused, when everyone has gone.
- A name is 1 to 16 letters or digits, shown in lower case, and has to be given within a minute of connecting, however many tries that takes.
- A line that isn't UTF-8, or has a control character in it, is refused.
- The site holds 256 connections. It has no limit for each address. A line over 400 bytes, counting any `try` before its orders, ends its connection, and so does not reading for a minute or falling 256 KB behind.
- A line's pause is 20 ms, and 1 ms for each byte up to 400, so a connection sends about 1 KB a second. That goes for names and `quit` too. It never delays what the connection is sent. One that ends keeps its place until its last line's pause is over. If it hung up, it keeps its name and cab until then as well.
