# Reviews

## 2027-01-08, at 3c4e084
One small bug was found, and none in `go`. Each example is on a fresh server with `--seed 1`, and is typed before the first game second unless it says otherwise.

### Bug: after a `drop`, a `level` or `to` that's already met takes a second
From no cab, type:

    try a wait 27, drop, level 1
    go
    try b to g3, level 4, wait crane a, lower
    go
    crane c

- **The right answer:** The drop lands on level 1 in second 28, and NOTES.md says "A `to` or `level` that's already met takes no time." So A ends in 28s, B bridges the gap in 30s, and Mo reaches the bed. That's what happens with `wait 27, drop`, and with `wait 16, lower 4, level 1`.
- **What it did:** A `will be at f5 level 1 east-west in 29s, with a BANG in 28s`. B arrives in 31s, a second too late, and `Mo strolls off e3 and bounces in the net.` The forecast does foretell that.

More briefly, `try a to g3, drop` ends in 4s, but adding `, level 3` or `, to g3` makes it 5s.

### For the owner to decide
The rules allow each of these, but they could hurt a player. All were seen.
1. **A teammate can spoil a planned ride, and no reply says so.** Ann gives C `to q3, wait rider, lower 2`, and is told that Otto reaches the bed. Bob gives B `wait 20, to n3, level 4`, which parks a girder in Otto's way. C's own forecast is the same, so there's no `!` line, and Otto isn't yet on the board or in bob's reply. He falls off p3.
2. **Anyone can wipe a worked crane's orders by getting in its way, even from no cab.** In crane C, ann gives `wait 30, to q3, wait rider, lower 2`. Bob types `try b to o7` and `go`. Ann gets a `!` line, and then C stops short of B's girder and forgets the ride, well within her 120 seconds.
3. **README.md's first ride outlasts its operator's 120 seconds.** Ann gives it and sits in crane C. Otto boards at second 126. Bob's `go` of `try c stop` is then accepted, and Otto falls. This bears on the open question in NOTES.md.
4. **Valid orders can end the connection.** 27 times `swing right 2`, with `, ` between, is within the 32 orders but is 403 bytes. The player is disconnected and so loses their cab and trial, where a refusal would do.
5. **A slow reader is dropped for other people's chat.** With 255 players chatting at full pace, an operator who read 64 KB a second got `You fell too far behind. Goodbye.` after 17 seconds.

### Tried, with nothing wrong
- About 600 random `try` and `go` pairs over 43 nights, with the largest seed. Each `go` got its trial's words, and the board's forecasts of falls, beds and crane endings came true.
- Odd lines: capitals, tabs, CR LF, emoji, direction marks, bad counts and squares, 400 and 401 bytes, a line sent in pieces, and a client that closes its sending side at once.
- 60 players who each sent `go` twice and climbed one cab, all at once. 32 orders were queued, and one player got the cab.
- A full site where 255 players stopped reading. They were dropped from a minute on, and the other player wasn't held up. Memory peaked at 90 MB.
- The settled gap for a crane that's "busy for the rest of the night". It gets no `!` line when it's held up, as NOTES.md says.

## 2027-01-08, at c3a02c0
This review looked where the one above didn't, and found one more bug. No code has changed in between, so that one's bug is still open. Each example is on a fresh server with `--seed 1`.

### Bug: a name that's accepted isn't paced, so one client can flood the crew and drop an operator
Ann takes crane A, and reads 64 KB a second. A stranger, with only one connection open at a time, repeats this: connect, send these two lines, and read until the server closes.

    xxxxxxxxxxxxxxxx
    quit

- **The right answer:** NOTES.md says "Each connection's lines, including tries at a name, are paced to about 1 KB a second", and that "one that hangs up keeps its place until its last line's pause is over." At the 20 ms and 1 ms a byte that other lines take, that's under 30 visits a second, or under 2 KB a second for ann. She should keep her cab, as she does when one client chats at full pace, which sends her 1 KB a second.
- **What it did:** The stranger made 3,600 to 5,700 visits a second, and each sent everyone a `clocks in` and a `clocks out` line. That's over 200 KB a second, as much as a full site's chat. Ann got `You fell too far behind. Goodbye.` after 12 to 20 seconds, in three runs of three, and bob could then take her cab. A player who reads at full speed stays connected, but gets 7,000 lines a second.

Hanging up straight after the name, with no `quit`, floods just as fast. More briefly, the line after a refused name of 400 bytes is answered in 421 ms, but the line after `ann`, padded with spaces to 400 bytes, is answered in 1 ms.

### For the owner to decide
The rules allow each of these, but they could hurt a player. All were seen.
1. **A late order can make a sleeper fall with no warning to the crew.** Ann gives A `to g3, level 3` by `go`, which has Mo reach the bed, and sits in B. Just after second 24, bob types `try a raise` and `go`. Only bob is told that Mo now falls. Ann sees A's new forecast, but never the `! Mo, … FALLS off e3 in 9s` that she gets when the same move is ordered earlier.
2. **`to` can stop short of a square that the load can get to, with nothing in the way.** `try c to v12` gets `STOP short of its limit, at v11`, but `try c to u12, swing left` gets to v12. So it is with `try a to b12`. NOTES.md allows for this at a ring's corner, but the reply reads as if the square were out of reach.
3. **A newcomer who takes a minute over their name is cut off without a word.** The prompt doesn't mention the limit either. A full site, a long line and a shutdown each get a message.

### Tried, with nothing wrong
- 77 nights on 12 seeds, played well up to the fastest pace and then at random, with a night of 24 sleepers on each seed. The forecasts of beds, falls and crane endings came true, timed to within a few seconds. The scores and the pace of each next night were right, and the map showed everyone who was out.
- The two forecasts that the review above didn't reach. `to g3, level 3, wait rider, raise, drop, raise, drop, raise` wakes Mo as foretold. `to g3, level 3, wait rider, lower, to h3, wait 2` and then `turn right 99` four times keeps him out until dawn, as foretold.
- 255 players who all chatted, looked, tried or sent `go` at full pace. Another player's lines were answered within 60 ms, the clock kept time, and nobody was dropped.
- 250 nights with a watcher at `--tick 1ms`, and 60,000 different names. Memory stayed under 6 MB.
- Half a line that was finished two minutes later, a name given after 57 seconds, and names and lines that look like HTTP. On a full site, a newcomer displaced a silent connection that had no name, and no player.
- Bad and extreme options, a port in use, a server suspended for 15 seconds, and a shutdown and restart with players connected.
