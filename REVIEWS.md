# Reviews

## 2027-01-08, at 3c4e084
One small bug was found, and none in `go`. Each example is on a fresh server with `--seed 1`, and is typed before the first game second unless it says otherwise.

### Bug: after a `drop`, a `level` or `to` that's already met takes a second
From no cab, type:

    try a wait 27, drop, level 1
    go
    try b to g3, level 4, wait crane a, lower
    go
    crane c

- **The right answer:** The drop lands on level 1 in second 28, and NOTES.md says "A `to` or `level` that's already met takes no time." So A ends in 28s, B bridges the gap in 30s, and Mo reaches the bed. That's what happens with `wait 27, drop`, and with `wait 16, lower 4, level 1`.
- **What it did:** A `will be at f5 level 1 east-west in 29s, with a BANG in 28s`. B arrives in 31s, a second too late, and `Mo strolls off e3 and bounces in the net.` The forecast does foretell that.

More briefly, `try a to g3, drop` ends in 4s, but adding `, level 3` or `, to g3` makes it 5s.

### For the owner to decide
The rules allow each of these, but they could hurt a player. All were seen.
1. **A teammate can spoil a planned ride, and no reply says so.** Ann gives C `to q3, wait rider, lower 2`, and is told that Otto reaches the bed. Bob gives B `wait 20, to n3, level 4`, which parks a girder in Otto's way. C's own forecast is the same, so there's no `!` line, and Otto isn't yet on the board or in bob's reply. He falls off p3.
2. **Anyone can wipe a worked crane's orders by getting in its way, even from no cab.** In crane C, ann gives `wait 30, to q3, wait rider, lower 2`. Bob types `try b to o7` and `go`. Ann gets a `!` line, and then C stops short of B's girder and forgets the ride, well within her 120 seconds.
3. **README.md's first ride outlasts its operator's 120 seconds.** Ann gives it and sits in crane C. Otto boards at second 126. Bob's `go` of `try c stop` is then accepted, and Otto falls. This bears on the open question in NOTES.md.
4. **Valid orders can end the connection.** 27 times `swing right 2`, with `, ` between, is within the 32 orders but is 403 bytes. The player is disconnected and so loses their cab and trial, where a refusal would do.
5. **A slow reader is dropped for other people's chat.** With 255 players chatting at full pace, an operator who read 64 KB a second got `You fell too far behind. Goodbye.` after 17 seconds.

### Tried, with nothing wrong
- About 600 random `try` and `go` pairs over 43 nights, with the largest seed. Each `go` got its trial's words, and the board's forecasts of falls, beds and crane endings came true.
- Odd lines: capitals, tabs, CR LF, emoji, direction marks, bad counts and squares, 400 and 401 bytes, a line sent in pieces, and a client that closes its sending side at once.
- 60 players who each sent `go` twice and climbed one cab, all at once. 32 orders were queued, and one player got the cab.
- A full site where 255 players stopped reading. They were dropped from a minute on, and the other player wasn't held up. Memory peaked at 90 MB.
- The settled gap for a crane that's "busy for the rest of the night". It gets no `!` line when it's held up, as NOTES.md says.
