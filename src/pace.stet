// Each line that a client sends is followed by a pause, in which no more is read from it. That's
// far faster than anyone types, but it keeps one client from flooding the others' outboxes.
import tasks

pub const max_line_size = 400

// Dropping a Line waits out the rest of its pause. A connection can't end without dropping its last
// one, so a client can't get around the pause by making another.
pub unique type Line { pub readonly bytes: List<u8>, pub readonly pause_end: MonotonicTime }
  cleanup wait_out(pause_end)

// This is called as the line is read, which is when its pause starts.
pub fn Line.new(take bytes: List<u8>) -> Line {
  Line { pause_end: end_of_pause(bytes.size), bytes }
}

// Stands for a line that was too long to be read. It has the pause of the longest that can be.
pub fn Line.overlong() -> Line { Line { bytes: [], pause_end: end_of_pause(max_line_size) } }

fn end_of_pause(line_size: Size) -> MonotonicTime { Clock.monotonic() + 20ms + 1ms * line_size }

fn wait_out(end: MonotonicTime) { _ = tasks.sleep(end - Clock.monotonic()) }
