// The players who are connected, and what each has yet to be sent.
import shared_state { Queue, Table, Tx, Visitor }
import tasks

// A player who falls further behind than this is disconnected. It has room for everyone to send
// their longest line at once, twice over.
const max_outbox_size = 256 << 10
const output_added = tasks.Notify.new()

// If `is_last` is set, the connection ends once the text has been sent.
pub data Delivery { text: Text, is_last: Bool }

// This is a Queue and not one Text, which every change that added to it would have to copy.
data Outbox { messages: Queue<Text> = Queue(), size: Size = 0, is_last: Bool = false }

fn Outbox.visit_tables(edit self, edit visitor: Visitor) { @messages.visit(edit visitor) }

pub type Crew {
  outboxes: Table<Text, Outbox> = Table(),
  watchers: Table<Text, ()> = Table(),  // who is sent the board at every footstep
}

pub fn Crew.new() -> Crew { Crew {} }

pub fn Crew.visit_tables(edit self, edit visitor: Visitor) {
  @outboxes.visit_with_rows(edit visitor, Outbox.visit_tables)
  @watchers.visit(edit visitor)
}

// What wakes this player's connection when there's something to send.
pub fn output_for(name: Str) -> tasks.Notify { output_added.derive_from_text(name) }

// Returns false if the name is taken.
pub fn Crew.add(edit self, name: Str) -> Bool {
  if @outboxes.has(name) { return false }
  @outboxes.put(name, Outbox {})
  true
}

pub fn Crew.remove(edit self, name: Str) {
  @outboxes.remove(name)
  @watchers.remove(name)
}

// Returns whether they're now watching.
pub fn Crew.toggle_watching(edit self, name: Str) -> Bool {
  if @watchers.has(name) { @watchers.remove(name) } else { @watchers.put(name, ()) }
  @watchers.has(name)
}

pub fn Crew.watcher_names(self) -> List<Text> { @watchers.keys() }

pub fn Crew.tell(edit self, edit tx: Tx, name: Str, message: Str) {
  edit outbox = @outboxes.at_to_edit(name)
  if outbox.is_last { return }
  outbox.size += message.size
  outbox.is_last = outbox.size > max_outbox_size
  outbox.messages.push_back(
    if outbox.is_last { "You fell too far behind. Goodbye." } else { message }
  )
  tx.wake_all(output_for(name))
}

pub fn Crew.tell_everyone(edit self, edit tx: Tx, message: Str) {
  for name in @outboxes.keys() { @tell(edit tx, name, message) }
}

pub fn Crew.has_output(self, name: Str) -> Bool { not @outboxes.at(name).messages.is_empty() }

pub fn Crew.take_outbox(edit self, name: Str) -> Delivery {
  outbox = replace(edit @outboxes.at_to_edit(name), Outbox {})
  var text: Text = ""
  outbox.messages.each(message => text.add("{message}\n"))
  Delivery { text, is_last: outbox.is_last }
}

pub fn Crew.say_goodbye(edit self, edit tx: Tx, name: Str) {
  @tell(edit tx, name, "Good night.")
  @outboxes.at_to_edit(name).is_last = true
}
