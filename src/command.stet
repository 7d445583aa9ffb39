// Reads the lines that players type.
import ./layout { Cab }

const max_name_size = 16

pub type Command = look | enter(Cab) | climb_down | say(Text) | quit

// Why a line wasn't carried out, in words for the player who typed it.
pub data Refusal { reason: Text }

// Everyone sees a name, so it mustn't be able to pass for anything else.
pub fn parse_name(line: [u8]) -> Text fails Refusal {
  name = line.trim().lower_ascii()
  if not (1 <= name.size <= max_name_size and name.all(c => c.is_letter() or c.is_digit())) {
    fail Refusal { reason: "A name is 1 to {max_name_size} letters or digits." }
  }

  name.utf8_lossy()
}

pub fn parse(line: [u8]) -> Command fails Refusal {
  text = line.utf8_lossy().replace("\t", " ")

  // With a control character, a message could take over someone else's terminal.
  if text.chars.any(c => c.is_unsafe_to_print()) {
    fail Refusal { reason: "That line has a control character in it." }
  }

  (verb, rest) = text.trim().cut(' ')
  if verb.equals_no_case_ascii("say") and rest is some(message) { return :say(message.trim()) }

  match text.lower_ascii().words().list() {
    [] | ["look"] => :look
    ["crane", letter] =>
      :enter(Cab.from_name(letter) else fail Refusal { reason: "The cranes are A, B and C." })
    ["leave"] => :climb_down
    ["quit"] => :quit
    else => fail Refusal { reason: "I don't know that command." }
  }
}
