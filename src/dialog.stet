// Talks to the customer. It uses standard error, which leaves standard output for results.
import io
import unix { Stderr, Terminal }
import ./answer { Value, parse_yes_no }
import ./question { Question }

// The input ended, or the customer chose to stop.
pub data Stopped {}

// Linux's terminal driver silently drops whatever is typed on a line after this many bytes.
pub const terminal_line_bytes = 4095

pub const too_long = "That's more than a terminal can take on one line."

pub fn say(text: Str) { io.print_error(text) }

// A repeated question has the same wording in each entry, so it's shown with its name.
pub fn heading(question: Question, earlier: Value? = none) -> Text {
  label = if question.place is none { "" } else { "{question.id}: " }
  "\n{label}{question.wording} ({answer.hint(question, earlier)})"
}

// What to say after an answer that the question doesn't accept.
pub fn correction(question: Question, earlier: Value? = none) -> Text {
  "Please give {answer.hint(question, earlier)}."
}

pub fn read_line() -> List<u8> {
  claim if succeeds {
    result.size < 4095 or Terminal.is_terminal(:input) returned false
  }

  loop {
    show_prompt()
    typed = read_until_enter()
    is_terminal = Terminal.is_terminal(:input)
    if typed is none or not is_terminal { say("") }  // No Enter was echoed.
    line = typed else fail Stopped {}
    if not is_terminal or line.size < terminal_line_bytes { return line }
    say(too_long)
  }
}

fn show_prompt() {
  if Stderr.write("> ") is :failed(reason) { fail io.Error { path: "standard error", reason } }
}

// Returns none if the input ends first, since half of an answer may be a different answer. It reads
// a byte at a time, so that it never takes in the secret on the next line.
fn read_until_enter() -> List<u8>? {
  var line = List<u8>()
  loop {
    match Stdin.read(1) {
      :ok(read) => if read == "\n".bytes { return line } else { line.extend(read) }
      :closed => return none
      :failed(reason) => fail io.Error { path: "standard input", reason }
      :timed_out | :canceled | :malformed => panic("nothing here cancels or times a read")
    }
  }
}

pub fn confirm(question: Str) -> Bool {
  claim if succeeds { last parse_yes_no returned typed and typed == result }

  loop {
    say("\n{question} (yes or no)")
    if parse_yes_no(read_line().utf8_lossy().trim()) is some(is_yes) { return is_yes }
  }
}
