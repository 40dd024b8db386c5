// Talks to the customer. It uses standard error, which leaves standard output for results.
//
// Every line of input is read here, in one of three ways: from a pipe, from a terminal with echo,
// or from a terminal without. keyboard.stet handles a terminal's keys, modes and signals.
import io
import printf
import terminal
import unix { Stderr, Terminal }
import ./answer { Value, parse_yes_no }
import ./keyboard
import ./question { Question }
import ./typed_line

// The input ended, or the customer chose to stop.
pub data Stopped {}

pub const too_long = "That's more than a terminal can take on one line."

pub fn say(text: Str) {
  if not keyboard.is_held() { return io.print_error(text) }

  for line in text.split('\n') { _ = Stderr.write("{printf.replace_control_chars(line)}\r\n") }
}

// A repeated question has the same wording in each entry, so it's shown with its name.
pub fn heading(question: Question, earlier: Value? = none) -> Text {
  label = if question.place is none { "" } else { "{question.id}: " }
  "\n{label}{question.wording} ({answer.hint(question, earlier)})"
}

// What to say after an answer that the question doesn't accept.
pub fn correction(question: Question, earlier: Value? = none) -> Text {
  "Please give {answer.hint(question, earlier)}."
}

// The caller has to hold the keyboard.
pub fn read_line() -> List<u8> {
  claim if succeeds {
    result.size < 4095 or Terminal.is_terminal(:input) returned false
  }

  if not Terminal.is_terminal(:input) { return read_piped_line() }

  loop {
    show_prompt()
    line = keyboard.read_line() else {
      say("")
      fail Stopped {}
    }

    if not line.is_too_long { return line.bytes }
    say(too_long)
  }
}

pub fn read_hidden_line(prompt: LogLine) -> List<u8> {
  claim never uses Stdout except [Stdout.write, Stdout.flush]
  claim before Stdout.write(_) { keyboard.is_output_on_terminal() }
  claim if succeeds {
    result.size < 4095 or Terminal.is_terminal(:input) returned false
  }

  if not Terminal.is_terminal(:input) { return read_piped_line() }

  // A hidden line could be of any length, but the customer is given one limit for both kinds.
  loop {
    line = keyboard.keep_hidden(() => terminal.read_secret(prompt)) else fail Stopped {}
    if line.size < typed_line.limit_bytes { return line }
    say(too_long)
  }
}

fn read_piped_line() -> List<u8> {
  show_prompt()
  line = read_until_enter()
  say("")  // No Enter was echoed.
  line else fail Stopped {}
}

fn show_prompt() {
  if Stderr.write("> ") is :failed(reason) { fail io.Error { path: "standard error", reason } }
}

// Returns none if the input ends first, since half of an answer may be a different answer. It reads
// a byte at a time, so that it never takes in the secret on the next line.
fn read_until_enter() -> List<u8>? {
  var line = List<u8>()
  loop {
    match Stdin.read(1) {
      :ok(read) => if read == "\n".bytes { return line } else { line.extend(read) }
      :closed => return none
      :failed(reason) => fail io.Error { path: "standard input", reason }
      :timed_out | :canceled | :malformed => panic("nothing here cancels or times a read")
    }
  }
}

pub fn confirm(question: Str) -> Bool {
  claim if succeeds { last parse_yes_no returned typed and typed == result }

  loop {
    say("\n{question} (yes or no)")
    _hold = keyboard.hold()
    if parse_yes_no(read_line().utf8_lossy().trim()) is some(is_yes) { return is_yes }
  }
}
