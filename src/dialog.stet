// Talks to the customer. It uses standard error, which leaves standard output for results.
import io
import system
import unix { Stderr, Terminal }
import ./answer { parse_yes_no }

// The input ended, or the customer chose to stop.
pub data Stopped {}

// Linux's terminal driver silently drops whatever is typed on a line after this many bytes.
const terminal_line_bytes = 4095

pub fn say(text: Str) { io.print_error(text) }

pub fn read_line() -> List<u8> {
  loop {
    if Stderr.write("> ") is :failed(reason) { fail io.Error { path: "standard error", reason } }
    typed = io.read_stdin_line(system.no_limit)
    is_terminal = Terminal.is_terminal(:input)
    if typed is none or not is_terminal { say("") }  // No Enter was echoed.
    line = typed else fail Stopped {}
    if not is_terminal or line.size < terminal_line_bytes { return line }
    say("That's more than a terminal can take on one line.")
  }
}

pub fn confirm(question: Str) -> Bool {
  loop {
    say("\n{question} (yes or no)")
    if parse_yes_no(read_line().utf8_lossy().trim()) is some(is_yes) { return is_yes }
  }
}
