// Reads a terminal a key at a time. If Linux did the editing, it would drop the end of a long line
// and leave no sign of that. So echo, editing and the keys that send signals are all done here.
import io
import sockets { SignalQueue, Signals }
import system
import tasks
import terminal
import unix { InputMode, Process, ProcessControl, SignalKind, Stderr, Terminal }
import ./typed_line { TypedLine }

// The keyboard is held for as long as there's a level, which catches the signals that end a run.
type Keys { signal_level: Int? = none, typed_ahead: Deque<u8> = Deque() }

fn Keys.level(self) -> Int? { @signal_level }
fn Keys.set_level(edit self, level: Int?) { @signal_level = level }
fn Keys.keep(edit self, key: u8) { @typed_ahead.push_back(key) }
fn Keys.next_kept(edit self) -> u8? { @typed_ahead.pop_front() }

shared port Keyboard = Keys { level, set_level, keep, next_kept }

default Keyboard = Keys {}

// Linux edits nothing for as long as this lasts, even what's pasted between two questions.
pub unique type Hold { earlier_mode: InputMode, signal_level: Int }
  cleanup release(earlier_mode, signal_level)

// A signal that's been caught ends the run after this long, even if it's too busy to notice.
const grace_period = 5s

// Returns none if the input isn't a terminal.
pub fn hold() -> Hold? {
  if not Terminal.is_terminal(:input) { return none }

  // Left to themselves, these would end the program without giving the terminal its echo back.
  caught = Signals.catch([:int, :term, :hup, :quit], mutes: false, ms: grace_period.ms())
  signal_level = match caught {
    :held(level, _) => level
    :failed(reason) => fail input_error(reason)
  }

  earlier_mode = set_mode(:raw)
  Keyboard.set_level(signal_level)
  Hold { earlier_mode, signal_level }
}

fn release(earlier_mode: InputMode, signal_level: Int) {
  _ = Terminal.set_input_mode(earlier_mode)
  Keyboard.set_level(none)
  if Signals.release(signal_level, failed: false) is some(signal) { end_by(signal) }
}

// While it's held, the terminal doesn't add a carriage return to a newline.
pub fn is_held() -> Bool { Keyboard.level() is not none }

// Returns none if the input ends before Enter.
pub fn read_line() -> TypedLine? {
  sockets.receive_signals([:cont], resumptions => {
    take_keys_again()  // The run may have been stopped and resumed since the last line.
    var line = TypedLine.new()
    loop {
      match next_event(resumptions) {
        :key(key) => match line.press(key) {
          :echo(shown) => echo(shown)
          :entered => {
            echo("\r\n")
            return some(line)
          }
          :ended => return none
        }
        :interrupted => line = TypedLine.new()
        :resumed => echo(line.redraw())
        :closed => return none
      }
    }
  })
}

// Runs work that may be slow, so that Ctrl-C and Ctrl-Z needn't wait for it. Other keys are kept
// for the next line.
pub fn let_interrupt<R: Owned, E>(work: fn() -> R fails E) -> R fails E {
  if not is_held() { return work() }

  sockets.receive_signals([:cont], resumptions => tasks.cancel_when(work, () => {
    // Quick work leaves the rest of a paste unread, since that may be for the shell.
    _ = tasks.sleep(200ms)
    while not tasks.is_canceled() {
      match read_event(resumptions) catch _ { Event.closed } {
        :key(key) => Keyboard.keep(key)
        :interrupted | :resumed => {}
        :closed => _ = tasks.sleep(forever)
      }
    }
  }))
}

// Runs a hidden read, and turns the echo off again whenever the run is resumed. If that can't be
// done, the read is canceled.
pub fn keep_hidden<R: Owned, E>(read_hidden: fn() -> R fails E) -> R fails E {
  sockets.receive_signals([:cont], resumptions => tasks.cancel_when(read_hidden, () => {
    while resumptions.next() is not none and not tasks.is_canceled() {
      if Terminal.set_input_mode(:raw) is :failed(_) { return }
    }
  }))
}

type Event = key(u8) | interrupted | resumed | closed

fn next_event(resumptions: SignalQueue) -> Event {
  if Keyboard.next_kept() is some(key) { :key(key) } else { read_event(resumptions) }
}

// It reads one byte, so that it never takes in the secret on the next line.
fn read_event(resumptions: SignalQueue) -> Event {
  (input, resumption, _) =
    tasks.race(() => Stdin.read(1), () => resumptions.next(), () => end_at_signal(forever))
  if resumption is not none { take_keys_again() }

  key = match input {
    :ok([byte]) => byte
    :closed => return :closed
    :canceled => return :resumed
    :failed(reason) => fail input_error(reason)
    else => panic("one byte was asked for, with no time limit")
  }

  signal = signal_for(key) else return :key(key)
  echo(typed_line.visible([key]))
  interrupt(signal)
  :interrupted
}

table signal_for(key: u8) -> SignalKind? {
  0x03 => :int   // Ctrl-C
  0x1a => :tstp  // Ctrl-Z
  0x1c => :quit  // Ctrl-\
  else => none
}

// As a terminal does, this signals the whole job, which may include a script that ran the program.
fn interrupt(signal: SignalKind) {
  if signal is :tstp {
    // This restores the normal mode and suspends the job. It returns once the job is resumed.
    _ = Terminal.set_input_mode(:stopped)
    return take_keys_again()
  }

  job = Process.identity().process_group
  if job <= 1 { end_by(signal) }  // A container's first group can't be signaled.
  _ = ProcessControl.signal_group(job, signal)

  // No more keys count until it has arrived. If it doesn't, it's being ignored.
  end_at_signal(1s)
}

// A shell puts the terminal in its own mode when a run is stopped, and leaves it so.
fn take_keys_again() {
  end_at_signal(0s)  // A shell's kill resumes a stopped run, but in the background.
  _ = set_mode(:raw)
}

fn end_at_signal(wait: Duration) {
  level = Keyboard.level() else panic("keys are read only while the keyboard is held")
  if Signals.received(level, wait.ms()) is :ok(signal) { end_by(signal) }
}

fn end_by(signal: SignalKind) {
  Signals.exit_with_signal(signal)
  tasks.quit(signal.exit_code())
}

fn set_mode(mode: InputMode) -> InputMode {
  match Terminal.set_input_mode(mode) {
    :done(earlier) => earlier
    :failed(reason) => fail input_error(reason)
  }
}

// What's typed belongs on the screen, and not in a log that standard error may be going to.
fn echo(shown: [u8]) {
  // It writes to a stream only while that stream is a terminal.
  claim never uses Log except [Stderr.write]
  claim never uses Stdout except [Stdout.write, Stdout.flush]
  claim before Stderr.write(_) { Terminal.is_terminal(:error) returned true }
  claim before Stdout.write(_) { is_output_on_terminal() }

  if Terminal.is_terminal(:error) {
    _ = Stderr.write(shown)
  } else {
    terminal.take_over_output(() => {
      Stdout.write(shown)
      _ = Stdout.flush()
    }) catch terminal.NoTerminal {} {}
  }
}

fn input_error(reason: system.FsError) -> io.Error { io.Error { path: "standard input", reason } }

// Standard output is a terminal, or has been pointed at the terminal and not yet put back.
pub spec fn is_output_on_terminal() -> Bool {
  Terminal.is_terminal(:output) returned true
    or (last Terminal.redirect_output returned :done
      and after Terminal.restore_output returned _ { Terminal.redirect_output returned :done })
}
