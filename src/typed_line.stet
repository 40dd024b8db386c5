// The line that's being typed at a terminal. Its keys edit it as Linux's do, but none is dropped.
import unicode

// Linux silently drops what's typed on a line after this many bytes, while it does the editing.
pub const limit_bytes = 4095

pub type TypedLine {
  pub readonly bytes: List<u8> = [],
  // It stays too long until it's started again, since Linux may have cut what was typed early.
  pub readonly is_too_long: Bool = false,
  // What was typed before a Ctrl-D can't be erased.
  fixed: Size = 0,
} where @fixed <= @bytes.size
  claim @is_too_long or @bytes.size < 4095

pub type Reaction = echo(List<u8>) | entered | ended

pub fn TypedLine.new() -> TypedLine { TypedLine {} }

type Action = add | enter | end | erase_char | erase_word | erase_all | redraw | nothing

table action_of(key: u8, is_at_start: Bool) -> Action {
  '\r' or '\n'         | _    => :enter
  0x04                 | _    => :end         // Ctrl-D
  0x00                 | true => :end         // Linux stores a Ctrl-D that was typed early as this.
  0x7f or 0x08         | _    => :erase_char  // Backspace
  0x17                 | _    => :erase_word  // Ctrl-W
  0x15                 | _    => :erase_all   // Ctrl-U
  0x12                 | _    => :redraw      // Ctrl-R
  0x11 or 0x13 or 0x16 | _    => :nothing     // Ctrl-Q, Ctrl-S and Ctrl-V
  _                    | _    => :add
}

pub fn TypedLine.press(edit self, key: u8) -> Reaction {
  is_at_start = @bytes.size == @fixed
  match action_of(key, is_at_start) {
    :add => {
      @bytes.push(key)
      if @bytes.size >= limit_bytes { @is_too_long = true }
      :echo(visible([key]))
    }
    :enter => :entered
    :end => {
      @fixed = @bytes.size
      if is_at_start { :ended } else { :echo([]) }
    }
    :erase_char => @erase(last_char_size(@bytes[@fixed..]))
    :erase_word => @erase(last_word_size(@bytes[@fixed..]))
    :erase_all => {
      echo = @erase(@bytes.size - @fixed)
      if @bytes.is_empty() { @is_too_long = false }
      echo
    }
    :redraw => :echo(@redraw())
    :nothing => :echo([])
  }
}

// Returns what shows all of the line again, on a new row.
pub fn TypedLine.redraw(self) -> List<u8> { concat(["\r\n", visible(@bytes)]) }

fn TypedLine.erase(edit self, count: Int) -> Reaction {
  erased = @bytes.split_off(@bytes.size - count)
  :echo(concat(["\u{8} \u{8}".repeat(unicode.display_width(visible(erased).utf8_lossy()))]))
}

fn last_char_size(bytes: [u8]) -> Int {
  bytes.size - (bytes.find_last_where(byte => (byte & 0xc0) != 0x80) else 0)
}

// It includes any spaces and punctuation after the word.
fn last_word_size(bytes: [u8]) -> Int {
  last = bytes.find_last_where(is_in_word) else return bytes.size
  gap = bytes[..last].find_last_where(byte => not is_in_word(byte)) else return bytes.size
  bytes.size - gap - 1
}

fn is_in_word(byte: u8) -> Bool {
  byte.is_letter() or byte.is_digit() or byte == '_' or byte >= 0x80
}

// Spells each control character as in ^C, so that it can't drive the terminal.
pub fn visible(bytes: [u8]) -> List<u8> {
  var shown = List<u8>()
  for byte in bytes {
    if byte < ' ' { shown.extend(['^', byte + '@']) } else { shown.push(byte) }
  }

  shown
}
