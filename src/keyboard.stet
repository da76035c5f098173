// Puts together a key whose bytes arrive in parts, as they do on a connection that stalls.
//
// term_ui gives up on the rest of a key after as little as 50 ms, and would then read the last byte
// of ↓ as a B. Holding the front back instead would delay Esc, which looks the same. So every byte
// is passed on at once, and if the rest of a key does come, the key is sent again from its start.
import extra/tui { InputParser }

// Parts may be 2 seconds apart. The rest allows for reading one late, while a frame is being made.
const longest_stall = 2s + 100ms

// This ends any key that term_ui is still waiting for, and is otherwise read as Ctrl-X, which the
// game ignores. It takes three, since an old mouse report ends only after three bytes of any kind.
const cancel = "\x18\x18\x18"

const ctrl_c = "\x03"

// No key is nearly this long.
const max_key_bytes = 256

// The front of a key, and when its latest part arrived.
data Front { bytes: List<u8>, arrival: MonotonicTime }

pub type Keyboard { unread: List<u8> = [], front: Front? = none }

pub fn Keyboard.new() -> Keyboard { Keyboard {} }

pub fn Keyboard.receive(edit self, bytes: [u8], now: MonotonicTime) {
  var input = copy bytes
  if @front is some(front) and now - front.arrival <= longest_stall {
    joined = front.bytes + bytes
    if joined.starts_with("\x1b[") or joined.starts_with("\x1bO") {
      input = concat([cancel, joined])
    }
  }

  @front = unfinished_end(input).map(end => Front { bytes: end, arrival: now })

  // Ctrl-C has to quit, and so mustn't be taken for the end of another key.
  @unread.extend(input.replace(ctrl_c, cancel + ctrl_c))
}

// Returns the escape sequence that the input stops in the middle of, or the Esc that it ends with.
fn unfinished_end(input: [u8]) -> [u8]? {
  end = input[try input.find_last('\x1b')..]
  var parser = InputParser.new(max_key_bytes)
  parser.push(end)
  if parser.next() is none and parser.is_waiting() { end } else { none }
}

// Returns the next bytes for term_ui, or none if it has read them all.
pub fn Keyboard.read(edit self, max_bytes: Size) -> List<u8>? {
  if @unread.is_empty() { return none }
  rest = @unread.split_off(min(max_bytes, @unread.size))
  replace(edit @unread, rest)
}
