// A track, and the text that lists its frames:
//
//   buffer 4096    # how many bytes of this track the player can hold
//   1500 0         # a frame's size in bytes, and its due time in seconds
//   700 0.04

import ./decimals
import ./packets { Offset }

// The stream's fields set these limits. A due time can be almost nine years.
pub type Micros = Int where 0 <= it < 1 << 48
pub const max_name_bytes = 160
pub const max_tracks = 255

pub type Name = Text where is_name(it)

// `offset` is how much of a packet's body is in use where the frame begins, so 0 if it starts one.
pub data Frame { size: u32, due: Micros, offset: Offset = 0 }

pub data Track { name: Name, buffer: u32, frames: List<Frame>, is_packed: Bool = false }
  where every i in 1..frames.size { frames[i - 1].due <= frames[i].due },
    every i, frame in frames {
      frame.offset == 0 or (is_packed and i > 0 and frame.offset == packets.end_of(frames[i - 1]))
    }

pub const name_rule = "a track's name has to be 1 to 160 bytes of UTF-8, "
  + "with no slash, backslash, line break, control character or direction mark"

// A name is printed and becomes part of a file's name, even if it came from a stranger's stream.
pub fn is_name(text: Str) -> Bool {
  if not (1 <= text.size <= max_name_bytes) { return false }
  for c in text.chars {
    if c is '/' | '\\' | '\t' | '\n' | '\r' or c.is_unsafe_to_print() { return false }
  }

  true
}

pub table Mistake | message: Str {
  no_buffer       | "expected \"buffer BYTES\" before any frames"
  bad_buffer      | "a buffer's size has to be from 0 to 4294967295 bytes"
  bad_frame       | "expected a frame's size and its due time, as in \"1500 0.04\""
  bad_size        | "a frame's size has to be from 0 to 4294967295 bytes"
  bad_due         | "a due time has to be from 0 to 281474976.710655 seconds, with at most six places"
  out_of_order    | "this frame is due earlier than the one before it"
}

pub data BadList { line: Int, mistake: Mistake }

const byte_order_mark = "\u{feff}"  // Some editors begin a file with this.

pub fn parse(name: Name, list: [u8]) -> Track fails BadList {
  var buffer: u32? = none, frames = List<Frame>(), line_number = 0
  unmarked = list.strip_prefix(byte_order_mark) else list
  for line in unmarked.split('\n') {
    line_number += 1
    entry = line.cut('#').0.trim()
    if entry.is_empty() { continue }
    {
      if buffer is none {
        buffer = parse_buffer(entry)
      } else {
        frames.push(parse_frame(entry, earliest: frames.last()?.due else 0))
      }
    } catch mistake {
      fail BadList { line: line_number, mistake }
    }
  }

  Track { name, buffer: buffer else fail BadList { line: 1, mistake: :no_buffer }, frames }
}

const blank = ascii_set(" \t")

fn parse_buffer(entry: [u8]) -> u32 fails Mistake {
  (word, some(size)) = entry.cut_in(blank) else fail :no_buffer
  if word != "buffer".bytes { fail :no_buffer }
  parse_size(size.trim_start()) else fail :bad_buffer
}

fn parse_frame(entry: [u8], earliest: Micros) -> Frame fails Mistake {
  (size_text, some(due_text)) = entry.cut_in(blank) else fail :bad_frame
  size = parse_size(size_text) else fail :bad_size
  due = parse_due(due_text.trim_start()) else fail :bad_due
  if due < earliest { fail :out_of_order }
  Frame { size, due }
}

fn parse_size(text: [u8]) -> u32? { u32.of(try text.parse_digits(10)) }
fn parse_due(text: [u8]) -> Micros? { Micros.of(try decimals.parse(text, 6)) }

// A list is this line, and then a `frame_line` for each frame.
pub fn buffer_line(buffer: u32) -> Text { "buffer {buffer}\n" }
pub fn frame_line(frame: Frame) -> Text { "{frame.size} {decimals.seconds(frame.due)}\n" }
