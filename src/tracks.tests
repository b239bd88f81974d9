test "comments, blank lines, tabs and CR LF are allowed" {
  expect parse("sound", "# a song\r\nbuffer  4096\r\n\r\n 1500\t0 # loud\r\n0 0.04\n7 0.04")
    == Track {
      name: "sound",
      buffer: 4096,
      frames: [
        Frame { size: 1500, due: 0 },
        Frame { size: 0, due: 40_000 },
        Frame { size: 7, due: 40_000 },
      ],
    }
}

test "the largest numbers are accepted" {
  track = parse("a", "buffer 4294967295\n4294967295 281474976.710655")
  expect track.buffer == 4294967295
  expect track.frames == [Frame { size: 4294967295, due: (1 << 48) - 1 }]
}

expect parse("a", "") fails BadList { line: 1, mistake: :no_buffer }
expect parse("a", "\n10 0") fails BadList { line: 2, mistake: :no_buffer }
expect parse("a", "buffer 4294967296") fails BadList { line: 1, mistake: :bad_buffer }
expect parse("a", "buffer 9\n10") fails BadList { line: 2, mistake: :bad_frame }
expect parse("a", "buffer 9\n-1 0") fails BadList { line: 2, mistake: :bad_size }
expect parse("a", "buffer 9\n4294967296 0") fails BadList { line: 2, mistake: :bad_size }
expect parse("a", "buffer 9\n1 -0.04") fails BadList { line: 2, mistake: :bad_due }
expect parse("a", "buffer 9\n1 0 0") fails BadList { line: 2, mistake: :bad_due }
expect parse("a", "buffer 9\n1 281474976.710656") fails BadList { line: 2, mistake: :bad_due }
expect parse("a", "buffer 9\n1 2\n1 1.999999") fails BadList { line: 3, mistake: :out_of_order }

test "a list reads back as it was written" (buffer: u32, unsorted: List<(u32, Micros)>) {
  frames = unsorted.map(((size, due)) => Frame { size, due }).sorted_by(frame => frame.due)
  list = buffer_line(buffer) + frames.map(frame_line).join("")
  expect parse("a", list) == Track { name: "a", buffer, frames }
}

const mark = "\u{feff}"

table Line | text: Str {
  buffer   | "buffer 9\n"
  frame    | " 3 0.5\r\n"
  remark   | "4 1 # loud\n"
  comment  | "# a song\n"
  empty    | "\n"
  wrong    | "3\n"
}

fn outcome_of(list: Str) -> Text {
  "{parse("a", list)}" catch bad { "{bad}" }
}

test "a byte-order mark at the start changes nothing, not even a mistake" (lines: List<Line>) {
  list = lines.map(line => line.text).join("")
  expect outcome_of(mark + list) == outcome_of(list)
}

test "a byte-order mark anywhere else is a mistake in its line, unless it's in a comment" {
  list = "# a song\nbuffer 9\n\n 3 0.5\r\n4 1 # loud\n"
  at = each(0..=list.size)
  before = if at == 0 { mark } else { each("", mark) + list[..at] }
  lines = before.split('\n').list()
  marked = before + mark + list[at..]
  if lines[lines.size - 1].has('#') {
    expect parse("a", marked) == parse("a", list)
  } else {
    expect parse("a", marked) fails BadList { line: lines.size, .. }
  }
}

test "a name can't leave its folder or control a terminal" {
  expect is_name("sous-titres français") and is_name("a".repeat(160))
  expect not is_name(each("", "../a", "a\\b", "a\nb", "a\u{0}", "\u{1b}[2J", "a".repeat(161)))
}
