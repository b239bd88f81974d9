test "comments, blank lines, tabs and CR LF are allowed" {
  expect parse("sound", "# a song\r\nbuffer  4096\r\n\r\n 1500\t0 # loud\r\n0 0.04\n7 0.04")
    == Track {
      name: "sound",
      buffer: 4096,
      frames: [
        Frame { size: 1500, due: 0 },
        Frame { size: 0, due: 40_000 },
        Frame { size: 7, due: 40_000 },
      ],
    }
}

test "the largest numbers are accepted" {
  track = parse("a", "buffer 4294967295\n4294967295 281474976.710655")
  expect track.buffer == 4294967295
  expect track.frames == [Frame { size: 4294967295, due: (1 << 48) - 1 }]
}

expect parse("a", "") fails BadList { line: 1, mistake: :no_buffer }
expect parse("a", "\n10 0") fails BadList { line: 2, mistake: :no_buffer }
expect parse("a", "buffer 4294967296") fails BadList { line: 1, mistake: :bad_buffer }
expect parse("a", "buffer 9\n10") fails BadList { line: 2, mistake: :bad_frame }
expect parse("a", "buffer 9\n-1 0") fails BadList { line: 2, mistake: :bad_size }
expect parse("a", "buffer 9\n4294967296 0") fails BadList { line: 2, mistake: :bad_size }
expect parse("a", "buffer 9\n1 -0.04") fails BadList { line: 2, mistake: :bad_due }
expect parse("a", "buffer 9\n1 0 0") fails BadList { line: 2, mistake: :bad_due }
expect parse("a", "buffer 9\n1 281474976.710656") fails BadList { line: 2, mistake: :bad_due }
expect parse("a", "buffer 9\n1 2\n1 1.999999") fails BadList { line: 3, mistake: :out_of_order }

test "a list reads back as it was written" (buffer: u32, unsorted: List<Frame>) {
  frames = unsorted.sorted_by(frame => frame.due)
  list = buffer_line(buffer) + frames.map(frame_line).join("")
  expect parse("a", list) == Track { name: "a", buffer, frames }
}

test "a name can't leave its folder or control a terminal" {
  expect is_name("sous-titres français") and is_name("a".repeat(160))
  expect not is_name(each("", "../a", "a\\b", "a\nb", "a\u{0}", "\u{1b}[2J", "a".repeat(161)))
}
