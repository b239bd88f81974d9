// Words the results for a person. Frames are numbered from 1 here.

import unicode
import ./checker { Fault, FrameName, Receiver, Summary }
import ./decimals
import ./packets
import ./plans { Refusal }
import ./sizes { TooLarge }
import ./timing { Margin, Rate }
import ./tracks { Track }

pub fn summary(stream: Summary) -> Text {
  rate = stream.header.rate
  var rows: List<List<Text>> = [["track", "frames", "bytes", "buffer", "fullest", "least margin"]]
  for receiver in stream.receivers {
    header = receiver.header
    rows.push([
      header.name,
      "{header.frame_count}",
      "{receiver.bytes}",
      "{header.buffer}",
      "{receiver.fullest}",
      receiver.least_margin_in_micros().map(least => "{decimals.seconds(least)} s") else "-",
    ])
  }

  share = (100.0 * F64(stream.padding) / F64(stream.packets)).to_fixed(1)
  "startup delay: {span(stream.header.delay, rate)}\n"
    + "stream: {span(stream.packets, rate)} at {rate} bit/s, {share}% padding\n"
    + unicode.format_table(rows, [:left, :right, :right, :right, :right, :right])
    + stream.receivers.map(savings).join("")
}

// Returns the line for a packed track, or nothing for any other.
fn savings(receiver: Receiver) -> Text {
  if not receiver.header.is_packed { return "" }
  "packed {receiver.header.name}: {receiver.packets.with_noun("packet", "packets")} "
    + "instead of {receiver.unpacked.text().with_commas()}\n"
}

pub fn refusal(refused: Refusal, all: [Track], rate: Rate, margin: Margin) -> Text {
  late = refused.late
  track = all[late.track]
  frame = track.frames[late.frame]
  reason = match refused.cause {
    :larger_than_buffer => "Its {frame.size} bytes don't fit in a buffer of {track.buffer}."
    :larger_together(tally) => "{tally.count} frames of this track are due then, "
      + "and their {tally.bytes} bytes don't fit in a buffer of {track.buffer}."
    :larger_within_margin(tally) => "{tally.count} frames of this track are due within the margin, "
      + "and their {tally.bytes} bytes don't fit in a buffer of {track.buffer}. "
      + "Try a larger buffer or a smaller margin."
    :larger_packed(bytes) =>
      "Packed, this track needs room for {bytes} bytes at once, in a buffer of {track.buffer}. "
        + "Try a larger buffer, a smaller margin or leaving it unpacked."
    :buffers_too_tight => "No startup delay would help: it takes a higher rate or larger buffers."
    :delay_too_short(needed) => "A startup delay of {timing.seconds(needed, rate)} s would do."
  }

  opening = if margin == 0 { "" } else { "with a margin of {decimals.seconds(margin)} s, " }
  "{opening}{frame_name(FrameName { track: track.name, index: late.frame })} would be late: "
    + "it's due at {decimals.seconds(frame.due)} s, "
    + "with {late.missing.with_noun("packet", "packets")} still to come. {reason}"
}

// The size has no commas, so that it can be given as the limit.
pub fn too_large(refused: TooLarge, all: [Track]) -> Text {
  excess = "the stream would be {refused.size} bytes, and --max-size allows {refused.limit}."
  last = refused.last else return excess
  track = all[last.track]
  index = track.frames.size - 1  // A track's last packet ends with this, whichever frame owns it.
  "{excess} It ends with {frame_name(FrameName { track: track.name, index })}, "
    + "due at {decimals.seconds(track.frames[index].due)} s."
}

pub fn fault(found: Fault) -> Text {
  problem = match found.problem {
    :not_a_stream => return "this isn't a woven stream"
    :unknown_version(version) => return "this is version {version} of the format, and not 1 or 2"
    :damaged => "the packet's checksum is wrong"
    :bad_header => "the header has an impossible value"
    :unknown_track(number) => "there's no track with the number {number}"
    :unlisted(frame) => "{frame_name(frame)} is more than the header lists"
    :out_of_order(frame) => "{frame_name(frame)} is due earlier than the one before it"
    :late(frame, due) => "{frame_name(frame)} is late: it's due at {decimals.seconds(due)} s"
    :overflow(frame, excess) =>
      "{frame_name(frame)} overflows its buffer by {excess.with_noun("byte", "bytes")}"
    :header_cut_short => "the stream ends inside its header"
    :cut_short(frame) => "the stream ends before {frame_name(frame)} is complete"
    :trailing_bytes => "there's more after the last frame"
  }

  "at byte {found.packet * packets.size}: {problem}"
}

fn frame_name(frame: FrameName) -> Text { "frame {frame.index + 1} of {frame.track}" }

fn span(slots: Size, rate: Rate) -> Text {
  "{timing.seconds(slots, rate)} s ({slots.with_noun("packet", "packets")})"
}
