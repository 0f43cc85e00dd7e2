// Reads and writes WAV files of uncompressed sound. A frame is one reading for each channel.
//
// Frames are only ever copied, and never decoded, so any depth and number of channels will do.
must not panic

import cursor

const pcm_tag = 1
const extensible_tag = 0xfffe  // The real tag is then at byte 24 of the format.

// A WAV file's size field has 32 bits, and also counts 36 bytes of header and a byte of padding.
const max_sound_bytes = (1 << 32) - 1 - 36 - 1

// In frames a second. Timings are in milliseconds, so each of those has to have a frame.
pub type Rate = Int where 1000 <= it <= 0xffff_ffff
type Channels = Int where 1 <= it <= 0xffff
type Depth = Int where 1 <= it <= 4  // In bytes.

// A header has to be able to hold the size of a frame, and of a second.
pub data Format { rate: Rate, channels: Channels, depth: Depth }
  where channels * depth <= 0xffff and rate * (channels * depth) <= 0xffff_ffff

Format is Shown {
  fn text(self) -> Text {
    "{@rate} Hz, {8 * @depth} bits, {@channels.with_noun("channel", "channels")}"
  }
}

pub data Sound { format: Format, bytes: [u8] }

pub table Problem | message: Str {
  not_wav         | "isn't a WAV file"
  cut_short       | "is cut short"
  compressed      | "isn't plain PCM sound of 8, 16, 24 or 32 bits"
  too_slow        | "has a rate below 1000 Hz"
  damaged         | "has a damaged header"
}

pub fn Format.frame_size(self) -> Size { @channels * @depth }

// The most frames that one WAV file can hold.
pub fn Format.max_frames(self) -> Size { max_sound_bytes / @frame_size() }

// 8-bit sound is unsigned, so it rests at 128.
pub fn Format.silent_byte(self) -> u8 {
  if @depth == 1 { 128 } else { 0 }
}

// Returns the first frame that starts at or after a time, or none if no WAV file is that long.
pub fn Format.frame_at(self, ms: Size) -> Size? {
  claim if result is some(frame) { (frame - 1) * 1000 < ms * @rate <= frame * 1000 }
  claim (result is none) == (ms * @rate > @max_frames() * 1000)

  frame = (try ms.checked_mul(@rate)).ceil_div(1000)
  if frame <= @max_frames() { frame } else { none }
}

// Returns the millisecond in which a frame starts.
pub fn Format.ms_at(self, frame: Size) -> Size {
  claim result == frame * 1000 / @rate

  frame / @rate * 1000 + frame % @rate * 1000 / @rate
}

pub fn decode(file: [u8]) -> Sound fails Problem {
  claim if succeeds { result.bytes.size % result.format.frame_size() == 0 }

  if file.size < 12 or file[..4] != "RIFF".bytes or file[8..12] != "WAVE".bytes { fail :not_wav }

  var chunks = cursor.new(file[12..])
  format = decode_format(find_chunk(edit chunks, "fmt "))
  bytes = find_chunk(edit chunks, "data")
  if bytes.size % format.frame_size() != 0 { fail :cut_short }
  Sound { format, bytes }
}

// Returns the body of the next chunk with this name, and skips others, such as a recorder's notes.
fn find_chunk(edit chunks: cursor.Cursor, name: [u8]) -> [u8] fails Problem {
  {
    loop {
      _ = chunks.bytes(chunks.position() % 2)  // A chunk starts at an even offset.
      found = chunks.bytes(4)
      size = chunks.le32()
      body = chunks.bytes(size)
      if found == name { return body }
    }
  } catch _ {
    fail :cut_short
  }
}

fn decode_format(body: [u8]) -> Format fails Problem {
  if body.size < 16 { fail :damaged }
  var tag = body.load_le16(0)
  if tag == extensible_tag { tag = body.le16(24) else fail :damaged }
  bits = body.load_le16(14)
  if tag != pcm_tag or bits is not 8 | 16 | 24 | 32 { fail :compressed }

  depth: Depth = bits / 8
  channels = Channels.of(body.load_le16(2)) else fail :damaged
  rate = Rate.of(body.load_le32(4)) else fail :too_slow
  frame_size = channels * depth
  if body.load_le16(12) != frame_size or rate * frame_size > 0xffff_ffff { fail :damaged }
  Format { rate, channels, depth }
}

// Returns the bytes that go before the frames.
pub fn Format.header(self, frames: Size) -> List<u8> {
  require frames <= @max_frames()

  size = frames * @frame_size()
  var header = copy "RIFF".bytes
  header.put_le32(u32(36 + size + size % 2))
  header.extend("WAVEfmt ")
  header.put_le32(16)
  header.put_le16(pcm_tag)
  header.put_le16(u16(@channels))
  header.put_le32(u32(@rate))
  header.put_le32(u32(@rate * @frame_size()))
  header.put_le16(u16(@frame_size()))
  header.put_le16(u16(8 * @depth))
  header.extend("data")
  header.put_le32(u32(size))
  header
}

// Returns the bytes that go after the frames, to make the file's size even.
pub fn Format.padding(self, frames: Size) -> List<u8> {
  if frames % 2 == 1 and @frame_size() % 2 == 1 { [0] } else { [] }
}
