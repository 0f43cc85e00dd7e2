import codec
import ./helpers { one_per_ms, wav_file }

const stereo = Format { rate: 22_050, channels: 2, depth: 2 }

test "a file, worked by hand" {
  riff = "52494646 28000000 57415645"
  format = "666d7420 10000000 0100 0200 22560000 88580100 0400 1000"
  sound = "64617461 04000000 01020304"
  expect codec.hex(wav_file(stereo, [1, 2, 3, 4])) == "{riff}{format}{sound}".replace(" ", "")
}

test "what's written reads back, and has an even size" {
  format = Format { rate: each(1000, 44_100), channels: each(1, 2, 3), depth: each(1, 2, 3, 4) }
  sound = List.filled_by(each(0, 1, 6) * format.frame_size(), i => u8(i))
  file = wav_file(format, sound)
  expect decode(file) == Sound { format, bytes: sound }
  expect file.size % 2 == 0 and file.load_le32(4) == file.size - 8
}

test "the longest file's sizes fit in its header, and one more frame's wouldn't" {
  format = Format { rate: 8000, channels: each(1, 2, 3), depth: each(1, 2, 3, 4) }
  frames = format.max_frames()
  size = frames * format.channels * format.depth
  header = format.header(frames)
  expect header.load_le32(40) == size
  expect header.load_le32(4) == header.size - 8 + size + format.padding(frames).size
  longer = size + format.channels * format.depth
  expect header.size - 8 + longer + longer % 2 > 0xffff_ffff
}

test "other chunks are skipped, with their padding" {
  file = wav_file(one_per_ms, "abc")
  notes = concat(["LIST", [3, 0, 0, 0], "xyz", [0]])
  expect decode(concat([file[..12], notes, file[12..36], notes, file[36..], notes])).bytes
    == "abc".bytes
}

test "the extensible header is read" {
  var file = wav_file(stereo, "abcd")
  file.store_le32(16, 40)
  file.store_le16(20, 0xfffe)
  var extension = [u8(0); 24]
  extension[8] = 1
  expect decode(concat([file[..36], extension, file[36..]])).format == stereo
  extension[8] = 3  // Floating point.
  expect decode(concat([file[..36], extension, file[36..]])) fails :compressed
}

fn with_field(offset: Size, value: u16) -> List<u8> {
  var file = wav_file(stereo, "abcd")
  file.store_le16(offset, value)
  file
}

test "each kind of bad file is named" {
  expect decode("ID3 and then an MP3") fails :not_wav
  expect decode(with_field(20, 2)) fails :compressed
  expect decode(with_field(34, 12)) fails :compressed
  expect decode(with_field(22, 0)) fails :damaged
  expect decode(with_field(32, 3)) fails :damaged
  expect decode(with_field(24, 999)) fails :too_slow
  expect decode(with_field(40, 3)) fails :cut_short
  expect decode(wav_file(stereo, "abcd")[..each(12..48)]) fails :cut_short
}

test "times become frames, even when a millisecond isn't a whole number of them" {
  expect stereo.frame_at(0) == 0 and stereo.frame_at(1) == 23 and stereo.frame_at(20) == 441
  expect stereo.frame_at(1 << 55) is none
  for ms in 0..2100 { expect stereo.ms_at(try stereo.frame_at(ms)) == ms }
}
