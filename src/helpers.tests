import ./wav { Format }

// In this format a frame is one byte, and lasts a millisecond.
pub const one_per_ms = Format { rate: 1000, channels: 1, depth: 1 }

pub fn wav_file(format: Format, sound: [u8]) -> List<u8> {
  frames = sound.size / format.frame_size()
  concat([format.header(frames), sound, format.padding(frames)])
}
