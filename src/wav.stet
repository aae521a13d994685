// Reads and writes WAV files that have a channel for each microphone.
//
// A file is "RIFF", a size and "WAVE", and then chunks. Each chunk has a four-letter name, a 32-bit
// size, and that many bytes, padded to an even number. "fmt " describes the samples, and "data"
// holds them as frames, which have one sample from each channel. Numbers are little-endian.
import parallel
import ./geometry { MicrophoneCount, SampleRate }
import ./recording { Recording }

pub table Problem | message: LogLine {
  not_wav         | "it isn't a WAV file"
  truncated       | "the file is cut short"
  no_format       | "the file doesn't describe its samples"
  unsupported     | "its samples have to be 16-, 24- or 32-bit integers"
  bad_channels    | "it needs from 2 to 256 channels, one for each microphone"
  bad_rate        | "its sample rate has to be from 8000 to 768000"
  bad_frame_size  | "its frames don't match its channels"
}

const header_size = 44
const pcm = 1
const extensible = 0xfffe  // The real format's code comes later in the chunk.

type SampleWidth = Int where 2 <= it <= 4  // in bytes
type Format { channels: MicrophoneCount, rate: SampleRate, width: SampleWidth }

pub fn decode(file: [u8]) -> Recording fails Problem {
  claim never panics

  if file.size < 12 or not file.starts_with("RIFF") or not file[8..].starts_with("WAVE") {
    fail :not_wav
  }

  var format: Format? = none, at: Size = 12
  loop {
    size = file.le32(at + 4) else fail :truncated
    body = file.slice(at + 8, at + 8 + size) else fail :truncated
    if file[at..].starts_with("fmt ") { format = decode_format(body) }
    if file[at..].starts_with("data") { return decode_frames(body, format else fail :no_format) }
    at += 8 + body.size + body.size % 2
  }
}

fn decode_format(body: [u8]) -> Format fails Problem {
  if body.size < 16 { fail :no_format }
  tag = body.load_le16(0)
  code = if tag == extensible { body.le16(24) else fail :no_format } else { tag }
  bits = Int(body.load_le16(14))
  if code != pcm or bits % 8 != 0 { fail :unsupported }

  width = SampleWidth.of(bits / 8) else fail :unsupported
  channels = MicrophoneCount.of(body.load_le16(2)) else fail :bad_channels
  rate = SampleRate.of(body.load_le32(4)) else fail :bad_rate
  if body.load_le16(12) != channels * width { fail :bad_frame_size }
  Format { channels, rate, width }
}

fn decode_frames(body: [u8], format: Format) -> Recording fails Problem {
  frame_size = format.channels * format.width
  if body.size % frame_size != 0 { fail :bad_frame_size }

  frames = body.size / frame_size
  channels = parallel.filled_by(format.channels, channel => {
    if format.width == 2 {
      return decode_16_bits(body, frames, format.channels, channel)
    }

    List.filled_by(frames, frame => {
      at = frame * frame_size + channel * format.width
      decode_sample(body[at..at + format.width])
    })
  })

  Recording { rate: format.rate, frames, channels }
}

// The usual width needs no loop over a sample's bytes.
fn decode_16_bits(body: [u8], frames: Size, channels: MicrophoneCount, channel: Int) -> List<F32> {
  List.filled_by(frames, frame => {
    at = 2 * (frame * channels + channel)
    body.prefetch(at + 2048)
    F32(i16.wrap(body.load_le16(at))) / 32_768.0
  })
}

// Shifts the bytes into the top of a 32-bit word, so that every width has the same sign and scale.
fn decode_sample(bytes: [u8]) -> F32 {
  var word = u32(0)
  for byte in bytes { word = (word >> 8) | (u32(byte) << 24) }
  F32(i32.wrap(word)) / 2_147_483_648.0
}

// Whether a file of 16-bit samples can hold this much, as its sizes have 32 bits.
pub fn can_hold(channels: MicrophoneCount, frames: Size) -> Bool {
  frames <= (Int(u32.max_value()) - header_size) / (2 * channels)
}

// Writes 16-bit samples.
pub fn encode(recording: Recording) -> List<u8> {
  require can_hold(recording.channels.size, recording.frames)

  frame_size = 2 * recording.channels.size
  data_size = frame_size * recording.frames
  var file = copy "RIFF".bytes
  file.put_le32(u32(header_size - 8 + data_size))
  file.extend("WAVEfmt ")
  file.put_le32(16)
  file.put_le16(pcm)
  file.put_le16(u16(recording.channels.size))
  file.put_le32(u32(recording.rate))
  file.put_le32(u32(recording.rate * frame_size))
  file.put_le16(u16(frame_size))
  file.put_le16(16)
  file.extend("data")
  file.put_le32(u32(data_size))

  for frame in 0..recording.frames {
    for channel in recording.channels {
      // A sample of exactly 1 is a step above the largest 16-bit number.
      level = (channel[frame] * 32_768.0).round().to_int_clamped(-32_768, 32_767)
      file.put_le16(u16.wrap(level))
    }
  }

  file
}
