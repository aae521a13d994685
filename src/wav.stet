// Reads and writes WAV files that have a channel for each microphone.
//
// A file is "RIFF", a size and "WAVE", and then chunks. Each chunk has a four-letter name, a 32-bit
// size, and that many bytes, padded to an even number. "fmt " describes the samples, and "data"
// holds them as frames, which have one sample from each channel. Numbers are little-endian.
import parallel
import ./geometry { MicrophoneCount, SampleRate }
import ./recording { Recording }
import ./span { Span }

// Why `open` refuses a file. `bad_channels` is for one channel or over 256, and `too_few` is for
// two. Both messages say what `open` takes, so that nobody is sent to try two channels in vain.
pub table Problem | message: LogLine {
  not_wav         | "it isn't a WAV file"
  truncated       | "the file is cut short"
  unfinished      | "the file is much longer than its header says, so it may not have been finished"
  miscounted      | "its header is wrong, since much of the file is neither counted samples nor tags"
  no_format       | "the file doesn't describe its samples"
  unsupported     | "its samples have to be 16-, 24- or 32-bit integers"
  bad_channels    | "it needs from 3 to 256 channels, one for each microphone"
  too_few         | "it has too few microphones, and needs at least 3"
  bad_rate        | "its sample rate has to be from 8000 to 768000"
  bad_frame_size  | "its frames don't match its channels"
}

const header_size = 44
const pcm = 1
const extensible = 0xfffe  // The real format's code comes later in the chunk.

// A tag or padding may follow what the header counts. More than this is taken for samples, which a
// recorder leaves uncounted if it loses power.
const most_uncounted = 65_536

type SampleWidth = Int where 2 <= it <= 4  // in bytes
pub data Format { channels: MicrophoneCount, rate: SampleRate, width: SampleWidth }

// A file that's well formed from end to end. Its samples take up to twice the room once they're
// decoded, so that's left until a part of them is needed.
pub type Wave { pub readonly format: Format, pub readonly frames: Size, body: [u8] }
  claim @body.size == @frames * @format.channels * @format.width and @frames < 1 << 30

// The commands' reader. Two microphones can't place a singer, so it refuses two channels. But such
// a file is well formed, and `simulate` can write one, so any damage to it is reported first.
pub fn open(file: [u8]) -> Wave fails Problem {
  claim never panics
  claim terminates
  claim succeeds == (contents(file) is some((format, _)) and format.channels >= 3)
  claim if succeeds and contents(file) is some((format, body)) {
    result.format == format and result.body == body
  }

  wave = parse(file)
  if wave.format.channels < 3 { fail :too_few }
  wave
}

// Takes just the files that are well formed, which have from 2 to 256 channels.
fn parse(file: [u8]) -> Wave fails Problem {
  claim never panics
  claim terminates
  claim succeeds == (contents(file) is not none)
  claim if succeeds and contents(file) is some((format, body)) {
    result.format == format and result.body == body
  }

  if file.size < 12 or not file.starts_with("RIFF") or not file[8..].starts_with("WAVE") {
    fail :not_wav
  }

  var format: Format? = none, at: Size = 12
  loop {
    invariant contents_from(file, at, format) == contents(file)
    decreases file.size + 1 - at

    size = file.le32(at + 4) else fail :truncated
    body = file.slice(at + 8, at + 8 + size) else fail :truncated
    if file[at..].starts_with("fmt ") { format = decode_format(body) }
    if file[at..].starts_with("data") {
      // Other chunks may follow, up to the size that the file starts with, unless that's too large.
      (samples_end, stated_end) = (at + 8 + body.size, 8 + Int(file.load_le32(4)))
      end = if stated_end <= file.size { max(samples_end, stated_end) } else { samples_end }
      if file.size - end > most_uncounted { fail :unfinished }

      // That size may be right though the samples' own is too small.
      padding = body.size % 2
      if padding + untagged(file, samples_end + padding) > most_uncounted { fail :miscounted }
      return count_frames(body, format else fail :no_format)
    }

    at += 8 + body.size + body.size % 2
  }
}

// Returns how many bytes are left after the run of tags that begins at `start`. A tag is a whole
// chunk with a printable name, other than more samples.
fn untagged(file: [u8], start: Size) -> Int {
  claim never panics
  claim terminates
  claim result == after_tags(file, start)

  var at = start
  while file.le32(at + 4) is some(size) and at + 8 + size <= file.size {
    // Passing a tag leaves the answer as it was.
    invariant after_tags(file, at) == after_tags(file, start)
    decreases file.size + 1 - at

    name = file[at..at + 4]
    if name.starts_with("data") or not name.all(byte => byte is ' '..='~') { break }
    at += 8 + Int(size) + size % 2
  }

  file.size - at
}

fn decode_format(body: [u8]) -> Format fails Problem {
  claim if succeeds { format_in(body) == result } else { format_in(body) is none }

  if body.size < 16 { fail :no_format }
  tag = body.load_le16(0)
  code = if tag == extensible { body.le16(24) else fail :no_format } else { tag }
  bits = Int(body.load_le16(14))
  if code != pcm or bits % 8 != 0 { fail :unsupported }

  width = SampleWidth.of(bits / 8) else fail :unsupported
  channels = MicrophoneCount.of(body.load_le16(2)) else fail :bad_channels
  rate = SampleRate.of(body.load_le32(4)) else fail :bad_rate
  if body.load_le16(12) != channels * width { fail :bad_frame_size }
  Format { channels, rate, width }
}

fn count_frames(body: [u8], format: Format) -> Wave fails Problem {
  proved require body.size < 1 << 32
  claim succeeds == (body.size % (format.channels * format.width) == 0)
  claim if succeeds { result.format == format and result.body == body }

  frame_size = format.channels * format.width
  if body.size % frame_size != 0 { fail :bad_frame_size }
  Wave { format, frames: body.size / frame_size, body }
}

pub fn Wave.decode(self, part: Span) -> Recording {
  require part.end <= @frames
  claim never panics
  claim terminates

  // It's the recording of a file that holds just those frames.
  claim is_recording(result, @format, frames_of(@body, @format, part))

  decode_frames(@bytes_of(part), @format, part.size())
}

fn Wave.bytes_of(self, part: Span) -> [u8] {
  require part.end <= @frames

  frame_size = @format.channels * @format.width
  @body[part.start * frame_size..part.end * frame_size]
}

fn decode_frames(body: [u8], format: Format, frames: Size) -> Recording {
  proved require body.size == frames * format.channels * format.width
  claim is_recording(result, format, body)

  channels = parallel.filled_by(format.channels, channel => {
    if format.width == 2 {
      decode_16_bits(body, frames, format.channels, channel)
    } else {
      decode_wide(body, frames, format, channel)
    }
  })

  Recording { rate: format.rate, frames, channels }
}

// The usual width needs no loop over a sample's bytes.
fn decode_16_bits(body: [u8], frames: Size, channels: MicrophoneCount, channel: Int) -> List<F32> {
  proved require body.size == frames * channels * 2 and 0 <= channel < channels
  claim never panics
  claim result.size == frames
  claim every frame, sample in result {
    identical(sample, level(body, frame * channels + channel, 2))
  }

  List.filled_by(frames, frame => {
    at = 2 * (frame * channels + channel)
    body.prefetch(at + 2048)
    F32(i16.wrap(body.load_le16(at))) / 32_768.0
  })
}

fn decode_wide(body: [u8], frames: Size, format: Format, channel: Int) -> List<F32> {
  proved require body.size == frames * format.channels * format.width and format.width > 2
  proved require 0 <= channel < format.channels
  claim never panics
  claim result.size == frames
  claim every frame, sample in result {
    identical(sample, level(body, frame * format.channels + channel, format.width))
  }

  List.filled_by(
    frames,
    frame => decode_sample(body, frame * format.channels + channel, format.width),
  )
}

// Puts the bytes at the top of a 32-bit word, so that both widths have the same sign and scale.
inline fn decode_sample(body: [u8], index: Int, width: SampleWidth) -> F32 {
  proved require width > 2 and 0 <= index and index * width + width <= body.size
  claim never panics
  claim identical(result, level(body, index, width))

  at = index * width
  word = if width == 4 {
    body.load_le32(at)
  } else {
    (u32(body.load_le16(at)) << 8) + (u32(body[at + 2]) << 24)
  }

  F32(i32.wrap(word)) / 2_147_483_648.0
}

// Whether a file of 16-bit samples can hold this much, as its sizes have 32 bits.
pub fn can_hold(channels: MicrophoneCount, frames: Size) -> Bool {
  frames <= (Int(u32.max_value()) - header_size) / (2 * channels)
}

// Writes 16-bit samples.
pub fn encode(recording: Recording) -> List<u8> {
  require can_hold(recording.channels.size, recording.frames)

  format = Format { channels: recording.channels.size, rate: recording.rate, width: 2 }
  var file = header(format, u32(2 * format.channels * recording.frames))
  for frame in 0..recording.frames {
    for channel in recording.channels {
      // A sample of exactly 1 is a step above the largest 16-bit number.
      level = (channel[frame] * 32_768.0).round().to_int_clamped(-32_768, 32_767)
      file.put_le16(u16.wrap(level))
    }
  }

  file
}

// Writes a file of just these frames. Their bytes are copied, since decoding rounds 32-bit samples.
pub fn Wave.cut(self, part: Span) -> List<u8> {
  require part.end <= @frames

  // The file is well formed, and holds that part exactly as it was recorded.
  claim contents(result) is some((format, body))
    and format == @format
    and body == frames_of(@body, @format, part)

  samples = @bytes_of(part)
  var file = header(@format, u32(samples.size))
  file.extend(samples)
  if samples.size % 2 == 1 { file.push(0) }
  proof reads_back(file, @format, samples.size)
  file
}

// Writes all that comes before the samples, which take `data_size` bytes.
fn header(format: Format, data_size: u32) -> List<u8> {
  claim result.size == 44 and is_header(result, format, data_size)

  frame_size = format.channels * format.width
  rest_size = header_size - 8 + Int(data_size) + Int(data_size) % 2
  var file = copy "RIFF".bytes

  // Samples can be a few bytes too many for this size to count. It's then the usual placeholder.
  file.put_le32(u32.of(rest_size) else u32.max_value())
  file.extend("WAVEfmt ")
  file.put_le32(16)
  file.put_le16(pcm)
  file.put_le16(u16(format.channels))
  file.put_le32(u32(format.rate))
  file.put_le32(u32(format.rate * frame_size))
  file.put_le16(u16(frame_size))
  file.put_le16(u16(8 * format.width))
  file.extend("data")
  file.put_le32(data_size)
  file
}

// The rest is for the claims. It says what a file holds, and shares no code with the reader.

// The format and the bytes of the first "data" chunk, if the file is well formed up to its end.
spec fn contents(file: [u8]) -> (Format, [u8])? {
  if appears_at(file, "RIFF", 0) and appears_at(file, "WAVE", 8) {
    contents_from(file, 12, none)
  } else {
    none
  }
}

spec fn contents_from(file: [u8], at: Int, format: Format?) -> (Format, [u8])? {
  decreases file.size + 1 - at

  if at < 0 or at + 8 > file.size { return none }
  size = Int(file.load_le32(at + 4))
  if at + 8 + size > file.size { return none }
  (body, next) = (file[at + 8..at + 8 + size], at + 8 + size + size % 2)
  if appears_at(file, "fmt ", at) { return contents_from(file, next, try format_in(body)) }
  if not appears_at(file, "data", at) { return contents_from(file, next, format) }
  if not is_counted(file, at + 8 + size) { return none }
  if size % 2 + after_tags(file, next) > 65_536 { return none }
  known = try format
  if size % (known.channels * known.width) == 0 { (known, body) } else { none }
}

// Whether the file ends within 64 KB of its samples' end, or of the end that its first size gives.
spec fn is_counted(file: [u8], samples_end: Int) -> Bool {
  file.size - samples_end <= 65_536
    or file.size >= 8 and 0 <= file.size - (8 + Int(file.load_le32(4))) <= 65_536
}

// How many bytes are left once the tags from `at` on are passed. That's -1 if the file ends without
// a chunk's padding.
spec fn after_tags(file: [u8], at: Int) -> Int {
  decreases file.size + 1 - at

  if at < 0 or at + 8 > file.size { return file.size - at }
  size = Int(file.load_le32(at + 4))
  is_named = not appears_at(file, "data", at)
    and every index in at..at + 4 { 32 <= file[index] <= 126 }
  if is_named and at + 8 + size <= file.size {
    after_tags(file, at + 8 + size + size % 2)
  } else {
    file.size - at
  }
}

spec fn format_in(body: [u8]) -> Format? {
  if body.size < 16 { return none }
  (tag, channels, rate) = (body.load_le16(0), Int(body.load_le16(2)), Int(body.load_le32(4)))
  (frame_size, bits) = (Int(body.load_le16(12)), Int(body.load_le16(14)))
  is_pcm = tag == 1 or tag == 0xfffe and body.size >= 26 and body.load_le16(24) == 1
  if not is_pcm or bits is not (16 | 24 | 32) or 8 * frame_size != channels * bits { return none }
  if not (2 <= channels <= 256 and 8000 <= rate <= 768_000) { return none }
  Format { channels, rate, width: bits / 8 }
}

// Whether the file starts with a "fmt " chunk for this format, and then a "data" chunk of this
// size.
spec fn is_header(file: [u8], format: Format, data_size: Int) -> Bool {
  file.size >= 44
    and appears_at(file, "RIFF", 0)
    and appears_at(file, "WAVE", 8)
    and appears_at(file, "fmt ", 12)
    and file.load_le32(16) == 16
    and format_in(file[20..36]) == format
    and appears_at(file, "data", 36)
    and file.load_le32(40) == data_size
}

proof fn reads_back(file: [u8], format: Format, size: Int) {
  require is_header(file, format, size) and 44 + size <= file.size <= 45 + size
  require size % (format.channels * format.width) == 0
  claim contents(file) is some((found, body)) and found == format and body == file[44..44 + size]
}

spec fn frames_of(body: [u8], format: Format, part: Span) -> [u8] {
  frame_size = format.channels * format.width
  body.slice(part.start * frame_size, part.end * frame_size) else []
}

// A frame has one sample from each channel.
spec fn is_recording(recording: Recording, format: Format, body: [u8]) -> Bool {
  recording.rate == format.rate
    and recording.channels.size == format.channels
    and recording.frames * format.channels * format.width == body.size
    and every channel, samples in recording.channels {
      every frame, sample in samples {
        identical(sample, level(body, frame * format.channels + channel, format.width))
      }
    }
}

// One of the samples, as a share of full scale. Its last byte has the sign.
spec fn level(body: [u8], index: Int, width: Int) -> F32 {
  at = index * width
  if width < 2 or at < 0 or at + width > body.size { return 0.0 }
  last = Int(body[at + width - 1])
  top = if last < 128 { last } else { last - 256 }
  match width {
    2 => F32(body[at] + 256 * top) / 32_768.0
    3 => F32(256 * (body[at] + 256 * (body[at + 1] + 256 * top))) / 2_147_483_648.0
    else =>
      F32(body[at] + 256 * (body[at + 1] + 256 * (body[at + 2] + 256 * top))) / 2_147_483_648.0
  }
}
