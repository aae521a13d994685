import codec

fn hex(text: Str) -> List<u8> { codec.from_hex(text.replace(" ", "")) else panic("it's hex") }

fn chunk(name: Str, body: [u8]) -> List<u8> {
  concat([name, u32(body.size).le_bytes(), body, List.filled(body.size % 2, u8(0))])
}

fn riff(chunks: List<List<u8>>) -> List<u8> { chunk("RIFF", concat(["WAVE", chunks.join([])])) }

// Two channels of 16 bits, at 8,000 samples a second.
const stereo = "0100 0200 401f0000 007d0000 0400 1000"

fn file_of(format: Str, frames: Str) -> List<u8> {
  riff([chunk("fmt ", hex(format)), chunk("data", hex(frames))])
}

// All of a file's samples. Unlike `open`, this takes two channels, which keep these tests short.
fn parsed(file: [u8]) -> Recording fails Problem {
  wave = parse(file)
  wave.decode(Span { start: 0, end: wave.frames })
}

test "the format, worked by hand" {
  recording = Recording { rate: 8000, frames: 2, channels: [[0.5, -1.0], [0.0, -0.25]] }
  file = file_of(stereo, "0040 0000 0080 00e0")
  expect encode(recording) == file
  expect parsed(file) == recording
}

test "full scale doesn't wrap" {
  file = encode(Recording { rate: 8000, frames: 1, channels: [[1.0], [-1.0]] })
  expect file == file_of(stereo, "ff7f 0080")
}

test "decoding undoes encoding" (rate: SampleRate, frames: List<(i16, i16, i16)>) {
  recording = Recording {
    rate,
    frames: frames.size,
    channels: [
      frames.map(frame => F32(frame.0) / 32_768.0),
      frames.map(frame => F32(frame.1) / 32_768.0),
      frames.map(frame => F32(frame.2) / 32_768.0),
    ],
  }

  expect parsed(encode(recording)) == recording
}

test "a field recorder's file, with 24 bits, an extensible header and a chunk of odd size" {
  format = "feff 0200 401f0000 80bb0000 0600 1800 1600 1800 00000000"
    + "0100 0000 0000 1000 8000 00aa00389b71"
  file =
    riff([chunk("bext", "odd"), chunk("fmt ", hex(format)), chunk("data", hex("000040 ffffff"))])
  expect parsed(file).channels == [[0.5], [-1.0 / 8_388_608.0]]
}

test "32-bit samples" {
  file = file_of("0100 0200 401f0000 00fa0000 0800 2000", "00000020 00000080")
  expect parsed(file).channels == [[0.25], [-1.0]]
}

test "a file that's cut short anywhere is refused" {
  file = file_of(stereo, "0040 0000 0080 00e0")
  for size in 0..12 { expect parsed(file[..size]) fails :not_wav }
  for size in 12..file.size { expect parsed(file[..size]) fails :truncated }
}

test "a long chunk, a tag or padding may follow the samples, but nothing longer" {
  chunks = [chunk("fmt ", hex(stereo)), chunk("data", hex("0040 0000"))]
  file = riff(chunks + List.filled(each(0, 1), chunk("iXML", " ".repeat(70_000))))
  expect parsed(concat([file, " ".repeat(65_536)])).channels == [[0.5], [0.0]]
  expect parsed(concat([file, " ".repeat(65_537)])) fails :unfinished
}

// The file's first size counts all of these.
fn followed_by(chunks: List<List<u8>>) -> List<u8> {
  riff([chunk("fmt ", hex(stereo)), chunk("data", hex("0040 0000"))] + chunks)
}

fn filler(size: Size) -> List<u8> { List.filled(size, u8(0xaa)) }

test "only 64 KB may follow the counted samples, besides tags" {
  tags = List.filled(each(0, 1, 2), chunk(each("LIST", "id3 ", "~ ~ "), filler(70_001)))
  expect parsed(followed_by(tags + [filler(65_536)])).channels == [[0.5], [0.0]]
  expect parsed(followed_by(tags + [filler(65_537)])) fails :miscounted
}

test "a tag is whole, has a printable name, isn't samples, and follows only tags" {
  tag = chunk("LIST", filler(70_000))
  after = each(
    copy tag[..tag.size - 2],
    chunk("data", filler(70_000)),
    chunk("LIS\u{7f}", filler(70_000)),
    chunk("\u{1f}IST", filler(70_000)),
    chunk("data", []) + tag,
    filler(2) + tag,
    List.filled(70_000, u8(0)),
  )

  expect parsed(followed_by([after])) fails :miscounted
}

test "a tag may follow the padding of an odd number of bytes, and may lack its own" {
  format = hex("0100 0300 401f0000 40190100 0900 1800")
  file = riff([chunk("fmt ", format), chunk("data", filler(9)), chunk("iXML", filler(70_001))])
  body = file[8..file.size - each(0, 1)]
  expect parsed(concat(["RIFF", u32(body.size).le_bytes(), body])).frames == 1
}

test "a first size that's only a placeholder counts for nothing" {
  file = file_of(stereo, "0040 0000")
  start = concat(["RIFF", hex(each("00000000", "ffffffff")), file[8..]])
  expect parsed(start) == parsed(file)
  expect parsed(concat([start, " ".repeat(65_537)])) fails :unfinished
}

test "each refusal gives its reason" {
  expect parsed("RIFF....AVI LIST") fails :not_wav
  expect parsed(riff([chunk("data", [])])) fails :no_format
  expect parsed(file_of("0100 0200", "")) fails :no_format
  expect parsed(file_of("feff 0200 401f0000 007d0000 0400 1000", "")) fails :no_format
  expect parsed(file_of("0300 0200 401f0000 00fa0000 0800 2000", "")) fails :unsupported
  expect parsed(file_of("0100 0200 401f0000 803e0000 0200 0800", "")) fails :unsupported
  expect parsed(file_of("0100 0100 401f0000 803e0000 0200 1000", "")) fails :bad_channels
  expect parsed(file_of("0100 0101 401f0000 80be3e00 0202 1000", "")) fails :bad_channels
  expect parsed(file_of("0100 0200 00000000 00000000 0400 1000", "")) fails :bad_rate
  expect parsed(file_of("0100 0200 401f0000 007d0000 0600 1000", "")) fails :bad_frame_size
  expect parsed(file_of(stereo, "0040")) fails :bad_frame_size
}

test "two channels are refused, but damage is reported first" {
  expect open(file_of(stereo, "0040 0000")) fails :too_few
  expect open(file_of(stereo, "0040")) fails :bad_frame_size
}

test "a file holds up to 4 GB" {
  expect can_hold(16, 134_217_726) and not can_hold(16, 134_217_727)
}

// Writes the top `width` bytes of each word, and returns the file and what it should be read as.
fn file_with(words: [i32], channels: MicrophoneCount, width: SampleWidth) -> (List<u8>, Recording) {
  frames = words.size / channels
  var format = hex("0100"), data = List<u8>()
  format.put_le16(u16(channels))
  format.put_le32(44_100)
  format.put_le32(u32(44_100 * channels * width))
  format.put_le16(u16(channels * width))
  format.put_le16(u16(8 * width))

  var samples = List.filled(channels, List<F32>())
  for index, word in words[..frames * channels] {
    data.extend(u32.wrap(word).le_bytes()[4 - width..])
    number = Int(word) >> (8 * (4 - width))
    samples[index % channels].push(F32(F64(number) / F64(1 << (8 * width - 1))))
  }

  (
    riff([chunk("fmt ", format), chunk("data", data)]),
    Recording { rate: 44_100, frames, channels: samples },
  )
}

test "samples of every width go to the right channel and frame" (
  words: List<i32>,
  width: SampleWidth,
  count: u8,
) {
  (file, recording) = file_with(words, 2 + count % 4, width)
  expect parsed(file) == recording
}

test "they do with many frames, and with the most channels" {
  words = List.filled_by(1024, index => i32.wrap(index * 2_654_435_761))
  (file, recording) = file_with(words, each(2, 3, 256), each(2, 3, 4))
  expect parsed(file) == recording
}

test "a part is decoded as a file of just its frames would be" {
  words = List.filled_by(15, index => i32.wrap(index * 2_654_435_761))
  (width, start, size) = (each(2, 3, 4), each(0..3), each(0..4))
  (file, _) = file_with(words, 3, width)
  (_, part) = file_with(words[3 * start..3 * (start + size)], 3, width)
  expect open(file).decode(Span { start, end: start + size }) == part
}

test "a part is cut out as a file of just its frames, to the last bit and the padding" {
  words = List.filled_by(15, index => i32.wrap(index * 2_654_435_761))
  (width, start, size) = (each(2, 3, 4), each(0..3), each(0..4))
  (file, _) = file_with(words, 3, width)
  (part, _) = file_with(words[3 * start..3 * (start + size)], 3, width)
  expect open(file).cut(Span { start, end: start + size }) == part
}

test "a part of a field recorder's file gets a plain header, and no tags" {
  format = "feff 0200 401f0000 80bb0000 0600 1800 1600 1800 00000000"
    + "0100 0000 0000 1000 8000 00aa00389b71"
  samples = chunk("data", hex("010203 040506 0708f9 0a0b0c"))
  file = riff([chunk("bext", "odd"), chunk("fmt ", hex(format)), samples, chunk("iXML", "tag")])
  expect parse(file).cut(Span { start: 1, end: 2 })
    == file_of("0100 0200 401f0000 80bb0000 0600 1800", "0708f9 0a0b0c")
}

test "a header for the most samples that a file can have doesn't wrap" {
  start = header(Format { channels: 2, rate: 8000, width: 2 }, 0xffff_fffc)
  expect start.le32(4) == 0xffff_ffff and start.le32(40) == 0xffff_fffc
}
