// What the tests in commands/ share. Those run the real main on a simulated machine, mostly on a
// recording called a.wav. The clips are short, to keep them quick.
import server/scenarios { read_file_bytes, write_file }

pub fn with_tool(scene: fn()) { scenarios.run(main, autostart: false, scene) }

pub const small_clip =
  "simulate -o a.wav --seconds 0.02 --microphones 6 --spacing 0.1 --cricket 0.08,0.2"

pub const small_map = "map a.wav --spacing 0.1 --width 0.24 --depth 0.3"
pub const small_census = "census a.wav --spacing 0.1 --width 0.24 --depth 0.3"
pub const default_band = Band { low: 3000.0, high: 7000.0 }
pub const few = "With under ten working microphones, singers are often missed or misplaced."

// Three of these eight microphones hiss. The second and the seventh are the loudest, and the fifth
// only stands out once they're left out.
pub const three_hissing: [u8] = embed "../test/hiss.wav"

pub fn has_file(path: Str) -> Bool { read_file_bytes(path) is not none }

pub fn saved_bytes() -> List<u8> { read_file_bytes("a.wav") else panic("it was saved") }

pub fn saved_recording() -> Recording {
  bytes = saved_bytes()
  wave = wav.open(bytes)
  wave.decode(Span { start: 0, end: wave.frames })
}

pub fn save_recording(recording: Recording) { write_file("a.wav", wav.encode(recording)) }

// A file of just these frames of a.wav. It's made without the code that the commands cut parts
// with.
pub fn saved_part(start: Size, end: Size) -> List<u8> {
  whole = saved_recording()
  channels = whole.channels.map(channel => copy channel[start..end])
  wav.encode(Recording { rate: whole.rate, frames: end - start, channels })
}

pub fn edit_recording(change: fn(edit Recording)) {
  var recording = saved_recording()
  change(edit recording)
  save_recording(recording)
}

// It hisses at full volume, until this frame or the end of a.wav.
pub fn make_second_microphone_hiss(until: Size? = none) {
  var rng = random.new(1)
  edit_recording((edit recording) => {
    for frame in 0..(until else recording.frames) {
      recording.channels[1][frame] = F32(2.0 * rng.float() - 1.0)
    }
  })
}

// A tone at 10 kHz.
pub fn whine(frame: Size) -> F32 { F32(0.9 * (1.31 * F64(frame)).sin()) }

// Unlike `wav.encode`, this writes any number of channels, and samples of any width in bytes.
pub fn wav_file(channels: Int, rate: Int, width: Int, samples: [u8]) -> List<u8> {
  concat([
    "RIFF",
    u32(36 + samples.size).le_bytes(),
    "WAVEfmt ",
    u32(16).le_bytes(),
    u16(1).le_bytes(),
    u16(channels).le_bytes(),
    u32(rate).le_bytes(),
    u32(rate * channels * width).le_bytes(),
    u16(channels * width).le_bytes(),
    u16(8 * width).le_bytes(),
    "data",
    u32(samples.size).le_bytes(),
    samples,
  ])
}
