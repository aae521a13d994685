// What the tests in commands/ share. Those run the real main on a simulated machine, mostly on a
// recording called a.wav. The clips are short, to keep them quick.
import server/scenarios { CommandResult, read_file, read_file_bytes, run_command, write_file }

pub fn with_tool(scene: fn()) { scenarios.run(main, autostart: false, scene) }

pub const small_clip =
  "simulate -o a.wav --seconds 0.02 --microphones 6 --spacing 0.1 --cricket 0.08,0.2"

pub const small_map = "map a.wav --spacing 0.1 --width 0.24 --depth 0.3"
pub const small_census = "census a.wav --spacing 0.1 --width 0.24 --depth 0.3"
pub const default_band = Band { low: 3000.0, high: 7000.0 }
pub const few = "With under ten working microphones, singers are often missed or misplaced."

// Three of these eight microphones hiss. The second and the seventh are the loudest, and the fifth
// only stands out once they're left out.
pub const three_hissing: [u8] = embed "../test/hiss.wav"

pub fn has_file(path: Str) -> Bool { read_file_bytes(path) is not none }

pub fn saved_bytes() -> List<u8> { read_file_bytes("a.wav") else panic("it was saved") }

pub fn saved_recording() -> Recording { wav.decode(saved_bytes()) }

pub fn save_recording(recording: Recording) { write_file("a.wav", wav.encode(recording)) }

// A file of just these frames of a.wav. It's made without the code that the commands cut parts
// with.
pub fn saved_part(start: Size, end: Size) -> List<u8> {
  whole = saved_recording()
  channels = whole.channels.map(channel => copy channel[start..end])
  wav.encode(Recording { rate: whole.rate, frames: end - start, channels })
}

pub fn edit_recording(change: fn(edit Recording)) {
  var recording = saved_recording()
  change(edit recording)
  save_recording(recording)
}

// It hisses at full volume, until this frame or the end of a.wav.
pub fn make_second_microphone_hiss(until: Size? = none) {
  var rng = random.new(1)
  edit_recording((edit recording) => {
    for frame in 0..(until else recording.frames) {
      recording.channels[1][frame] = F32(2.0 * rng.float() - 1.0)
    }
  })
}

// A tone at 10 kHz.
pub fn whine(frame: Size) -> F32 { F32(0.9 * (1.31 * F64(frame)).sin()) }

// Unlike `wav.encode`, this writes any number of channels, and samples of any width in bytes.
pub fn wav_file(channels: Int, rate: Int, width: Int, samples: [u8]) -> List<u8> {
  concat([
    "RIFF",
    u32(36 + samples.size).le_bytes(),
    "WAVEfmt ",
    u32(16).le_bytes(),
    u16(1).le_bytes(),
    u16(channels).le_bytes(),
    u32(rate).le_bytes(),
    u32(rate * channels * width).le_bytes(),
    u16(channels * width).le_bytes(),
    u16(8 * width).le_bytes(),
    "data",
    u32(samples.size).le_bytes(),
    samples,
  ])
}

test "map and census refuse a recording of two channels, and save nothing" with scenarios {
  command = "{each("map", "census --clips clips")} stereo.wav --csv a.csv {each("", "--to 5")}"
  with_tool(() => {
    expect run_command("simulate -o stereo.wav --microphones 2 --cricket 0.5,1.2")
      == CommandResult {
        stdout: "Recorded 1 s from 2 microphones, 0.2 m apart.\n  cricket at 0.5,1.2\n",
      }

    expect run_command("{command} --step 0.5") == CommandResult {
      exit_code: 1,
      stderr: "crickets: can't map the recording: it has too few microphones, and needs at least 3\n",
    }

    expect not has_file("a.csv") and not has_file("clips/singer-1.wav")
  })
}

test "too few channels are refused before a part or a band that doesn't suit them" with scenarios {
  (command, channels, message) = each(
    ("map a.wav", 1, "it needs from 3 to 256 channels, one for each microphone"),
    ("census a.wav --to 5 --high 9000", 2, "it has too few microphones, and needs at least 3"),
  )

  with_tool(() => {
    write_file("a.wav", wav_file(channels, 8192 * channels, 2, "AB".repeat(128 * channels)))
    expect run_command(command)
      == CommandResult { exit_code: 1, stderr: "crickets: can't map the recording: {message}\n" }
  })
}

test "map and census refuse options that don't suit the recording" with scenarios {
  (command, too_short) =
    each(("map", "the clip is shorter than"), ("census", "a slice is shorter than"))
  (options, message) = each(
    ("--low 5000 --high 4000", "--low has to be below --high"),
    ("--low 20", "at least 1000 Hz"),
    ("--high 24000", "below half the sample rate of 48000 Hz"),
    ("--spacing 2", too_short),
    ("--step 0.001 --width 100 --depth 100", "over 100 million positions"),
    ("--step nan", "--step"),
    ("--from 0.01 --to 0.01", "empty or backwards"),
    ("--from 0.01 --to 0.010005", "empty or backwards"),
    ("--from 0.015 --to 0.005", "empty or backwards"),
    ("--from 0.02", "empty or backwards"),
    ("--to 0", "empty or backwards"),
    ("--from -0.000011", "within the recording"),
    ("--to 0.020011", "within the recording"),
    ("--from 1", "within the recording"),
    ("--to 1e300", "within the recording"),
    ("--to nan", "--to"),
    ("--from 0.019", too_short),
  )

  with_tool(() => {
    expect run_command(small_clip).exit_code == 0
    result = run_command("{command} a.wav {options}")
    expect result.exit_code == 2 and result.stdout == "" and result.stderr.contains(message)
  })
}

test "map and census refuse a missing or damaged recording" with scenarios {
  command = "{each("map", "census")} a.wav {each("", "--to 0.01", "--to 5")}"
  with_tool(() => {
    expect run_command(command)
      == CommandResult { exit_code: 1, stderr: "crickets: \"a.wav\": no such file or folder\n" }

    expect run_command(small_clip).exit_code == 0
    whole = saved_bytes()
    write_file("a.wav", whole[..whole.size - 1])
    expect run_command(command) == CommandResult {
      exit_code: 1,
      stderr: "crickets: can't map the recording: the file is cut short\n",
    }
  })
}

test "a header that counts too few samples is refused, though its total is right" with scenarios {
  command = each("map", "census", "census --to 0.01")
  with_tool(() => {
    channels = List.filled(12, List.filled(3008, F32(0x5050) / 32_768.0))
    whole = wav.encode(Recording { rate: 16_384, frames: 3008, channels })
    write_file("short.wav", concat([whole[..40], u32(256 * 24).le_bytes(), whole[44..]]))
    result = run_command("{command} short.wav --spacing 0.05 --step 1")
    expect result.exit_code == 1 and result.stdout == ""
    expect result.stderr.contains("header is wrong")
  })
}

test "a census refuses --check, and slices that are too short" with scenarios {
  (options, message) = each(
    ("--check", "unknown option"),
    ("--slice 0", "above 0"),
    ("--slice -1", "above 0"),
    ("--slice nan", "--slice"),
    ("--slice 0.00001", "a slice would be empty"),
    ("--slice 0.0014", "a slice is shorter than"),
  )

  with_tool(() => {
    expect run_command(small_clip).exit_code == 0
    result = run_command("{small_census} {options}")
    expect result.exit_code == 2 and result.stdout == "" and result.stderr.contains(message)
  })
}

// Two crickets sing at once, so both rows have the same slice.
const duet = "simulate -o a.wav --seconds 0.04 --microphones 8 --spacing 0.1 --cricket 0.2,0.3 --cricket -0.2,0.3"

const duet_map = "--spacing 0.1 --width 0.6 --depth 0.4"
const duet_census = "census a.wav {duet_map}"

test "each row gets a clip, and the report and the CSV stay the same" with scenarios {
  with_tool(() => {
    expect run_command(duet).exit_code == 0
    result = run_command("{duet_census} --csv with.csv --clips june/clips")
    expect result.exit_code == 0 and result == run_command("{duet_census} --csv without.csv")
    expect read_file("with.csv") == read_file("without.csv")

    expect read_file_bytes("june/clips/singer-1.wav") == read_file_bytes("a.wav")
    expect read_file_bytes("june/clips/singer-2.wav") == read_file_bytes("a.wav")
    expect not has_file("june/clips/singer-3.wav")
  })
}

test "a clip replaces a file of its name, and other files stay" with scenarios {
  with_tool(() => {
    expect run_command(small_clip).exit_code == 0
    for name in ["singer-1.wav", "singer-2.wav", "notes.txt"] { write_file("clips/{name}", "old") }
    expect run_command("{small_census} --from 0.005 --to 0.015 --clips clips").exit_code == 0

    expect read_file_bytes("clips/singer-1.wav") == saved_part(240, 720)
    expect read_file("clips/singer-2.wav") == "old" and read_file("clips/notes.txt") == "old"
  })
}

test "an empty table makes nothing, whatever lines follow it" with scenarios {
  with_tool(() => {
    write_file("hiss.wav", three_hissing)
    census = "census hiss.wav --spacing 0.05 --width 2 --depth 0.5"
    expect run_command("{census} --clips hiss.wav/clips") == run_command(census)
  })
}

test "if the folder or a clip can't be written, there's a reason and no report" with scenarios {
  (obstacle, message) = each(
    ("clips", "\"clips\": it isn't a folder"),
    ("clips/singer-2.wav/notes.txt", "\"clips/singer-2.wav\": it's a folder"),
  )

  with_tool(() => {
    expect run_command(duet).exit_code == 0
    write_file(obstacle, "old")
    expect run_command("{duet_census} --clips clips")
      == CommandResult { exit_code: 1, stderr: "crickets: {message}\n" }
    expect read_file(obstacle) == "old"
  })
}

test "a census that would save a clip over its recording saves nothing" with scenarios {
  with_tool(() => {
    expect run_command(duet).exit_code == 0
    before = saved_bytes()
    write_file("clips/singer-2.wav", before)
    expect run_command("census clips/singer-2.wav {duet_map} --to 0.02 --csv a.csv --clips ./clips")
      == CommandResult {
        exit_code: 2,
        stderr: "crickets: a clip would replace the recording itself\n",
      }

    expect read_file_bytes("clips/singer-2.wav") == before
    expect not has_file("clips/singer-1.wav") and not has_file("a.csv")

    // No row has this number.
    write_file("clips/singer-3.wav", before)
    expect run_command("census clips/singer-3.wav {duet_map} --to 0.02 --clips clips").exit_code
      == 0
    expect read_file_bytes("clips/singer-3.wav") == before
  })
}

test "a command that's refused saves no clips" with scenarios {
  command = each(small_map, "{small_census} --csv a.wav", "{small_census} --slice 0.0014")
  with_tool(() => {
    expect run_command(small_clip).exit_code == 0
    result = run_command("{command} --clips clips")
    expect result.exit_code == 2 and result.stdout == "" and not has_file("clips/singer-1.wav")
  })
}

test "the CSV may go in the new folder" with scenarios {
  with_tool(() => {
    expect run_command(small_clip).exit_code == 0
    expect run_command("{small_census} --clips june --csv june/a.csv").exit_code == 0
    expect read_file("june/a.csv") == "from,to,singer,x,y\n0,0.02,1,0.08,0.20\n"
    expect has_file("june/singer-1.wav")
  })
}

test "the CSV may not have a clip's name, whether or not that's there yet" with scenarios {
  is_there = each(false, true)
  with_tool(() => {
    expect run_command(duet).exit_code == 0
    if is_there { write_file("clips/singer-2.wav", "old") }
    before = read_file("clips/singer-2.wav")
    expect run_command("{duet_census} --clips clips --csv ./clips/singer-2.wav")
      == CommandResult { exit_code: 2, stderr: "crickets: --csv names one of the clips\n" }
    expect read_file("clips/singer-2.wav") == before and not has_file("clips/singer-1.wav")
  })
}

test "if the CSV can't be written, no clip is" with scenarios {
  with_tool(() => {
    expect run_command(small_clip).exit_code == 0
    result = run_command("{small_census} --clips clips --csv missing/a.csv")
    expect result.exit_code == 1 and result.stdout == "" and not has_file("clips/singer-1.wav")
  })
}

// Makes a 16-bit file's samples wider, with random low bytes that a float can't hold.
fn widened(file: [u8], width: Int) -> List<u8> {
  var rng = random.new(1), samples = List<u8>()
  for sample in file[44..].chunks(2) {
    for _ in 2..width { samples.push(u8(rng.below(256))) }
    samples.extend(sample)
  }

  wav_file(file.load_le16(22), file.load_le32(24), width, samples)
}

test "a clip keeps the recording's rate and bits, and a microphone that's left out" with scenarios {
  width = each(2, 3, 4)
  with_tool(() => {
    expect run_command("{small_clip} --rate 44100").exit_code == 0
    make_second_microphone_hiss()
    file = widened(saved_bytes(), width)
    write_file("a.wav", file)
    expect run_command("{small_census} --clips clips").stdout.contains("Microphone 2 was left out")
    expect read_file_bytes("clips/singer-1.wav") == file
  })
}
