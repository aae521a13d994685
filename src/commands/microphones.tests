// What `map` and `census` do about microphones that are noisy, silent or too few.
import random
import server/scenarios { CommandResult, read_file, run_command, write_file }
import /src/main {
  default_band, edit_recording, few, make_second_microphone_hiss, save_recording, saved_recording,
  small_census, small_clip, small_map, three_hissing, whine, with_tool,
}
import /src/recording { Recording }
import /src/report

test "map leaves out a noisy microphone, and says which" with scenarios {
  with_tool(() => {
    expect run_command(small_clip).exit_code == 0
    edit_recording((edit recording) => recording.mute(1))
    without = run_command("{small_map} --csv without.csv").stdout

    make_second_microphone_hiss()
    note = "Microphone 2 was left out, for a loud sound that no singer explains.\n"
    expect run_command("{small_map} --csv a.csv").stdout
      == without.replace("Microphone 2 heard almost nothing.\n", note)
    expect without.contains("Microphone 2 heard almost nothing.\n")
    expect read_file("a.csv") == read_file("without.csv")
  })
}

test "a microphone that whines above the band is left out, with no other line" with scenarios {
  with_tool(() => {
    expect run_command(small_clip).exit_code == 0
    edit_recording((edit recording) => {
      recording.channels = recording.channels.map(channel => channel.map(sample => sample / 5.0))
      recording.channels[1] = List.filled_by(recording.frames, frame => whine(frame))
    })

    expect run_command(small_map).stdout.contains("dB.\n\nMicrophone 2 was left out")
  })
}

test "at most a quarter of the row is left out, and the report names each one" with scenarios {
  with_tool(() => {
    write_file("hiss.wav", three_hissing)
    result = run_command("map hiss.wav --spacing 0.05 --width 2 --depth 0.5")
    expect result.exit_code == 0 and result.stdout.ends_with("""
      No singer stands out from the noise.

      Microphone 2 was left out, for a loud sound that no singer explains.
      Microphone 7 was left out, for a loud sound that no singer explains.
      {few}
      {report.caveats}
      """)
  })
}

test "a census names the microphones that were left out, and when" with scenarios {
  with_tool(() => {
    write_file("hiss.wav", three_hissing)
    expect run_command("census hiss.wav --spacing 0.05 --width 2 --depth 0.5") == CommandResult {
      stdout: """
        0.008 s from 8 microphones, 0.05 m apart, filtered to 3000-7000 Hz
        2,525 positions, 0.02 m apart
        1 slice

        No singer stands out from the noise.

        Microphone 2 was left out, for a loud sound that no singer explains. (0-0.008 s)
        Microphone 7 was left out, for a loud sound that no singer explains. (0-0.008 s)
        {few}
        {report.caveats}
        """,
    }
  })
}

test "a microphone that hisses in one slice is only left out of that one" with scenarios {
  with_tool(() => {
    expect run_command(small_clip).exit_code == 0
    make_second_microphone_hiss(until: 480)
    expect run_command("{small_census} --slice 0.01").stdout.contains(
      "dB.\n\nMicrophone 2 was left out, for a loud sound that no singer explains. (0-0.01 s)\n{few}\nDist"
    )
  })
}

test "microphones aren't left out because the others are unplugged" with scenarios {
  live = each(3, 4, 6)
  with_tool(() => {
    expect run_command(
      "simulate -o a.wav --seconds 0.04 --spacing 0.1 --cricket -0.6,0.3"
    ).exit_code == 0
    edit_recording((edit recording) => {
      for channel in live..16 { recording.mute(channel) }
    })

    result = run_command("map a.wav --spacing 0.1 --width 1.2 --depth 0.3 --step 0.1")
    expect result.stdout.contains("     1       -0.60        0.30")
    expect not result.stdout.contains("left out")
  })
}

// Of these twelve microphones, the fourth and the last are dead, and the first dies halfway.
const three_dead: [u8] = embed "../../test/dead.wav"
const dead_map = "dead.wav --spacing 0.05 --width 2 --depth 0.5"

test "map names the microphones that heard almost nothing" with scenarios {
  with_tool(() => {
    write_file("dead.wav", three_dead)
    result = run_command("map {dead_map} --to 0.015625")
    expect result.exit_code == 0 and result.stdout.ends_with("""
      No singer stands out from the noise.

      Microphone 4 heard almost nothing.
      Microphone 12 heard almost nothing.
      {report.caveats}
      """)
  })
}

test "a census names them once, with their times" with scenarios {
  with_tool(() => {
    write_file("dead.wav", three_dead)
    expect run_command("census {dead_map} --slice 0.015625") == CommandResult {
      stdout: """
        0.031 s from 12 microphones, 0.05 m apart, filtered to 3000-7000 Hz
        2,525 positions, 0.02 m apart
        2 slices

        No singer stands out from the noise.

        Microphone 1 heard almost nothing. (0.016-0.031 s)
        Microphone 4 heard almost nothing. (0-0.031 s)
        Microphone 12 heard almost nothing. (0-0.031 s)
        {few}
        {report.caveats}
        """,
    }
  })
}

// A weak microphone is 26 dB down, and a loose one 40 dB.
table Wiring | gain: F64 {
  good       | 1.0
  weak       | 0.05
  loose      | 0.01
  unplugged  | 0.0
}

// Each microphone has a hiss of its own, and an offset that the filter removes.
fn hiss_through(wirings: [Wiring]) -> Recording {
  var rng = random.new(1)
  channels =
    wirings.map(wiring => List.filled_by(320, _ => F32(0.3 + 0.1 * wiring.gain * rng.normal())))
  Recording { rate: 16_000, frames: 320, channels }
}

const tiny_map = "a.wav --spacing 0.03 --step 3"

fn numbers_in(text: Str, ending: Str) -> List<Int> {
  text.lines()
    .filter_map(line => (try line.strip_prefix("Microphone ")).cut_text(ending).0.to_int())
}

test "a microphone is named just if three that aren't left out are over 1,000 times as strong" (
  first: [Wiring; 3],
  more: List<Wiring>,
  is_census: Bool,
) with scenarios {
  recording = hiss_through(copy first[..] + more.first_items(11))
  with_tool(() => {
    save_recording(recording)
    text = run_command("{if is_census { "census" } else { "map" }} {tiny_map}").stdout

    heard = default_band.apply(saved_recording())
    left_out = numbers_in(text, " was left out")
    kept = List
      .filled_by(heard.channels.size, index => index + 1)
      .filter(number => not left_out.has(number))
    energies = heard.channels.map(channel => channel.sum(sample => F64(sample).powi(2)))
    third = kept.map(number => energies[number - 1]).sorted().last_items(3)[0]
    expect text.ends_with(report.caveats)
    expect numbers_in(text, " heard almost nothing.")
      == kept.filter(number => third > 1000.0 * energies[number - 1])
  })
}

test "any row is refused, or warned of once, just if too few microphones work" (
  count: u8,
  faults: List<(u8, Wiring)>,
  is_census: Bool,
  is_coarse: Bool,
) with scenarios {
  var wirings = List.filled(2 + count % 13, Wiring.good)
  for (index, wiring) in faults.first_items(5) { wirings[index % wirings.size] = wiring }
  with_tool(() => {
    save_recording(hiss_through(wirings))
    command = if is_census { "census" } else { "map" }
    step = if is_coarse { 0.1 } else { 0.02 }
    result = run_command("{command} a.wav --spacing 0.03 --width 0.1 --depth 0.1 --step {step}")
    expect result.exit_code == if wirings.size == 2 { 1 } else { 0 }

    working = wirings.size - result.stdout.count("\nMicrophone ")
    is_short = wirings.size > 2 and working < 10
    expect result.stdout.count(few) == if is_short { 1 } else { 0 }
    expect result.stdout.contains("\n{few}\n{if is_coarse { "The step" } else { "Distance" }}")
      == is_short
  })
}
