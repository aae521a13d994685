// The options and recordings that `map` and `census` refuse.
import server/scenarios { CommandResult, run_command, write_file }
import /src/main { has_file, saved_bytes, small_census, small_clip, wav_file, with_tool }
import /src/recording { Recording }
import /src/wav

test "map and census refuse options that don't suit the recording" with scenarios {
  (command, too_short) =
    each(("map", "the clip is shorter than"), ("census", "a slice is shorter than"))
  (options, message) = each(
    ("--low 5000 --high 4000", "--low has to be below --high"),
    ("--low 20", "at least 1000 Hz"),
    ("--high 24000", "below half the sample rate of 48000 Hz"),
    ("--spacing 2", too_short),
    ("--step 0.001 --width 100 --depth 100", "over 100 million positions"),
    ("--step nan", "--step"),
    ("--from 0.01 --to 0.01", "empty or backwards"),
    ("--from 0.01 --to 0.010005", "empty or backwards"),
    ("--from 0.015 --to 0.005", "empty or backwards"),
    ("--from 0.02", "empty or backwards"),
    ("--to 0", "empty or backwards"),
    ("--from -0.000011", "within the recording"),
    ("--to 0.020011", "within the recording"),
    ("--from 1", "within the recording"),
    ("--to 1e300", "within the recording"),
    ("--to nan", "--to"),
    ("--from 0.019", too_short),
  )

  with_tool(() => {
    expect run_command(small_clip).exit_code == 0
    result = run_command("{command} a.wav {options}")
    expect result.exit_code == 2 and result.stdout == "" and result.stderr.contains(message)
  })
}

test "a census refuses --check, and slices that are too short" with scenarios {
  (options, message) = each(
    ("--check", "unknown option"),
    ("--slice 0", "above 0"),
    ("--slice -1", "above 0"),
    ("--slice nan", "--slice"),
    ("--slice 0.00001", "a slice would be empty"),
    ("--slice 0.0014", "a slice is shorter than"),
  )

  with_tool(() => {
    expect run_command(small_clip).exit_code == 0
    result = run_command("{small_census} {options}")
    expect result.exit_code == 2 and result.stdout == "" and result.stderr.contains(message)
  })
}

test "map and census refuse a missing or damaged recording" with scenarios {
  command = "{each("map", "census")} a.wav {each("", "--to 0.01", "--to 5")}"
  with_tool(() => {
    expect run_command(command)
      == CommandResult { exit_code: 1, stderr: "crickets: \"a.wav\": no such file or folder\n" }

    expect run_command(small_clip).exit_code == 0
    whole = saved_bytes()
    write_file("a.wav", whole[..whole.size - 1])
    expect run_command(command) == CommandResult {
      exit_code: 1,
      stderr: "crickets: can't map the recording: the file is cut short\n",
    }
  })
}

test "a header that counts too few samples is refused, though its total is right" with scenarios {
  command = each("map", "census", "census --to 0.01")
  with_tool(() => {
    channels = List.filled(12, List.filled(3008, F32(0x5050) / 32_768.0))
    whole = wav.encode(Recording { rate: 16_384, frames: 3008, channels })
    write_file("short.wav", concat([whole[..40], u32(256 * 24).le_bytes(), whole[44..]]))
    result = run_command("{command} short.wav --spacing 0.05 --step 1")
    expect result.exit_code == 1 and result.stdout == ""
    expect result.stderr.contains("header is wrong")
  })
}

test "map and census refuse a recording of two channels, and save nothing" with scenarios {
  command = "{each("map", "census --clips clips")} stereo.wav --csv a.csv {each("", "--to 5")}"
  with_tool(() => {
    expect run_command("simulate -o stereo.wav --microphones 2 --cricket 0.5,1.2")
      == CommandResult {
        stdout: "Recorded 1 s from 2 microphones, 0.2 m apart.\n  cricket at 0.5,1.2\n",
      }

    expect run_command("{command} --step 0.5") == CommandResult {
      exit_code: 1,
      stderr: "crickets: can't map the recording: it has too few microphones, and needs at least 3\n",
    }

    expect not has_file("a.csv") and not has_file("clips/singer-1.wav")
  })
}

test "too few channels are refused before a part or a band that doesn't suit them" with scenarios {
  (command, channels, message) = each(
    ("map a.wav", 1, "it needs from 3 to 256 channels, one for each microphone"),
    ("census a.wav --to 5 --high 9000", 2, "it has too few microphones, and needs at least 3"),
  )

  with_tool(() => {
    write_file("a.wav", wav_file(channels, 8192 * channels, 2, "AB".repeat(128 * channels)))
    expect run_command(command)
      == CommandResult { exit_code: 1, stderr: "crickets: can't map the recording: {message}\n" }
  })
}
