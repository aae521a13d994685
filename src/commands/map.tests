// What `map` reports and saves.
import server/scenarios { CommandResult, read_file, read_file_bytes, run_command, write_file }
import /src/geometry { Grid, Row }
import /src/main {
  default_band, edit_recording, few, save_recording, saved_part, saved_recording, small_clip,
  small_map, whine, with_tool,
}
import /src/recording { Recording }
import /src/report
import /src/steering { Listener }

test "map finds the cricket that simulate placed, and admits its limits" with scenarios {
  with_tool(() => {
    expect run_command(small_clip).exit_code == 0
    result = run_command(small_map)
    expect result.exit_code == 0 and result.stderr == ""
    expect result.stdout.contains("     1        0.08        0.20         0.0        21.8   0.")
    expect not result.stdout.contains("\n     2   ")
    expect result.stdout.contains("Distance gets vague far from the microphones")
    expect result.stdout.contains("Pure tones can leave ghost peaks")
  })
}

test "a part gives the report and the CSV of a file that holds just that part" with scenarios {
  // A frame is 0.0000208 s.
  (options, start, end) = each(
    ("--from 0.005 --to 0.015", 240, 720),
    ("--from 0.005011 --to 0.01501", 241, 720),
    ("--from 0.00501", 240, 960),
    ("--to 0.015011", 0, 721),
    ("--from -0.00001 --to 0.02001", 0, 960),
  )

  with_tool(() => {
    expect run_command(small_clip).exit_code == 0
    result = run_command("{small_map} {options} --csv part.csv")

    write_file("a.wav", saved_part(start, end))
    expect result.exit_code == 0 and result == run_command("{small_map} --csv cut.csv")
    expect read_file("part.csv") == read_file("cut.csv")
  })
}

test "a loud sound outside the band is mapped, but isn't listed" with scenarios {
  with_tool(() => {
    expect run_command(small_clip).exit_code == 0
    edit_recording((edit recording) => {
      recording.channels = List.filled_by(6, index => List.filled_by(recording.frames, frame => {
        whine(frame + 2 * index) + recording.channels[index][frame] / 20.0
      }))
    })

    text = run_command("{small_map} --csv a.csv").stdout
    expect text.contains("     1        0.08        0.20         0.0")
      and not text.contains("\n     2   ")
    expect text.contains("dB.\n\nA sound outside the band was left off the list.\n{few}\nDistance")

    heard = default_band.apply(saved_recording())
    map = Listener.new(heard, Row { count: 6, spacing: 0.1 }).map(Grid.covering(0.24, 0.3, 0.02))
    var csv = List<u8>()
    report.write_csv(map, bytes => csv.extend(bytes))
    expect read_file_bytes("a.csv") == csv
  })
}

test "--check compares the two maps, and leaves the report as it was" with scenarios {
  with_tool(() => {
    expect run_command(small_clip).exit_code == 0
    result = run_command("{small_map} --check")
    expect result.exit_code == 0 and result.stderr.contains("The maps agree exactly.")
    expect result.stdout == run_command(small_map).stdout
  })
}

test "--csv saves the map, but never over the recording" with scenarios {
  with_tool(() => {
    expect run_command(small_clip).exit_code == 0
    before = read_file_bytes("a.wav")
    expect run_command("{small_map} --csv ./a.wav")
      == CommandResult { exit_code: 2, stderr: "crickets: --csv names the recording itself\n" }

    expect run_command("{small_map} --csv a.csv").exit_code == 0
    expect read_file("a.csv")?.lines().size == 1 + 13 * 15
    expect read_file_bytes("a.wav") == before
  })
}

test "any samples at all can be mapped" (frames: List<(i8, i16, Bool)>) with scenarios {
  channels = [
    frames.map(frame => F32(frame.0) / 32_768.0),
    frames.map(frame => F32(frame.1) / 32_768.0),
    frames.map(frame => if frame.2 { F32(1) } else { F32(-1) }),
  ]

  with_tool(() => {
    save_recording(Recording { rate: 16_000, frames: frames.size, channels })

    // Sound crosses this row within one sample, so only an empty clip is too short.
    for command in ["map", "census --slice 0.001"] {
      result = run_command("{command} a.wav --spacing 0.01 --step 3")
      expect result.exit_code == if frames.is_empty() { 2 } else { 0 }
    }
  })
}
