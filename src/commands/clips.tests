// What `census --clips` saves, and what it leaves alone.
import random
import server/scenarios { CommandResult, read_file, read_file_bytes, run_command, write_file }
import /src/main {
  has_file, make_second_microphone_hiss, saved_bytes, saved_part, small_census, small_clip,
  small_map, three_hissing, wav_file, with_tool,
}

// Two crickets sing at once, so both rows have the same slice.
const duet = "simulate -o a.wav --seconds 0.04 --microphones 8 --spacing 0.1 --cricket 0.2,0.3 --cricket -0.2,0.3"

const duet_map = "--spacing 0.1 --width 0.6 --depth 0.4"
const duet_census = "census a.wav {duet_map}"

test "each row gets a clip, and the report and the CSV stay the same" with scenarios {
  with_tool(() => {
    expect run_command(duet).exit_code == 0
    result = run_command("{duet_census} --csv with.csv --clips june/clips")
    expect result.exit_code == 0 and result == run_command("{duet_census} --csv without.csv")
    expect read_file("with.csv") == read_file("without.csv")

    expect read_file_bytes("june/clips/singer-1.wav") == read_file_bytes("a.wav")
    expect read_file_bytes("june/clips/singer-2.wav") == read_file_bytes("a.wav")
    expect not has_file("june/clips/singer-3.wav")
  })
}

test "a clip replaces a file of its name, and other files stay" with scenarios {
  with_tool(() => {
    expect run_command(small_clip).exit_code == 0
    for name in ["singer-1.wav", "singer-2.wav", "notes.txt"] { write_file("clips/{name}", "old") }
    expect run_command("{small_census} --from 0.005 --to 0.015 --clips clips").exit_code == 0

    expect read_file_bytes("clips/singer-1.wav") == saved_part(240, 720)
    expect read_file("clips/singer-2.wav") == "old" and read_file("clips/notes.txt") == "old"
  })
}

test "an empty table makes nothing, whatever lines follow it" with scenarios {
  with_tool(() => {
    write_file("hiss.wav", three_hissing)
    census = "census hiss.wav --spacing 0.05 --width 2 --depth 0.5"
    expect run_command("{census} --clips hiss.wav/clips") == run_command(census)
  })
}

test "if the folder or a clip can't be written, there's a reason and no report" with scenarios {
  (obstacle, message) = each(
    ("clips", "\"clips\": it isn't a folder"),
    ("clips/singer-2.wav/notes.txt", "\"clips/singer-2.wav\": it's a folder"),
  )

  with_tool(() => {
    expect run_command(duet).exit_code == 0
    write_file(obstacle, "old")
    expect run_command("{duet_census} --clips clips")
      == CommandResult { exit_code: 1, stderr: "crickets: {message}\n" }
    expect read_file(obstacle) == "old"
  })
}

test "a census that would save a clip over its recording saves nothing" with scenarios {
  with_tool(() => {
    expect run_command(duet).exit_code == 0
    before = saved_bytes()
    write_file("clips/singer-2.wav", before)
    expect run_command("census clips/singer-2.wav {duet_map} --to 0.02 --csv a.csv --clips ./clips")
      == CommandResult {
        exit_code: 2,
        stderr: "crickets: a clip would replace the recording itself\n",
      }

    expect read_file_bytes("clips/singer-2.wav") == before
    expect not has_file("clips/singer-1.wav") and not has_file("a.csv")

    // No row has this number.
    write_file("clips/singer-3.wav", before)
    expect run_command("census clips/singer-3.wav {duet_map} --to 0.02 --clips clips").exit_code
      == 0
    expect read_file_bytes("clips/singer-3.wav") == before
  })
}

test "a command that's refused saves no clips" with scenarios {
  command = each(small_map, "{small_census} --csv a.wav", "{small_census} --slice 0.0014")
  with_tool(() => {
    expect run_command(small_clip).exit_code == 0
    result = run_command("{command} --clips clips")
    expect result.exit_code == 2 and result.stdout == "" and not has_file("clips/singer-1.wav")
  })
}

test "the CSV may go in the new folder" with scenarios {
  with_tool(() => {
    expect run_command(small_clip).exit_code == 0
    expect run_command("{small_census} --clips june --csv june/a.csv").exit_code == 0
    expect read_file("june/a.csv") == "from,to,singer,x,y\n0,0.02,1,0.08,0.20\n"
    expect has_file("june/singer-1.wav")
  })
}

test "the CSV may not have a clip's name, whether or not that's there yet" with scenarios {
  is_there = each(false, true)
  with_tool(() => {
    expect run_command(duet).exit_code == 0
    if is_there { write_file("clips/singer-2.wav", "old") }
    before = read_file("clips/singer-2.wav")
    expect run_command("{duet_census} --clips clips --csv ./clips/singer-2.wav")
      == CommandResult { exit_code: 2, stderr: "crickets: --csv names one of the clips\n" }
    expect read_file("clips/singer-2.wav") == before and not has_file("clips/singer-1.wav")
  })
}

test "if the CSV can't be written, no clip is" with scenarios {
  with_tool(() => {
    expect run_command(small_clip).exit_code == 0
    result = run_command("{small_census} --clips clips --csv missing/a.csv")
    expect result.exit_code == 1 and result.stdout == "" and not has_file("clips/singer-1.wav")
  })
}

// Makes a 16-bit file's samples wider, with random low bytes that a float can't hold.
fn widened(file: [u8], width: Int) -> List<u8> {
  var rng = random.new(1), samples = List<u8>()
  for sample in file[44..].chunks(2) {
    for _ in 2..width { samples.push(u8(rng.below(256))) }
    samples.extend(sample)
  }

  wav_file(file.load_le16(22), file.load_le32(24), width, samples)
}

test "a clip keeps the recording's rate and bits, and a microphone that's left out" with scenarios {
  width = each(2, 3, 4)
  with_tool(() => {
    expect run_command("{small_clip} --rate 44100").exit_code == 0
    make_second_microphone_hiss()
    file = widened(saved_bytes(), width)
    write_file("a.wav", file)
    expect run_command("{small_census} --clips clips").stdout.contains("Microphone 2 was left out")
    expect read_file_bytes("clips/singer-1.wav") == file
  })
}
