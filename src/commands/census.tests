// What `census` reports, and its CSV.
import server/scenarios { CommandResult, read_file, read_file_bytes, run_command }
import /src/main { small_census, small_clip, small_map, with_tool }
import /src/report

test "a census says when the cricket sang, counting from the recording's start" with scenarios {
  (options, slices, sang) = each(
    ("", "1 slice", "0-0.02"),
    ("--slice 1e300", "1 slice", "0-0.02"),
    ("--slice 0.01", "2 slices", "0-0.02"),
    ("--slice 0.010011", "1 slice", "0-0.02"),
    ("--from 0.006 --to 0.017 --slice 0.005", "2 slices", "0.006-0.017"),
    // Sound takes 0.0015 s to cross the row, and the only slice is longer than that.
    ("--from 0.01 --to 0.0119 --slice 0.001", "1 slice", "0.01-0.012"),
  )

  with_tool(() => {
    expect run_command(small_clip).exit_code == 0
    result = run_command("{small_census} {options}")
    expect result.exit_code == 0 and result.stderr == ""
    expect result.stdout.contains("\n{slices}\n") and result.stdout.ends_with(report.caveats)
    expect result.stdout.contains("\n     1        0.08        0.20        21.8 ")
    expect result.stdout.contains("   {sang}\n")
  })
}

test "--csv saves a census's sightings, but never over the recording" with scenarios {
  with_tool(() => {
    expect run_command(small_clip).exit_code == 0
    before = read_file_bytes("a.wav")
    for command in [small_census, "{small_census} --to 0.01", "{small_map} --to 0.01"] {
      expect run_command("{command} --csv ./a.wav")
        == CommandResult { exit_code: 2, stderr: "crickets: --csv names the recording itself\n" }
    }

    expect run_command("{small_census} --slice 0.01 --csv a.csv").exit_code == 0
    expect read_file("a.csv") == "from,to,singer,x,y\n0,0.01,1,0.08,0.20\n0.01,0.02,1,0.08,0.20\n"
    expect read_file_bytes("a.wav") == before
  })
}
