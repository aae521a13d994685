// What `simulate` records, and what it refuses.
import server/scenarios { CommandResult, read_file, read_file_bytes, run_command }
import /src/main { saved_recording, with_tool }

test "simulate writes a recording, and says what's in it" with scenarios {
  with_tool(() => {
    result = run_command("simulate -o a.wav --seconds 0.01 --cricket -0.5,1 --tone 1,2")
    expect result == CommandResult {
      stdout: """
        Recorded 0.01 s from 16 microphones, 0.2 m apart.
          cricket at -0.5,1
          tone at 1,2

        """,
    }

    recording = saved_recording()
    expect (recording.channels.size, recording.rate, recording.frames) == (16, 48_000, 480)
  })
}

test "simulate gives a cricket its bout, and its usual song" with scenarios {
  with_tool(() => {
    clip = "simulate --seconds 0.02 --microphones 2 --noise 0"
    expect run_command("{clip} -o usual.wav --cricket 0,1").exit_code == 0
    expect run_command("{clip} -o both.wav --cricket 0,1,0,0.01 --cricket 1,1,0.5,9").stdout == """
      Recorded 0.02 s from 2 microphones, 0.2 m apart.
        cricket at 0,1 from 0 to 0.01 s
        cricket at 1,1 from 0.5 to 9 s

      """

    expect read_file_bytes("both.wav") == read_file_bytes("usual.wav")
  })
}

test "simulate places crickets at random if it's given none" with scenarios {
  (options, count) = each(("", 3), ("--random 0", 0), ("--random 1 --cricket 0,1", 2))
  with_tool(() => {
    result = run_command("simulate -o a.wav --seconds 0.001 {options}")
    expect result.exit_code == 0 and result.stdout.count("cricket at") == count
  })
}

test "simulate refuses what it can't record, and writes nothing" with scenarios {
  (options, message) = each(
    ("--cricket 1,-1", "with Y above 0"),
    ("--cricket 1,-1,0,1", "with Y above 0"),
    ("--cricket 1,1,0", "X,Y,FROM,TO"),
    ("--cricket 1,1,0,1,2", "X,Y,FROM,TO"),
    ("--cricket 1,1,-0.1,1", "0 <= FROM < TO"),
    ("--cricket 1,1,1,1", "0 <= FROM < TO"),
    ("--cricket 1,1,2,1", "0 <= FROM < TO"),
    ("--cricket 1,1,0,nan", "0 <= FROM < TO"),
    ("--tone 1,1,0,1", "has to be X,Y"),
    ("--microphones 1", "--microphones"),
    ("--spacing 0", "from 0.001 to 10000 metres"),
    ("--noise -1", "from 0 to 1000"),
    ("--seconds 0", "at least 0.001"),
    ("--seconds 3000", "4 GB"),
    ("--seconds 1e300", "4 GB"),
  )

  with_tool(() => {
    result = run_command("simulate -o a.wav {options}")
    expect result.exit_code == 2 and result.stderr.contains(message)
    expect read_file("a.wav") is none
  })
}
