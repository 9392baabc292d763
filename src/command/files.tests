// The command line, and the files that a run reads, replaces or can't save.
import server/scenarios { CommandResult, read_file, read_file_bytes, run_command, write_file }
import ../main { focus, is_whole_ppm, plain_beam, with_bench }

test "a wrong command line exits with 2" with scenarios {
  with_bench(focus, () => {
    expect run_command(each("bench", "bench out more")).exit_code == 2
  })
}

test "a file that can't be read exits with 2" with scenarios {
  with_bench(focus, () => {
    expect run_command("x out")
      == CommandResult { exit_code: 2, stderr: "beam-modes: \"x\": no such file or folder\n" }
  })
}

test "a picture that can't be saved exits with 2, and no table is printed" with scenarios {
  with_bench(focus, () => {
    write_file("out/plane-1.ppm/in-the-way", "")
    outcome = run_command("bench out")
    expect outcome.exit_code == 2
      and outcome.stdout == ""
      and outcome.stderr.contains("plane-1.ppm")
  })
}

test "the bench file isn't overwritten" with scenarios {
  with_bench(focus, () => {
    write_file("plane-1.ppm", focus)
    expect run_command("plane-1.ppm .").exit_code == 2
    expect read_file("plane-1.ppm") == focus
  })
}

test "the side view doesn't overwrite the bench file either" with scenarios {
  text = "{plain_beam}\ngap 100 mm\n"
  with_bench(text, () => {
    write_file("side.ppm", text)
    expect run_command("side.ppm .") == CommandResult {
      exit_code: 2,
      stderr: "beam-modes: a picture would overwrite the bench file\n",
    }

    expect read_file("side.ppm") == text
  })
}

test "a rerun replaces its own pictures, and leaves other files alone" with scenarios {
  with_bench(focus, () => {
    for name in ["side", "plane-1", "plane-2"] { write_file("out/{name}.ppm", "earlier") }
    expect run_command("bench out").exit_code == 0
    expect is_whole_ppm("out/side.ppm") and is_whole_ppm("out/plane-1.ppm")
    expect read_file("out/plane-2.ppm") == "earlier"
  })
}

test "a power cut after a run leaves no picture empty or cut short" with scenarios {
  with_bench(focus, () => {
    expect run_command("bench out").exit_code == 0
    seed = each(0..8)  // This chooses which of the writes that weren't synced are lost.
    scenarios.main_host().edit_disk(disk => disk.restart(seed))
    for name in ["out/side.ppm", "out/plane-1.ppm"] {
      expect read_file_bytes(name) is none or is_whole_ppm(name)
    }
  })
}
