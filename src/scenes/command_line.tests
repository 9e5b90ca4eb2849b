// The options, `generate` and the exit codes.
import server/scenarios { CommandResult, run_command, start_command, write_file }
import ../main { refused, table_of, with_tool }

test "a wrong command line exits with 2" with scenarios {
  with_tool(() => {
    expect run_command("rank refs x") == refused(2, "x: no such file or folder")
    expect run_command("rank refs").exit_code == 2
    expect run_command("rank refs class -n 0").exit_code == 2
    expect run_command("--help").stdout.contains("usage")
  })
}

test "only rank takes --csv" with scenarios {
  with_tool(() => {
    expect run_command("{each("compare refs class", "generate samples")} --csv")
      == refused(2, "unknown option --csv (see --help)")
  })
}

fn given_twice(option: Str) -> CommandResult { refused(2, "{option} was given twice (see --help)") }

test "a second --sample or --top doesn't hide the first" with scenarios {
  with_tool(() => {
    expect run_command("rank refs class --sample Ann --sample Bo") == given_twice("--sample")
    expect run_command("compare refs class --sample Bo --sample Bo") == given_twice("--sample")
    expect run_command("rank refs class -n 1 --top 2") == given_twice("--top")
  })
}

test "a repeated flag is refused with other options between" with scenarios {
  with_tool(() => {
    expect run_command("rank refs class --estimate --top 1 --estimate") == given_twice("--estimate")
  })
}

test "every option in a command's help may be given once, and not twice" with scenarios {
  command = each("rank refs class", "compare refs class", "generate samples")
  with_tool(() => {
    words = run_command("{command} --help").stdout.words().list()
    for i, option in words {
      if not option.starts_with("--") or option == "--help" { continue }
      given = match words[i + 1] {
        "N" => "{option} 2"
        "NAME" => "{option} Bo"
        else => "{option}"
      }

      expect run_command("{command} {given}").exit_code == 0
      expect run_command("{command} {given} {given}") == given_twice(option)
    }
  })
}

test "a value or a file that's spelled like an option isn't a repeat" with scenarios {
  with_tool(() => {
    write_file("--csv", "name,1,pan\n--csv,1,1\n")
    expect run_command("rank --csv --sample=--csv -- --csv --csv")
      == table_of("--csv,1,0.000000,,--csv")
  })
}

test "what generate prints can be ranked" with scenarios {
  with_tool(() => {
    write_file("places", run_command("generate references --count 8 --seed 7").stdout)
    write_file("students", run_command("generate samples --count 2").stdout)
    lines = run_command("rank places students").stdout.lines().map(line => Text(line))
    expect (lines.size, lines[0], lines[7]) == (13, "student-001", "student-002")
  })
}

test "a reader that goes away ends the tool with 141" with scenarios {
  with_tool(() => {
    process = start_command("rank refs class")
    process.close_output()
    expect process.wait_for_exit(1m) == 141
  })
}
