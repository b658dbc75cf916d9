// The command line, the help, the exit codes and the examples in README.md.
import server/scenarios { CommandResult, run_command, start_command, write_file }
import ./frames { bent, chart_of }
import ./running { failure, gauge, with_tool }

const readme: [u8] = embed "../../README.md"
const example = embed "../../example/"

test "each example prints just the report that README.md shows" with scenarios {
  // A command and its report make up one indented block.
  parts = readme.utf8_lossy().split_text("\n    $ tmp/main ").map(part => copy part)
  expect parts.size == 3
  lines = parts[each(1, 2)].lines()
  end = 1
    + (lines[1..].find_where(line => not line.is_empty() and not line.starts_with("    "))
      else panic("some words follow the report"))
  shown = lines[1..end].map(line => line.trim_prefix("    ")).join("\n")

  with_tool(() => {
    for (name, bytes) in example { write_file("example/{name}", bytes) }
    expect run_command(lines[0]) == CommandResult { stdout: shown }
  })
}

test "the help describes the files" with scenarios {
  with_tool(() => { expect run_command("--help").stdout.contains("name,x,y,z") })
}

test "a mistake in the command or a file exits with 2" with scenarios {
  with_tool(() => {
    expect run_command("bent.csv").exit_code == 2
    expect run_command("gone.csv ref.csv") == failure(2, "gone.csv: no such file or folder")
    expect run_command("ref.csv bent.csv") == failure(
      2,
      "bent.csv: line 2: weights belong in the measured file, which comes first on the command line",
    )
    expect gauge(bent.replace("932", "9x2")) == failure(
      2,
      `shop.csv: line 5: z is "9x2", but has to be a number of millimeters from -1000000000 to 1000000000`,
    )
    expect gauge(bent.replace("tower", "towel"))
      == failure(2, `ref.csv has no point named "towel right", but it was measured`)
  })
}

test "files that are given in the wrong order exit with 2" with scenarios {
  intended = chart_of("fl fr rl rr")
  measured = """
    name,x,y,z,weight
    fl,550,200,300,1
    fr,-350,200,300,1
    rl,600,2000,300,1
    rr,-400,2000,300,1
    """
  with_tool(() => {
    expect gauge(intended, measured) == failure(
      2,
      "ref.csv: line 2: weights belong in the measured file, which comes first on the command line",
    )
  })
}

test "a reader that goes away ends the tool with 141" with scenarios {
  with_tool(() => {
    process = start_command("bent.csv ref.csv")
    process.close_output()
    expect process.wait_for_exit(1m) == 141
  })
}
