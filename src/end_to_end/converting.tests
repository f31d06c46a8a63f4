// `convert`, and the tables and files of readings that it accepts.
import server/scenarios { CommandResult, read_file, run_command, write_file }
import ../main { convert_again, fit_with, refused, table_header, with_tool }

test "convert adds a utc column, and keeps the others" with scenarios {
  with_tool(() => {
    expect run_command("convert - --table steady.csv", input: "note,fine,coarse\n\"a,b\", 1,100\n")
      == CommandResult {
        stdout: "note,fine,coarse,utc\n\"a,b\", 1,100,2020-01-01T00:00:00.003906250Z\n",
      }

    expect run_command("convert ticks.csv --table steady.csv -o out.csv") == CommandResult {}
    expect read_file("out.csv") == "coarse,fine,utc\n150,64,2020-01-01T00:00:50.250000000Z\n"
  })
}

test "a tick outside the table gets no time" with scenarios {
  with_tool(() => {
    expect run_command("convert - --table steady.csv", input: "coarse,fine\n200,0\n200,1\n99,255\n")
      == CommandResult {
        exit_code: 1,
        stdout: "coarse,fine,utc\n200,0,2020-01-01T00:01:40.000000000Z\n200,1,\n99,255,\n",
        stderr: "correlate: no segment covers 2 rows, starting at line 3, so utc is empty there\n",
      }
  })
}

test "after a reset, the partition has to be given" with scenarios {
  with_tool(() => {
    expect run_command("convert ticks.csv --table reset.csv") == refused(
      "ticks.csv: line 1: the clock was reset, so add a partition column or use --partition"
    )
    expect run_command("convert ticks.csv --table reset.csv --partition 2").stdout
      == "coarse,fine,utc\n150,64,2020-02-01T00:02:30.250000000Z\n"

    input = "partition,coarse,fine\n2,100,0\n1,100,0\n"
    expect run_command("convert - --table reset.csv", input: input).stdout
      == "partition,coarse,fine,utc\n2,100,0,2020-02-01T00:01:40.000000000Z\n"
        + "1,100,0,2020-01-01T00:00:00.000000000Z\n"
    expect run_command("convert - --table reset.csv --partition 1", input: input)
      == refused("-: line 1: there's a partition column, so --partition can't be used")
  })
}

test "a row gets a time only from its own partition" with scenarios {
  with_tool(() => {
    input = "image,partition,coarse,fine\n\"a,b\",1,150,64\nc,2,150,64\nd,1,250,0\ne,3,150,64\n"
    expect run_command("convert - --table reset.csv", input: input) == CommandResult {
      exit_code: 1,
      stdout: """
        image,partition,coarse,fine,utc
        "a,b",1,150,64,2020-01-01T00:00:50.250000000Z
        c,2,150,64,2020-02-01T00:02:30.250000000Z
        d,1,250,0,
        e,3,150,64,

        """,
      stderr: "correlate: no segment covers 2 rows, starting at line 4, so utc is empty there\n",
    }
  })
}

test "the partition has to be given even if only one covers the reading" with scenarios {
  with_tool(() => {
    expect run_command("convert - --table reset.csv", input: "coarse,fine\n250,0\n")
      == refused("-: line 1: the clock was reset, so add a partition column or use --partition")
  })
}

test "each subtick has its own time, up to a fine clock's last reading" with scenarios {
  input = """
    coarse,fine,received
    18446744073709551495,0,2020-01-01T00:00:00Z
    18446744073709551555,0,2020-01-01T00:01:00Z
    18446744073709551615,0,2020-01-01T00:02:00Z
    """
  expected = """
    coarse,fine,utc
    18446744073709551495,1,2020-01-01T00:00:00.0000000000000036Z
    18446744073709551495,2,2020-01-01T00:00:00.0000000000000071Z
    18446744073709551614,281474976710655,2020-01-01T00:01:59.9999999999999964Z

    """
  with_tool(() => {
    fitted = fit_with(input, "-o t", subticks: 1 << 48)
    expect fitted.exit_code == 0 and fitted.stdout == "" and fitted.stderr.contains("3 fit")
    expect convert_again(expected) == CommandResult { stdout: expected }
  })
}

test "a table that runs through a built-in leap second is refused" with scenarios {
  segment =
    "1,1,256,100,0,2016-12-31T23:59:00.000000000Z,221,0,2017-01-01T00:01:00.000000000Z,0.000000"
  with_tool(() => {
    write_file("t", "{table_header}{segment}\n")
    expect run_command("convert - --table t", input: "coarse,fine\n100,0\n")
      == refused("t: line 2: the segment is invalid: it contains a leap second")
  })
}

test "convert writes nothing for bad input" with scenarios {
  with_tool(() => {
    command = "convert - --table steady.csv"
    expect run_command(command, input: "coarse,fine\n100,0\n100,256\n")
      == refused("-: line 3: fine must be less than 256, which is a second")
    expect run_command(command, input: "coarse,fine\n-1,0\n")
      == refused("-: line 2: coarse must be a whole number from 0 to 2^64 - 1")
    expect run_command(command, input: "coarse,fine,utc\n")
      == refused("-: line 1: there's already a column named utc")
    expect run_command(command, input: [0xff]) == refused("-: the file isn't UTF-8")
    expect run_command("convert ticks.csv --table ticks.csv")
      == refused("ticks.csv: line 1: there's no column named partition")
    expect run_command("convert ticks.csv --table x") == refused(`"x": no such file or folder`)
  })
}
