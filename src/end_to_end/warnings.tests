// The warnings of resets and silences, against a model that reads just the table and the report.
import random
import server/scenarios { CommandResult }
import ../flights { day, instant }
import ../main { fit_with, warnings_for, with_tool, written_report }
import ../seconds
import ./packet_files { Packet, Packets, daily, on_time, packets_at }

const steady_days = "1,1,256,1000000,0,2020-03-01T00:00:00.000000000Z,1172920,0,2020-03-03T00:02:00.000000000Z,0.000000"

// A row of the table or the report, by its columns' names.
type Record { cells: Map<Text, Text> }

// The file has no quotes.
fn records(csv: Str) -> List<Record> {
  lines = csv.lines().map(line => line.split(',').list())
  lines[1..].map(cells => Record {
    cells: Map.of_pairs(List.filled_by(cells.size, at => (Text(lines[0][at]), Text(cells[at])))),
  })
}

fn Record.cell(self, column: Str) -> Str {
  from self

  @cells.get(column) else panic("the file has that column")
}

fn Record.number(self, column: Str) -> Int { @cell(column).to_int() else panic("it's a number") }

fn Record.time(self, column: Str) -> i128 { instant(@cell(column)) }

// The clock has 256 subticks. In the table, `end` is "first_" or "last_".
fn Record.tick(self, end: Str = "") -> Int { 256 * @number("{end}coarse") + @number("{end}fine") }

// The warnings that an analyst would work out from the two files.
fn expected_resets(table: [Record], rows: [Record]) -> List<Text> {
  (first, last) = (table[0], table[table.size - 1])
  outliers = rows.filter(row => row.cell("status") == "outlier")
  early = outliers.filter(
    row => row.time("sent_utc") < first.time("first_utc") and row.tick() > first.tick("first_")
  )
  late = outliers.filter(
    row => row.time("sent_utc") > last.time("last_utc") and row.tick() < last.tick("last_")
  )
  (early.first_items(1) + late.first_items(1)).map(
    row => "warning: possible reset at line {row.cell("line")}"
  )
}

fn expected_silences(table: [Record], rows: [Record]) -> List<Text> {
  fitting = rows.filter(row => row.cell("status") == "fit").sorted_by(row => row.time("sent_utc"))
  var expected = List<Text>()
  for at in 1..fitting.size {
    (before, after) = (fitting[at - 1], fitting[at])
    from = (before.number("partition"), before.tick() + 1)
    to = (after.number("partition"), after.tick() - 1)
    is_crossed = table.any(segment => {
      partition = segment.number("partition")
      max((partition, segment.tick("first_")), from) <= min((partition, segment.tick("last_")), to)
    })

    if is_crossed and after.time("sent_utc") - before.time("sent_utc") > 864_000 * seconds.second {
      (start, end) = (before.cell("sent_utc"), after.cell("sent_utc"))
      expected.push("warning: long silence from {start} to {end}")
    }
  }

  expected
}

// The seed shuffles the packets' lines.
fn expect_warnings_to_match_files(trusted: Packets, rejected: Packets, seed: u64) {
  var lines = trusted.csv().lines()[1..].map(line => "{line},5"), rng = random.new(seed)
  lines.append(rejected.csv().lines()[1..].map(line => "{line},0"))
  rng.shuffle(edit lines)
  result = fit_with("coarse,fine,received,margin\n" + lines.join("\n"), "--filter 'margin >= 3'")
  if result.stdout == "" {
    expect result.exit_code == 1 and not result.stderr.contains("warning")
    return
  }

  (table, rows) = (records(result.stdout), records(written_report()))
  expect result.exit_code == 0
  expect result.stderr.lines()[1..].map(line => Text(line))
    == expected_resets(table, rows) + expected_silences(table, rows)
}

test "a reset with too few packets beyond it gets a warning" with scenarios {
  input = daily(3, 3).csv() + each(
    "1040000,0,2020-03-04T00:00:00Z\n1040060,0,2020-03-04T00:01:00Z\n",
    "1100060,0,2020-02-29T00:01:00Z\n1100000,0,2020-02-29T00:00:00Z\n",
  )
  with_tool(() => {
    expect warnings_for(input, steady_days) == ["warning: possible reset at line 11"]
  })
}

type Nudge = Int where -1 <= it <= 1

// A second that's at or beside either end of `steady_days`, or far beyond one.
data Spot { is_late: Bool, is_far: Bool, nudge: Nudge }

fn Spot.elapsed(self) -> Int {
  beyond = if @is_far { 11 * day } else { 0 }
  @nudge + if @is_late { 2 * day + 120 + beyond } else { -beyond }
}

data Oddity { sent: Spot, reading: Spot, is_trusted: Bool }

test "a possible reset is warned of just when the table and the report show one" (
  oddities: [Oddity; 4],
  seed: u64,
) with scenarios {
  var trusted = daily(3, 3), rejected = Packets { lines: [] }
  for oddity in oddities {
    packet = Packet { ..on_time(oddity.reading.elapsed()), due: oddity.sent.elapsed() }
    if oddity.is_trusted { trusted.lines.push(packet) } else { rejected.lines.push(packet) }
  }

  with_tool(() => expect_warnings_to_match_files(trusted, rejected, seed))
}

table Silence | length: Int {
  overnight   | day
  at_limit    | 864_000
  past_limit  | 864_001
  two_months  | 60 * day
}

// What happens in the middle of a silence.
type Incident = nothing | jump | reset | bad_packet | rejected_packet | good_packet

test "a long silence is warned of just when the table and the report show one" (
  legs: [(Silence, Incident); 6],
  seed: u64,
) with scenarios {
  var trusted = Packets { lines: [] }, rejected = Packets { lines: [] }
  var elapsed = 0, offset = 1_000_000
  for (silence, incident) in legs {
    for at in [0, 60, 120] {
      trusted.lines.push(Packet { due: elapsed + at, coarse: elapsed + at + offset })
    }

    halfway = elapsed + silence.length / 2
    match incident {
      :nothing => {}
      :jump => offset += 1000
      :reset => offset = -halfway
      :bad_packet => trusted.lines.push(Packet { due: halfway, coarse: 7 })
      :rejected_packet => rejected.lines.push(Packet { due: halfway, coarse: halfway + offset })
      :good_packet => trusted.lines.push(Packet { due: halfway, coarse: halfway + offset })
    }

    elapsed += 120 + silence.length
  }

  with_tool(() => expect_warnings_to_match_files(trusted, rejected, seed))
}

test "warnings follow the summary, with resets first and each kind in order of time"
    with scenarios {
  odd = [(52 * day, 5), (51 * day, 6), (-day, 2_000_000)].map(((due, coarse)) => Packet {
    due,
    coarse,
  })

  steady = packets_at([50, 49, 30, 1, 0].map(pass => pass * day))
  input = Packets { lines: odd + steady.lines }.csv()
  with_tool(() => {
    expect fit_with(input, "-o t") == CommandResult {
      stderr: """
        1 segment; packets: 5 fit, 3 outlier, 0 rejected; no light_time column, so none was subtracted
        warning: possible reset at line 4
        warning: possible reset at line 2
        warning: long silence from 2020-03-02T00:00:00.000000000Z to 2020-03-31T00:00:00.000000000Z
        warning: long silence from 2020-03-31T00:00:00.000000000Z to 2020-04-19T00:00:00.000000000Z

        """,
    }
  })
}
