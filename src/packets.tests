import u128 { U128 }
import ./sheet { InvalidLine }

fn contents(text: Str, filter: Str = "true") -> List<Content> {
  clock = SpacecraftClock { subticks_per_second: 256 }
  read(text, quality.parse(filter), clock, Calendar([])).packets.map(packet => packet.content)
}

fn sample(tick: u64, time: Str) -> Sample {
  Sample { tick: U128 { low: tick }, time: Calendar([]).parse(time) else panic("that's a time") }
}

test "without a light time, a packet was sent when it was received" {
  expect contents("coarse,fine,received\n2,1,2020-01-01T00:00:00.5Z\n")
    == [:trusted(sample(513, "2020-01-01T00:00:00.5Z"))]
}

test "the light time is taken off in elapsed seconds, across a leap second" {
  expect contents("coarse,fine,received,light_time\n0,0,2017-01-01T00:00:05Z,10.25\n")
    == [:trusted(sample(0, "2016-12-31T23:59:55.75Z"))]
}

test "a damaged packet is an error only if it's trusted" {
  text = "coarse,fine,received,crc\n1,999,2020-01-01T00:00:00Z,bad\n1,0,2020-01-01T00:00:00Z,bad\n"
  expect contents(text, `crc = "ok"`)
    == [:rejected(none), :rejected(sample(256, "2020-01-01T00:00:00Z"))]
  expect contents(text) fails InvalidLine { line: 2, .. }
}

test "a light time has to make sense" {
  light_time = each("", "-1", "soon", "2000000000")
  expect contents(
    "coarse,fine,received,light_time\n0,0,2020-01-01T00:00:00Z,{light_time}\n"
  ) fails InvalidLine { line: 2, .. }
}
