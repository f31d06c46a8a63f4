// Flights whose passes have drawn sizes, with drawn silences between them.
import ./flights { Flight }

pub table PassSize | packets: Int {
  one              | 1
  two              | 2
  three            | 3
  several          | 6
  many             | 25
}

pub table Silence | hours: Int {
  day             | 24
  short           | 8
  weekend         | 72
}

// A pass of each size, from a clock that ages by `aging` parts in a billion each day. `hours` has
// the silence after each pass.
pub fn aging_flight(sizes: [PassSize], hours: [Int], aging: Int) -> Flight {
  var flight = Flight()
  for pass, size in sizes {
    flight.send(size.packets)
    flight.wait(hours[pass] * 3600)
  }

  flight.age(aging)
  flight
}

// The position of a pass's first packet.
pub fn start_of(pass: Int, sizes: [PassSize]) -> Int { sizes[..pass].sum(size => size.packets) }

// The clock's reading at this share of the way through the silence before a pass.
pub fn reading_before(pass: Int, percent: Int, sizes: [PassSize], hours: [Int]) -> Int {
  silence = hours[pass - 1] * 3600
  aging_flight(sizes[..pass], hours, aging: 0).coarse - silence + silence * percent / 100
}
