// What the tests of fitting do with a flight's packets, and ask of its table.
import ./flights { Flight, usual }
import ./layout
import ./mapping { Mapping }
import ./packets { Sample }
import ./runs { Criteria, Extent, all_data }
import ./utc { Calendar }

pub fn fitted(samples: [Sample], criteria: Criteria = usual) -> Mapping {
  layout.fit(samples, criteria, Calendar([]))
}

// No copy or bad packet is removed first.
pub fn fitted_as_given(
  samples: [Sample],
  criteria: Criteria = usual,
  extent: Extent = all_data,
) -> Mapping {
  layout.fit_as_given(samples, criteria, Calendar([]), extent)
}

// Whether the table gives the sample's reading a time within the usual tolerance.
pub fn fits(mapping: Mapping, sample: Sample, partition: Int = 1) -> Bool {
  mapping.convert(partition, sample.tick) is some(found)
    and (found.time - sample.time).abs() <= usual.tolerance
}

// Whether any tick between this packet and the one before it has a time.
pub fn covers_gap_before(mapping: Mapping, flight: Flight, packet: Int) -> Bool {
  (last, first) = (flight.samples[packet - 1], flight.samples[packet])
  mapping.segments.any(segment => segment.first.tick < first.tick and last.tick < segment.last.tick)
}
