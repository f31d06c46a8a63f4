// A pass is the packets that were sent between two silences of over 45 minutes. Its packets are too
// close together to say much about the clock's rate, so most of the fitting reasons about passes.
import ./packets { Sample }
import ./seconds

// How many passes it takes to set a line. Any two lie on one, whatever the clock did between them.
pub const side_passes = 3

const longest_silence_in_pass = 45 * 60 * seconds.second

// `samples` are at `from..to` among all the samples, which are in the order they were sent.
pub type Pass { pub readonly from: Int, pub readonly to: Int, pub readonly samples: [Sample] }

pub fn Pass.of(all: [Sample], from: Int, to: Int) -> Pass {
  Pass { from, to, samples: all[from..to] }
}

pub fn Pass.has(self, at: Int) -> Bool { @from <= at < @to }

pub fn Pass.first(self) -> Sample { @samples[0] }
pub fn Pass.last(self) -> Sample { @samples[@samples.size - 1] }

// The samples are in the order they were sent, here and below.
pub fn find_passes(samples: [Sample]) -> List<Pass> {
  var found = List<Pass>(), from = 0
  for to in 1..=samples.size {
    if to < samples.size and not starts_pass(samples, to) { continue }
    found.push(Pass.of(samples, from, to))
    from = to
  }

  found
}

// This stops at the first silence, so it's quick in a long mission.
pub fn is_one_pass(samples: [Sample]) -> Bool {
  every at in 1..samples.size { not starts_pass(samples, at) }
}

fn starts_pass(samples: [Sample], at: Int) -> Bool {
  samples[at].time - samples[at - 1].time > longest_silence_in_pass
}
