// The kinds of fleet that are generated, to compare the program with the model on.
import ./model { HalfDay, Installs, Kind, Listing, Reports, Sample }

pub type Samples = List<Sample> where it.size <= 8

// It began on the previous version, and has nothing to report on any day.
pub fn quiet(take installs: Installs) -> Sample {
  Sample {
    kind: :t1_gas,
    began_on: :previous,
    first: Listing { installs, reports: [(0, 0), (0, 0), (0, 0)] },
  }
}

// Each fleet has a quiet device on either side, so that its group often has a chance to pass.
pub const quiet_pair: List<Sample> = [quiet([]), quiet([(:candidate, 0)])]

// It takes a number of devices with the same trouble to be far over a limit.
pub data Crowd { sample: Sample, copies: Copies }
pub type Copies = Int where 1 <= it <= 12
pub type Crowds = List<Crowd> where it.size <= 4

// The crowds, with 12 quiet devices on each side of the first group, and `on_old` in the others.
pub fn crowded_fleet(crowds: [Crowd], on_old: Copies) -> List<Sample> {
  var samples = crowds.flat_map(crowd => List.filled(crowd.copies, crowd.sample))
  for sample in quiet_pair { samples.grow_by(12, sample) }
  for kind in Kind.all[1..] {
    if crowds.any(crowd => crowd.sample.kind == kind) {
      samples.grow_by(on_old, Sample { ..quiet([]), kind })
    }
  }

  samples
}

// Each crowd is in the first group and has one history, so that most signs are adjusted.
pub data Home { copies: Copies, updated_at: HalfDay?, before: Reports, after: Reports }
pub type Homes = List<Home> where it.size <= 6

pub fn fleet_of(homes: [Home]) -> List<Sample> {
  homes.flat_map(home => {
    var sample = quiet(if home.updated_at is some(at) { [(:candidate, at)] } else { [] })
    sample.earlier.reports = home.before
    sample.first.reports = home.after
    List.filled(home.copies, sample)
  }) + quiet_pair
}
