// Makes up runs in which the truth is known. Machines are named n0, n1 and so on, regions r0, r1,
// and the workers w0, w1 by their ranks.
import random
import ./report { Timing }

// Something that takes `percent` of the usual time, in every `period`th step of a range.
pub data Fault { name: Text, percent: Int, from: Int = 0, until: Int = 1_000_000, period: Int = 1 }

pub data Galaxy {
  steps: Int = 40,
  machines: Int = 12,
  workers_per_machine: Int = 1,
  workers_per_region: Int = 1,
  moves_every: Int = 1_000_000,  // After this many steps, all the work moves along.
  moves_by: Int? = none,         // how many ranks, or none for one machine
  faults: List<Fault> = [],
  heavy_regions: List<Text> = [],  // These have three times the particles.
  noise_percent: Int = 0,
  seed: u32 = 0,
}

fn Fault.applies(self, step: Int) -> Bool { @from <= step < @until and step % @period == 0 }

// Returns each step's timings. A particle usually takes 10 microseconds.
pub fn Galaxy.run(self) -> List<List<Timing>> {
  var rng = random.new(@seed)
  workers = @machines * @workers_per_machine
  List.filled_by(@steps, step => {
    var timings = List.filled_by(workers, rank => {
      machine = "n{rank / @workers_per_machine}"
      piece = (rank + step / @moves_every * (@moves_by else @workers_per_machine)) % workers
      worker = "w{rank}"
      region = "r{piece / @workers_per_region}"
      particles = if @heavy_regions.has(region) { 30_000 } else { 10_000 }
      var compute =
        particles * 10 * (100 - @noise_percent + rng.below(2 * @noise_percent + 1)) / 100
      for fault in @faults {
        if (fault.name == machine or fault.name == region or fault.name == worker)
            and fault.applies(step) {
          compute = compute * fault.percent / 100
        }
      }

      Timing { machine, region, particles, compute, wait: 0 }
    })

    slowest = timings.map(each => each.compute).max() else panic("there are workers")
    for edit timing in timings { timing.wait = slowest - timing.compute }
    timings
  })
}
