// Runs a gauge at each of a river's sites, an hour at a time, over the simulated network.
import random
import ./finding { Posting }
import ./gauge { Gauge }
import ./hours { Hour }
import ./network { Faults, Network }
import ./river { Hydrograph, Meter, River }

pub data Scenario {
  river: River,
  faults: Faults = Faults {},
  patience: u32 = 2,
  linger: u32 = 24,  // the hours to wait for late readings, once every hour has a finding
}

pub type Simulation {
  river: River,
  flows: List<Hydrograph>,
  meters: List<Meter>,
  noise: random.Rng,
  end: Hour,
  pub readonly now: Hour = -1,
  pub readonly gauges: List<Gauge>,
  pub readonly network: Network,
}

// Fails if the river runs dry. The meters and the network draw from separate streams, so a seed
// gives the same readings whatever the network does.
pub fn Simulation.new(scenario: Scenario, seed: Int) -> Simulation {
  river = scenario.river
  Simulation {
    river,
    flows: river.true_flows(),
    meters: river.sites.map(site => site.meter()),
    noise: random.stream(seed, 0),
    end: Int(river.hours) + scenario.patience + scenario.linger,
    gauges: List.filled_by(river.sites.size, id => Gauge(river.station(id), scenario.patience)),
    network: Network(scenario.faults, random.stream(seed, 1)),
  }
}

// Plays the next hour and returns what was posted in it, or returns none when the run is over.
pub fn Simulation.step(edit self) -> List<Posting>? {
  if @now + 1 >= @end { return none }
  @now += 1

  if @now < @river.hours { @read_meters() }

  for edit gauge in @gauges {
    for request in gauge.requests(@now) { @network.send(request, @now) }
  }

  while @network.deliver(@now) is some(message) {
    if @gauges[message.to].receive(message) is some(reply) { @network.send(reply, @now) }
  }

  var postings = List<Posting>()
  for edit gauge in @gauges { postings.append(gauge.post(@now)) }
  postings
}

// Ends the run with only its readings taken, for when just the logbooks are wanted. They're the
// same as after every `step`, but nothing is sent or posted.
pub fn Simulation.finish_without_radios(edit self) {
  while @now + 1 < @river.hours {
    @now += 1
    @read_meters()
  }

  @now = @end - 1
}

fn Simulation.read_meters(edit self) {
  for id, meter in @meters {
    @gauges[id].measure(meter.reading(@now, @flows[id].at(@now), edit @noise))
  }
}
