// What the tests of the world and of the learner share.
import /src/samples { doubling }
import /src/schedule { Policy }
import /src/stamp { DeviceId }
import ./network { Faults }
import ./world { DeviceCount, Event, Observer, Settings, World }

// Keeps every event of a run, and the days on which each device crashed.
pub data Events { all: List<Event> = [], crash_days: Set<(DeviceId, Moment)> = Set() }

pub Events is Observer {
  fn note(edit self, at: Moment, device: DeviceId, event: Event) {
    @all.push(event)
    if event is :crashed(_) { @crash_days.add((device, at.round_down(24h))) }
  }
}

// A world whose network delivers each message once, and at once.
pub fn faultless_world(
  device_count: DeviceCount,
  seed: Int = 1,
  policy: Policy = doubling,
) -> World {
  World(device_count, Settings {
    seed,
    policy,
    faults: Faults { loss: 0, repeats: 0, max_delay: 0s },
  })
}
