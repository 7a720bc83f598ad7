// Devices, their disks and clocks, and the network between them, in simulated time. Every choice
// comes from the seed, so a run repeats exactly.
import random { Rng }
import /src/collection { Counts }
import /src/device { Device, Merged, Message }
import /src/history { Answer, Review }
import /src/journal { Damaged, Storage, StorageFailed }
import /src/schedule { Grade, Policy }
import /src/stamp { DeviceId }
import ./audit { Audit, CardView, View }
import ./disk { Crash, Disk }
import ./network { Fate, Faults, Network, Packet }

// 2027-01-01 00:00 UTC.
pub const start_time = Moment.from_seconds(1_798_761_600)
const sync_interval = 1h

// The last sync has a hello in flight for each pair of devices, so memory grows as their square.
pub type DeviceCount = Int where 1 <= it <= 1000

pub data Settings { seed: Int, policy: Policy, faults: Faults }

pub type Event =
  | answered(Answer)
  | interrupted(Review)   // The device crashed before it could confirm this.
  | not_answered(Review)  // The device was down.
  | sent(DeviceId, Message, Fate)
  | received(DeviceId, Message, List<Merged>)
  | missed(DeviceId, Message)             // The device was offline or down when this arrived.
  | merge_interrupted(DeviceId, Message)  // The device crashed while it was saving from this.
  | went_online
  | went_offline
  | clock_set(Duration)
  | crashed(Crash)
  | crash_called_off  // A crash that was planned for the middle of a save will never come.
  | restarted
  | recovered(Answer)  // The device restarted with this, and hadn't held it when it went down.

// Is told of each thing that happens, with the true time and the device that it happens to.
pub port Observer {
  note(at: Moment, device: DeviceId, event: Event)
}

// A device that's down keeps what it last showed, only to compare its restart with.
type Status = running(Device) | down(View)

type Node { status: Status, disk: Disk, is_online: Bool = true, clock_error: Duration = 0s }

fn Node.new(id: DeviceId, policy: Policy) -> Node {
  var disk = Disk()
  started = boot(edit disk, id, policy) catch StorageFailed(_) { panic("no crash is planned yet") }
  Node { status: :running(started), disk }
}

// Starts a device from its disk. Fails with StorageFailed if a crash is planned there.
fn boot(edit disk: Disk, id: DeviceId, policy: Policy) -> Device {
  with Storage = edit disk { Device.start(id, policy) } catch Damaged(_) {
    panic("a crash can only tear a journal's last line")
  }
}

pub type World {
  pub readonly now: Moment,
  pub readonly audit: Audit,
  policy: Policy,
  nodes: List<Node>,
  network: Network,
  next_sync: Moment,
  rng: Rng,
}

pub fn World.new(device_count: DeviceCount, settings: Settings) -> World {
  World {
    now: start_time,
    audit: Audit(settings.policy),
    policy: settings.policy,
    nodes: List.filled_by(device_count, id => Node(id, settings.policy)),
    network: Network(settings.faults),
    next_sync: start_time + sync_interval,
    rng: random.new(settings.seed),
  }
}

pub fn World.device_count(self) -> Size { @nodes.size }

pub fn World.is_online(self, id: DeviceId) -> Bool { @nodes[id].is_online }

pub fn World.clock(self, id: DeviceId) -> Moment { @now + @nodes[id].clock_error }

// Returns none while the device is down.
pub fn World.device(self, id: DeviceId) -> read Device? {
  if @nodes[id].status is :running(running) { running } else { none }
}

// Audits what each device shows now, and returns it. A device that's down shows nothing.
pub fn World.inspect(edit self) -> List<View?> {
  views = List.filled_by(@nodes.size, id => @device(id).map(running => view_of(running)))
  for id, view in views {
    if view is some(shown) { @audit.check_device(id, shown) }
  }

  views
}

fn view_of(running: Device) -> View {
  var view = View()
  for card, past in running.collection.by_card {
    view[card] = CardView { answers: past.answers, due: running.collection.due(card) }
  }

  view
}

fn counts_in(view: View) -> Counts {
  var counts = Counts()
  for _, shown in view {
    for answer in shown.answers { counts.get_or_insert(answer.stamp.device, 0) += 1 }
  }

  counts
}

// ---- What a run can do to a device

pub fn World.answer(edit self, id: DeviceId, card: Str, grade: Grade) {
  review = Review { card, grade, answered_at: @clock(id) }
  edit node = @nodes[id]
  :running(running) = edit node.status else {
    Observer.note(@now, id, :not_answered(review))
    return
  }

  @audit.note_attempt(review)
  answer = with Storage = edit node.disk { running.answer(review) } catch StorageFailed(_) {
    Observer.note(@now, id, :interrupted(review))
    @crash_as_planned(id)
    return
  }

  @audit.note_saved(id, review, answer)
  Observer.note(@now, id, :answered(answer))
}

pub fn World.set_online(edit self, id: DeviceId, is_online: Bool) {
  if replace(edit @nodes[id].is_online, is_online) == is_online { return }
  Observer.note(@now, id, if is_online { :went_online } else { :went_offline })
}

// Sets how far the device's clock is ahead of the true time.
pub fn World.set_clock(edit self, id: DeviceId, error: Duration) {
  @nodes[id].clock_error = error
  Observer.note(@now, id, :clock_set(error))
}

// If the device is already down there's no app to kill, but a power cut still reaches its disk.
pub fn World.crash(edit self, id: DeviceId, crash: Crash) {
  if @nodes[id].status is :running(_) or crash is :power_cut { @bring_down(id, crash) }
}

fn World.bring_down(edit self, id: DeviceId, crash: Crash) {
  edit node = @nodes[id]
  if node.status is :running(running) {
    view = view_of(running)
    @audit.check_device(id, view)
    node.status = :down(view)
  }

  if crash is :power_cut { node.disk.cut_power(edit @rng) }
  Observer.note(@now, id, :crashed(crash))
}

// Makes the device crash in the middle of its next save, in place of any crash that's still to
// come.
pub fn World.plan_crash(edit self, id: DeviceId, crash: Crash) {
  @call_off_crash(id)
  @nodes[id].disk.planned_crash = crash
}

fn World.call_off_crash(edit self, id: DeviceId) {
  if @nodes[id].disk.planned_crash.take() is not none { Observer.note(@now, id, :crash_called_off) }
}

// Makes a planned crash come now, if there is one. A device that's down crashes as it restarts.
pub fn World.hasten_crash(edit self, id: DeviceId) {
  if @nodes[id].disk.planned_crash is none { return }
  if @nodes[id].status is :running(_) { @crash_as_planned(id) } else { @restart(id) }
}

fn World.crash_as_planned(edit self, id: DeviceId) {
  crash = @nodes[id].disk.planned_crash.take() else panic("a disk only fails for a planned crash")
  @bring_down(id, crash)
}

// Does nothing to a device that's running.
pub fn World.restart(edit self, id: DeviceId) {
  edit node = @nodes[id]
  :down(shown) = node.status else return
  started = boot(edit node.disk, id, @policy) catch StorageFailed(_) {
    @crash_as_planned(id)
    return
  }

  @audit.check_restart(id, shown, view_of(started))
  recovered = started.collection.missing_from(counts_in(shown))
  node.status = :running(started)
  Observer.note(@now, id, :restarted)
  for answer in recovered { Observer.note(@now, id, :recovered(answer)) }
}

// ---- Time and messages

// Lets time pass. Each hour, every device that can begins a sync with another, chosen at random.
pub fn World.wait_until(edit self, time: Moment) {
  while @next_sync <= time {
    @deliver_until(@next_sync)
    @next_sync += sync_interval
    if @nodes.size < 2 { continue }
    for id in 0..@nodes.size {
      @begin_sync(id, (id + 1 + @rng.below(@nodes.size - 1)) % @nodes.size)
    }
  }

  @deliver_until(time)
}

fn World.begin_sync(edit self, from: DeviceId, to: DeviceId) {
  if @is_online(from) and @device(from) is some(running) {
    @send(Packet { from, to, message: running.hello() })
  }
}

fn World.send(edit self, packet: Packet) {
  fate = @network.send(packet, @now, edit @rng)
  Observer.note(@now, packet.from, :sent(packet.to, packet.message, fate))
}

fn World.deliver_until(edit self, time: Moment) {
  while @network.take_arrival(time) is some(arrival) {
    @now = arrival.at
    @deliver(arrival.packet)
  }

  @now = max(@now, time)
}

fn World.deliver(edit self, packet: Packet) {
  id = packet.to
  edit node = @nodes[id]
  if node.is_online and edit node.status is :running(running) {
    receipt = with Storage = edit node.disk {
      running.receive(packet.message)
    } catch StorageFailed(_) {
      Observer.note(@now, id, :merge_interrupted(packet.from, packet.message))
      @crash_as_planned(id)
      return
    }

    for merged in receipt.merged { @audit.note_seen(id, merged.answer) }
    Observer.note(@now, id, :received(packet.from, packet.message, receipt.merged))
    if receipt.reply is some(message) { @send(Packet { from: id, to: packet.from, message }) }
  } else {
    Observer.note(@now, id, :missed(packet.from, packet.message))
  }
}

// Ends the run, and returns what each device then shows. Every device comes back, messages are no
// longer lost, and each pair of devices gets just one more sync, which has to be enough.
pub fn World.settle(edit self) -> List<View> {
  @network.stop_losing()
  for id in 0..@nodes.size {
    @call_off_crash(id)
    @restart(id)
    @set_online(id, true)
  }

  for from in 0..@nodes.size {
    for to in from + 1..@nodes.size { @begin_sync(from, to) }
  }

  while @network.next_arrival_time() is some(time) { @deliver_until(time) }

  views = List.filled_by(@nodes.size, id => view_of(@device(id) else panic("it was restarted")))
  @audit.check_settled(views)
  views
}
