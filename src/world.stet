// Hosts a scenario's nodes: it saves and sends for them, and crashes them on cue.
part step_rules

import ./agenda { Agenda }
import ./camera { Camera }
import ./clock { Time }
import ./gate { Gate }
import ./ledger { Line }
import ./machine { Machine, Onset }
import ./network { Network }
import ./operator { Operator, doubles_shown, shown }
import ./passage { GateId, Passage }
import ./protocol { Record, Report, Request }
import ./reconciler { Reconciler, replay }
import ./scenario { Incident, Layout, Node, Scenario }
import ./uptime { Spell }

const watermark_interval = 30
const check_interval = 60
const slip_delay = 5 * 60  // from a gate's restart until the attendant keys in the slips
const end_of_time: Time = 1 << 56

// One thing that the simulation does, at its time on the agenda.
pub type Step =
  | incident(Incident)
  | send_watermark(GateId)
  | report_arrives(Report)
  | request_arrives(Request)
  | outage_ends(Node)
  | key_in_slips(GateId)
  | check_gates

// A gate, with what surrounds it.
pub data Booth {
  machine: Machine<Gate, Record>,
  camera: Camera,  // apart from the machine, or a crash could let a double in and change a stay
  cut_until: Time = 0,
  slips: List<Record> = [],
}

pub type World {
  pub readonly layout: Layout,
  pub readonly network: Network,
  agenda: Agenda<Step>,
  pub readonly now: Time = 0,
  pub readonly booths: Map<GateId, Booth> = Map(),
  pub readonly reconcilers: List<Machine<Reconciler, Report>> = [],
  pub readonly operator: Operator,
}
  // **A crash takes nothing back.** All that a running node knows is on its disk.
  claim every gate, booth in @booths {
    if booth.machine.node is some(node) { node.id == gate and node.log == booth.machine.disk }
  }

  claim every machine in @reconcilers {
    if machine.node is some(node) { node.journal == machine.disk }
  }

  // A running reconciler waits for every gate that the layout gives its garages.
  claim every garage, site in @layout.sites {
    if @reconcilers.get(site.reconciler)?.node is some(node) {
      node.garages.get(garage)?.feeds.size == site.gates.size
    }
  }

  // **Saved before it's shown.** The operator has seen only lines that a restart would give back.
  claim @operator.lines_shown.size == @layout.sites.size
  claim every garage, site in @layout.sites {
    shown(@operator.notices, garage).is_prefix_of(
      saved_lines(garage, site.gates.size, @reconcilers.get(site.reconciler)?.disk else [])
    )
  }

  // Logs, journals and what the operator has seen are only ever added to.
  claim every method { (old @operator.notices).is_prefix_of(@operator.notices) }
  claim every method {
    every at, machine in old @reconcilers {
      at < @reconcilers.size and machine.disk.is_prefix_of(@reconcilers[at].disk)
    }
  }

  claim every method {
    every gate, booth in old @booths {
      @booths.has(gate) and booth.machine.disk.is_prefix_of(@booths[gate].machine.disk)
    }
  }

  // **A crash loses no passage or edit.** A slip is only thrown away once it's in the log.
  claim every gate, booth in @booths {
    every slip in booth.slips { slip.gate() == gate and slip == slip.as_slip() }
  }

  claim every method {
    every record: Record {
      if (old self).has_record_of(record) { @has_record_of(record) }
    }
  }

// Each gate goes by its own reads alone, and has a record of all that it kept. This only holds
// between steps, since a read is kept just before it's recorded.
pub spec fn World.has_kept_reads(self) -> Bool {
  every gate, booth in @booths {
    every kept in booth.camera.kept { kept.gate == gate and @has_record_of(:passage(kept)) }
  }
}

// The record is in its gate's log, or there's a slip for it, keyed in or not.
spec fn World.has_record_of(self, record: Record) -> Bool {
  slip = record.as_slip()
  @booths.get(record.gate()) is some(booth)
    and (booth.machine.disk.has(record) or booth.machine.disk.has(slip) or booth.slips.has(slip))
}

spec fn saved_lines(garage: Size, gate_count: Size, journal: [Report]) -> [Line] {
  if replay(garage, gate_count, journal) is some(replayed) { replayed.ledger.lines } else { [] }
}

pub fn World.new(scenario: Scenario, network: Network) -> World {
  layout = scenario.layout
  var world = World { layout, network, agenda: Agenda.new(), operator: Operator(layout) }

  for (time, incident) in scenario.incidents { world.agenda.add(time, :incident(incident)) }
  for at in 0..layout.reconcilers.size {
    world.reconcilers.push(Machine.new(world.recover(at, [])))
  }

  for gate in layout.gates() {
    world.booths[gate] = Booth {
      machine: Machine.new(Gate.start(gate, [])),
      camera: Camera(scenario.double_reads),
    }

    world.agenda.add(0, :send_watermark(gate))
  }

  world.agenda.add(0, :check_gates)
  world
}

// Takes the next step off the agenda and moves the clock to it, unless it's due after `end`.
pub fn World.advance(edit self, end: Time) -> Step? {
  (time, step) = try @agenda.next(end)
  @now = time
  step
}

pub fn World.handle(edit self, step: Step) {
  proved require @has_kept_reads()
  claim @has_kept_reads()
  claim @has_recorded(old self, step)
  claim @has_saved_only_the_report(old self, step)
  claim if step is :report_arrives(report) { @has_taken_in(report) }
  claim @has_timed_spells(old self)
  claim @has_shown_any_double(old self, step)
  claim @has_screened(old self, step)

  match step {
    :incident(:passage(passage)) => @record_unless_double(passage)
    :incident(:edit(change)) => @record(:edit(change))
    :incident(:cut(gate, until)) => @cut_link(gate, until)
    :incident(:crash(node, onset, until)) => @begin_outage(node, onset, until)
    :outage_ends(:gate(gate)) => @restart_gate(gate)
    :outage_ends(:reconciler(at)) => @restart_reconciler(at)
    :send_watermark(gate) => @send_watermark(gate)
    :report_arrives(report) => @deliver(report)
    :request_arrives(request) => @resend(request)
    :key_in_slips(gate) => @key_in_slips(gate)
    :check_gates => @check_gates()
  }
}

fn World.cut_link(edit self, gate: GateId, until: Time?) {
  end = until else end_of_time
  if end <= @booths[gate].cut_until { return }  // An earlier cut outlasts this one.
  @booths[gate].cut_until = end
  @operator.note_cut(@now, gate, until)
}

fn World.begin_outage(edit self, node: Node, onset: Onset, until: Time?) {
  was_up = @is_up(node)
  match node {
    :gate(gate) => @booths[gate].machine.begin_outage(onset, until else end_of_time)
    :reconciler(at) => @reconcilers[at].begin_outage(onset, until else end_of_time)
  }

  if was_up and not @is_up(node) { @operator.note_crash(@now, node) }
  if until is some(time) { @agenda.add(time, :outage_ends(node)) }
}

pub fn World.is_up(self, node: Node) -> Bool {
  match node {
    :gate(gate) => @booths[gate].machine.node is not none
    :reconciler(at) => @reconcilers[at].node is not none
  }
}

// Sends a message over a gate's link, in either direction.
fn World.send(edit self, gate: GateId, arrival: Step) {
  // **Saved before it's sent,** so a crash can't give a record's number to another.
  proved require if arrival is :report_arrives(report) {
    @booths.get(gate) is some(booth) and match report {
      :record(number, record) => booth.machine.disk.get(number) == record
      :watermark(sender, mark) =>
        sender == gate and mark.until == @now and mark.count == booth.machine.disk.size
    }
  }

  // **A watermark leaves nothing out.** All that was recorded at the gate is in the log that it
  // counts.
  proved require if arrival is :report_arrives(:watermark(_, _)) {
    @booths.get(gate) is some(booth) and every slip in booth.slips { booth.machine.disk.has(slip) }
  }

  for time in @network.arrivals(@now, @now < @booths[gate].cut_until) { @agenda.add(time, arrival) }
}

fn World.send_watermark(edit self, gate: GateId) {
  // A gate can't vouch for its outage until the slips are keyed in.
  if @booths[gate].machine.node is some(node) and @booths[gate].slips.is_empty() {
    @send(gate, :report_arrives(node.watermark(@now)))
  }

  @agenda.add(@now + watermark_interval, :send_watermark(gate))
}

fn World.resend(edit self, request: Request) {
  node = @booths[request.gate].machine.node else return
  for report in node.resend(request.numbers) { @send(request.gate, :report_arrives(report)) }
}

fn World.record_unless_double(edit self, passage: Passage) {
  claim identical(@reconcilers, old @reconcilers)
    and identical(@operator.uptimes, old @operator.uptimes)

  match @booths[passage.gate].camera.screen(passage) {
    some(kept) => @operator.note_double(@now, kept)
    none => @record(:passage(passage))
  }
}

// If the gate can't confirm a record, the attendant writes a slip. A gate that crashed just after
// saving therefore gets the same record twice.
fn World.record(edit self, record: Record) {
  // **Never lost.** The record ends up in the gate's log or on a slip.
  claim @booths[record.gate()].machine.disk == (old @booths)[record.gate()].machine.disk + [record]
    or @booths[record.gate()].slips == (old @booths)[record.gate()].slips + [record.as_slip()]
  claim identical(@reconcilers, old @reconcilers)
    and identical(@operator.uptimes, old @operator.uptimes)

  edit booth = @booths[record.gate()]
  slip = record.as_slip()
  edit node = booth.machine.node else return booth.slips.push(slip)
  report = node.record(record)
  if booth.machine.save(record) { return @send(record.gate(), :report_arrives(report)) }
  booth.slips.push(slip)
  @operator.note_crash(@now, :gate(record.gate()))
}

// If the gate is down again, or crashes at one of them, the rest go back on slips.
fn World.key_in_slips(edit self, gate: GateId) {
  claim identical(@reconcilers, old @reconcilers)
    and identical(@operator.uptimes, old @operator.uptimes)

  slips = replace(edit @booths[gate].slips, [])
  for at, slip in slips {
    invariant identical(@reconcilers, old @reconcilers)
      and identical(@operator.uptimes, old @operator.uptimes)
    invariant every record: Record {
      if (old self).has_record_of(record) {
        @has_record_of(record) or slips[at..].has(record.as_slip())
      }
    }

    @record(slip)
  }
}

fn World.deliver(edit self, report: Report) {
  claim @reconcilers.size == old @reconcilers.size
  claim every at, machine in old @reconcilers {
    @reconcilers[at].disk == machine.disk or @reconcilers[at].disk == machine.disk + [report]
  }

  gate = report.sender()
  at = @layout.sites[gate.garage].reconciler
  edit node = @reconcilers[at].node else return
  response = node.receive(report)
  if response.must_save and not @reconcilers[at].save(report) {
    return @operator.note_crash(@now, :reconciler(at))
  }

  if response.request is some(request) { @send(gate, :request_arrives(request)) }
  @show_new_lines(gate.garage)
}

fn World.restart_gate(edit self, gate: GateId) {
  edit machine = @booths[gate].machine
  if not machine.end_outage(@now) { return }
  machine.node = Gate.start(gate, machine.disk)
  @operator.note_restart(@now, :gate(gate))

  // This is on the agenda before any watermark that's due in the same second, and so comes first.
  @agenda.add(@now + slip_delay, :key_in_slips(gate))
}

fn World.restart_reconciler(edit self, at: Size) {
  if not @reconcilers[at].end_outage(@now) { return }
  @operator.note_restart(@now, :reconciler(at))
  @reload(at)
}

// Rebuilds a reconciler from its disk, and shows any lines that a crash kept it from showing.
fn World.reload(edit self, at: Size) {
  claim identical(@layout, old @layout) and @reconcilers.size == old @reconcilers.size
  claim every garage, site in @layout.sites {
    if site.reconciler == at or (old self).has_shown_all(garage) { @has_shown_all(garage) }
  }

  @reconcilers[at].node = @recover(at, @reconcilers[at].disk)
  garages = @layout.gate_counts(at).keys()
  for done, garage in garages {
    // The garages at other reconcilers stay as they were, and this one's catch up in turn.
    invariant every other, site in @layout.sites {
      if (site.reconciler != at and (old self).has_shown_all(other)) or garages[..done].has(other) {
        @has_shown_all(other)
      }
    }

    @show_new_lines(garage)
  }
}

fn World.recover(self, at: Size, journal: [Report]) -> Reconciler {
  Reconciler.start(@layout.gate_counts(at), journal)
}

pub spec fn World.has_shown_all(self, garage: Size) -> Bool {
  @layout.sites.get(garage) is some(site)
    and @reconcilers.get(site.reconciler)?.node is some(node)
    and node.garages.get(garage)?.ledger.lines == shown(@operator.notices, garage)
}

fn World.show_new_lines(edit self, garage: Size) {
  claim identical(self, World { ..old self, operator: @operator })
  claim every other: Size {
    if other == garage or (old self).has_shown_all(other) { @has_shown_all(other) }
  }

  machine = @reconcilers[@layout.sites[garage].reconciler]
  node = machine.node else panic("only a running reconciler shows lines")
  @operator.show_new_lines(@now, garage, node.garages[garage].ledger.lines, machine.disk.size)
}

// Nobody checks a gate while its reconciler is down.
fn World.check_gates(edit self) {
  for gate in @layout.gates() {
    at = @layout.sites[gate.garage].reconciler
    if @reconcilers[at].node is some(node) { @operator.check(@now, gate, at, node) }
  }

  @agenda.add(@now + check_interval, :check_gates)
}

// Stops the clock at the run's end, and rebuilds every reconciler from its disk, even one that's
// down.
pub fn World.stop(edit self, end: Time) {
  claim identical(@layout, old @layout) and @operator.doubles == old @operator.doubles
  claim every garage, site in @layout.sites {
    if site.reconciler < @reconcilers.size { @has_shown_all(garage) }
  }

  @now = end
  for at in 0..@reconcilers.size { @reload(at) }
}
