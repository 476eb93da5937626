// The simulated computer under a node. A crash wipes the node's memory, and leaves its disk.
import ./clock { Time }

// When a crash strikes. The last two wait for the node's next write, which is the worst moment.
pub type Onset = at_once | before_saving | after_saving

pub type Machine<Node, Item> {
  pub node: Node?,  // none while it's down
  pub readonly disk: List<Item> = [],
  coming_crash: Onset? = none,
  outage_end: Time = 0,
}

pub fn Machine.new<Node, Item>(take node: Node) -> Machine<Node, Item> { Machine { node } }

// Outages may overlap, and the machine is back when the last one ends.
pub fn Machine.begin_outage(edit self, onset: Onset, end: Time) {
  @outage_end = max(@outage_end, end)
  if onset == :at_once { @node = none } else { @coming_crash = onset }
}

// Returns whether the node has to be started again. One that wrote nothing may never have crashed.
pub fn Machine.end_outage(edit self, now: Time) -> Bool {
  if now < @outage_end { return false }
  @coming_crash = none
  @node is none
}

// Appends an item, whole or not at all. Returns false if the node crashed, saved or not.
pub fn Machine.save(edit self, take item: Item) -> Bool {
  if @coming_crash != :before_saving { @disk.push(item) }
  if @coming_crash.take() is not none { @node = none }
  @node is not none
}

test "a crash at a write strikes just before or just after the disk has it" {
  onset = each(Onset.before_saving, :after_saving)
  var machine = Machine.new<Text, Int>("node")
  expect machine.save(1)
  machine.begin_outage(onset, 10)
  expect machine.node is not none and not machine.save(2) and machine.node is none
  expect machine.disk.size == if onset == :after_saving { 2 } else { 1 }
}

test "a machine is back when the last of its outages ends" {
  var machine = Machine.new<Text, Int>("node")
  machine.begin_outage(:at_once, 20)
  machine.begin_outage(:at_once, 10)
  expect not machine.end_outage(10) and machine.end_outage(20)
}
