// What a simulation is given: the garages, and what happens to them.
import ./camera { Window }
import ./clock { Time }
import ./edits { Edit }
import ./machine { Onset }
import ./passage { GateId, Passage }

// A garage's name, the reconciler that keeps its ledger, and its gates' names by lane.
pub data Site { name: Text, reconciler: Size, gates: List<Text> }

pub data Layout { reconcilers: List<Text> = [], sites: List<Site> = [] }

pub type Node = gate(GateId) | reconciler(Size)

// An outage with no `until` never ends.
pub type Incident =
  | passage(Passage)           // A car goes by, or an attendant keys in an earlier one.
  | edit(Frozen<Edit>)         // An attendant voids or amends one.
  | cut(GateId, until: Time?)  // The gate goes on recording, but its link is down.
  | crash(Node, Onset, until: Time?)

pub data Scenario {
  layout: Layout = Layout {},
  incidents: List<(Time, Incident)> = [],
  double_reads: Window = 0,  // at every gate
}

pub fn Layout.gates_of(self, garage: Size) -> List<GateId> {
  List.filled_by(@sites[garage].gates.size, lane => GateId { garage, lane })
}

pub fn Layout.gates(self) -> List<GateId> {
  var gates = List<GateId>()
  for garage in 0..@sites.size { gates.append(@gates_of(garage)) }
  gates
}

pub fn Layout.nodes(self) -> List<Node> {
  @gates().map(gate => Node.gate(gate))
    + List.filled_by(@reconcilers.size, at => Node.reconciler(at))
}

pub fn Layout.name_of(self, node: Node) -> Str {
  match node {
    :gate(gate) => @sites[gate.garage].gates[gate.lane]
    :reconciler(at) => @reconcilers[at]
  }
}

pub fn Layout.find(self, name: Str) -> Node? {
  for garage, site in @sites {
    if site.gates.find_where(gate => gate == name) is some(lane) {
      return :gate(GateId { garage, lane })
    }
  }

  :reconciler(try @reconcilers.find_where(reconciler => reconciler == name))
}

// How many gates there are at each of a reconciler's garages.
pub fn Layout.gate_counts(self, reconciler: Size) -> Map<Size, Size> {
  claim every garage: Size {
    result.get(garage)
      == if @sites.get(garage) is some(site) and site.reconciler == reconciler {
        site.gates.size
      } else {
        none
      }
  }

  var counts = Map<Size, Size>()
  for garage, site in @sites {
    if site.reconciler == reconciler { counts[garage] = site.gates.size }
  }

  counts
}

// When the last incident happens, or the last outage that ends is over.
pub fn Scenario.last_time(self) -> Time {
  var last: Time = 0
  for (time, incident) in @incidents {
    last = max(last, time)
    if incident is :cut(_, some(until)) | :crash(_, _, some(until)) { last = max(last, until) }
  }

  last
}
