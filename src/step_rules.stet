// What `World.handle` claims of each step. In all of these, self is the world after the step.
part of world

// A car that goes by is recorded, whatever state its gate and its link are in. So is an edit.
// **Only a double is ignored,** and then that gate has the same car on record, moments before.
spec fn World.has_recorded(self, earlier: World, step: Step) -> Bool {
  match step {
    :incident(:edit(change)) => @has_record_of(:edit(change))
    :incident(:passage(passage)) => {
      kept = earlier.original_of(step) else passage
      @has_record_of(:passage(kept))
        and (kept.plate, kept.direction, kept.gate)
          == (passage.plate, passage.direction, passage.gate)
        and @booths.get(passage.gate) is some(booth)
        and 0 <= passage.time - kept.time <= booth.camera.window
    }
    else => true
  }
}

// A reconciler saves a report just as it arrived, and nothing else.
spec fn World.has_saved_only_the_report(self, earlier: World, step: Step) -> Bool {
  @reconcilers.size == earlier.reconcilers.size and every at, machine in earlier.reconcilers {
    @reconcilers[at].disk == machine.disk
      or (step is :report_arrives(report) and @reconcilers[at].disk == machine.disk + [report])
  }
}

// If the reconciler is still running afterward, it has taken the report in.
spec fn World.has_taken_in(self, report: Report) -> Bool {
  garage = report.sender().garage
  site = @layout.sites.get(garage) else return false
  machine = @reconcilers.get(site.reconciler) else return false
  node = machine.node else return true
  node.garages.get(garage) is some(own) and own.has_report(report)
}

// **No gate is blamed for its reconciler's outage, or let off by it.** A restart begins a spell of
// running, and a crash ends it. It's kept if it lasted a minute.
spec fn World.has_timed_spells(self, earlier: World) -> Bool {
  every at, before in earlier.operator.uptimes {
    was_up = earlier.reconcilers.get(at)?.node is not none
    is_up = @reconcilers.get(at)?.node is not none
    is_kept = was_up and not is_up and @now - before.changed_at >= 60
    @operator.uptimes.get(at) is some(uptime)
      and uptime.changed_at == (if was_up == is_up { before.changed_at } else { @now })
      and uptime.spells
        == before.spells
          + if is_kept { [Spell { start: before.changed_at, end: @now }] } else { [] }
  }
}

// **Each double is shown once,** and isn't saved or sent. Nothing else is shown as one.
spec fn World.has_shown_any_double(self, earlier: World, step: Step) -> Bool {
  (before, after) = (doubles_shown(earlier.operator.notices), doubles_shown(@operator.notices))
  kept = earlier.original_of(step) else return after == before
  after == before + [(@now, kept)]
    and identical(self, World { ..earlier, operator: @operator })
    and @operator.differs_only_in_notices(earlier.operator)
}

// No crash, edit or other gate has any bearing on what a camera ignores.
spec fn World.has_screened(self, earlier: World, step: Step) -> Bool {
  every gate, before in earlier.booths {
    @booths.get(gate) is some(booth)
      and if step is :incident(:passage(passage)) and passage.gate == gate {
        booth.camera.has_screened(before.camera, passage)
      } else {
        identical(booth.camera, before.camera)
      }
  }
}

// The kept read that this step would be a double of.
spec fn World.original_of(self, step: Step) -> Passage? {
  :incident(:passage(passage)) = step else return none
  (try @booths.get(passage.gate)).camera.original_of(passage)
}
