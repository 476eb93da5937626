// When a reconciler has been running, which is when its gates had the chance to be heard.
import ./clock { Time }

// A sound gate can go unheard through a spell that's shorter than this.
const shortest_spell = 60

pub data Spell { start: Time, end: Time }

pub type Uptime {
  pub readonly spells: List<Spell> = [],  // those that a crash ended, and that count
  pub readonly changed_at: Time = 0,      // the latest crash or restart
}
  // No second is counted twice.
  claim every since: Time { seconds_in(@spells, since) <= max(@changed_at - since, 0) }

pub spec fn seconds_in(spells: [Spell], since: Time) -> Int {
  spells.sum(spell => max(spell.end, since) - max(spell.start, since))
}

pub fn Uptime.new() -> Uptime { Uptime {} }

pub fn Uptime.crash(edit self, now: Time) {
  require now >= @changed_at

  if now - @changed_at >= shortest_spell { @spells.push(Spell { start: @changed_at, end: now }) }
  @changed_at = now
}

pub fn Uptime.restart(edit self, now: Time) {
  require now >= @changed_at

  @changed_at = now
}

// How long a reconciler that's running now has run since a time, across restarts.
pub fn Uptime.seconds_since(self, since: Time, now: Time) -> Int {
  require now >= @changed_at
  claim result == seconds_in(@spells + [Spell { start: @changed_at, end: now }], since)

  @spells.sum(spell => spell.seconds_since(since))
    + Spell { start: @changed_at, end: now }.seconds_since(since)
}

// When a reconciler that's running now was restarted, if that's too recent for a sound gate to be
// sure of being heard. Its first start doesn't count, since no gate went unheard before that. It's
// the only one at time 0, as an outage lasts at least a second.
pub fn Uptime.recent_restart(self, now: Time) -> Time? {
  is_restart = @changed_at > 0
  if is_restart and now - @changed_at < shortest_spell { @changed_at } else { none }
}

fn Spell.seconds_since(self, since: Time) -> Int { max(@end, since) - max(@start, since) }
