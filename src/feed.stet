// What a reconciler has received from one gate, and up to what time that's known to be everything.
import ./clock { Time }
import ./protocol { Watermark }

pub type Feed {
  // The latest time of a watermark whose records have all arrived.
  pub readonly complete_until: Time = 0,

  pub readonly first_missing: Size = 0,
  pub readonly ahead: Set<Size> = Set(),  // records that have overtaken a missing one

  // Watermarks that have overtaken their records. If only the newest were kept, a busy gate on a
  // bad link might never complete one.
  pub readonly pending: List<Watermark> = [],

  // The watermarks that told it something new, which are the ones that a journal has too.
  pub readonly heard: ProofOnly<List<Watermark>> = proof_only([]),
}
  claim not @ahead.has(@first_missing)
  claim every mark in @pending { mark.count > @first_missing and @heard.has(mark) }
  claim every mark in @heard { mark.until <= @complete_until or @pending.has(mark) }
  claim @complete_until == 0 or any mark in @heard {
    mark.until == @complete_until and mark.count <= @first_missing
  }

pub fn Feed.new() -> Feed {
  claim result.heard.size == 0 and every number: Size { not result.has(number) }

  Feed {}
}

pub fn Feed.has(self, number: Size) -> Bool { number < @first_missing or @ahead.has(number) }

// The gate has sent a watermark past this time, and the records that it covers have arrived.
pub spec fn Feed.vouches_for(self, time: Time) -> Bool {
  any mark in @heard {
    mark.until > time and every number in 0..mark.count { @has(number) }
  }
}

pub proof fn complete_until_is_exact(feed: Feed, time: Time) {
  claim (time < feed.complete_until) == feed.vouches_for(time)

  prove not feed.has(feed.first_missing)
}

// The watermark has been heard, or it's too old to add anything to those that have.
pub spec fn Feed.has_watermark(self, mark: Watermark) -> Bool {
  @heard.has(mark) or mark.until <= @complete_until
}

// **No watermark is ignored,** not even one that was too old to keep.
pub proof fn every_watermark_counts(feed: Feed, mark: Watermark, time: Time) {
  require feed.has_watermark(mark), time < mark.until
  require every number in 0..mark.count { feed.has(number) }
  claim feed.vouches_for(time)
}

// Notes that a record has arrived. Returns false for a repeat.
pub fn Feed.add_record(edit self, number: Size) -> Bool {
  claim result == not (old self).has(number)
  claim every other: Size { @has(other) == (other == number or (old self).has(other)) }
  claim @heard == old @heard and @complete_until >= old @complete_until
  claim result or identical(self, old self)

  if @has(number) { return false }
  @ahead.add(number)
  while @ahead.swap_remove(@first_missing) { @first_missing += 1 }

  for mark in @pending {
    if mark.count <= @first_missing { @complete_until = max(@complete_until, mark.until) }
  }

  @pending.retain(mark => mark.count > @first_missing)
  true
}

// Notes that a watermark has arrived. Returns false if it's a repeat, or too old to matter.
pub fn Feed.add_watermark(edit self, mark: Watermark) -> Bool {
  claim result == not (old self).has_watermark(mark)
  claim if result { @heard == old @heard + [mark] } else { identical(self, old self) }
  claim @complete_until >= old @complete_until
  claim every number: Size { @has(number) == (old self).has(number) }

  if mark.until <= @complete_until or @pending.has(mark) { return false }
  @heard = proof_only(@heard + [mark])
  if mark.count <= @first_missing { @complete_until = mark.until } else { @pending.push(mark) }
  true
}

pub spec fn Feed.count_missing(self, mark: Watermark) -> Int {
  range_list(0, mark.count).count(number => number >= @first_missing and not @ahead.has(number))
}

// The records that a watermark covers and that haven't arrived.
pub fn Feed.missing(self, mark: Watermark) -> List<Size> {
  claim every number: Size {
    result.has(number) == (number < mark.count and not @has(number))
  }

  claim result.size == @count_missing(mark)

  var numbers = List<Size>()
  for number in @first_missing..mark.count {
    invariant numbers.size == @count_missing(Watermark { ..mark, count: number })

    if not @ahead.has(number) { numbers.push(number) }
  }

  numbers
}
