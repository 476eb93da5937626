// The rules of a gate node. All that it knows is its log, so a restart only has to read that back.
import ./clock { Time }
import ./passage { GateId }
import ./protocol { Record, Report, Watermark }

pub type Gate { pub readonly id: GateId, pub readonly log: List<Record> }

pub fn Gate.start(id: GateId, take saved_log: List<Record>) -> Gate {
  // A restart forgets no record, and so gives no number out again.
  claim result.id == id and result.log == saved_log

  Gate { id, log: saved_log }
}

// Numbers a record, which may be older than the last watermark. The host has to save the record
// before it sends the report, or else a crash could give the same number to another record.
pub fn Gate.record(edit self, record: Record) -> Report {
  require record.gate() == @id
  claim @id == old @id and @log == old @log + [record]
  claim result is :record(number, sent) and number == old @log.size and sent == record

  @log.push(record)
  :record(@log.size - 1, record)
}

// The host mustn't send one while there are slips to key in, since the log may lack their records.
pub fn Gate.watermark(self, now: Time) -> Report {
  // It speaks for this gate alone, and covers all that the gate has recorded.
  claim result is :watermark(gate, mark)
    and gate == @id
    and mark.until == now
    and mark.count == @log.size

  :watermark(@id, Watermark { until: now, count: @log.size })
}

// A reconciler only asks for records that one of this gate's watermarks covered.
pub fn Gate.resend(self, numbers: [Size]) -> List<Report> {
  require numbers.all(number => number < @log.size)

  // A number always stands for the same record.
  claim result.size == numbers.size
  claim every at, report in result {
    report is :record(number, sent) and number == numbers[at] and sent == @log[number]
  }

  numbers.map(number => Report.record(number, @log[number]))
}
