// Counts that last for some minutes. Working on these, and not minute by minute, is what keeps What
// if quick when parties may be an hour late.
part proofs/spans

import ./demand { Load }

// `count` pieces are busy from `from` until just before `until`.
pub data Span { from: Int, until: Int, count: Int } where from <= until and count >= 0

pub spec fn Span.busy_at(self, minute: Int) -> Int {
  if @from <= minute < @until { @count } else { 0 }
}

pub spec fn height(spans: [Span], minute: Int) -> Int { spans.sum(span => span.busy_at(minute)) }

// None is empty, and each is over before the next begins.
pub spec fn are_in_order(spans: [Span]) -> Bool {
  (every span in spans { span.from < span.until }) and every j in 0..spans.size {
    every i in 0..j { spans[i].until <= spans[j].from }
  }
}

pub spec fn Span.can_reach(self, minute: Int, late: Int) -> Bool { @from <= minute < @until + late }

pub spec fn is_highest(count: Int, spans: [Span], late: Int, minute: Int) -> Bool {
  (every span in spans { not span.can_reach(minute, late) or span.count <= count })
    and (count == 0 or any span in spans { span.can_reach(minute, late) and span.count == count })
}

// The highest that the spans could be in each minute, if together they came up to `late` minutes
// later.
pub fn highest_within(spans: [Span], late: Int) -> List<Span> {
  proved require are_in_order(spans) and late >= 0
  claim every minute: Int { is_highest(height(result, minute), spans, late, minute) }

  highest = List.filled_by(spans.size, index => while_highest(spans, index, late))
  prove every minute: Int { is_highest(height(highest, minute), spans, late, minute) } by {
    one_leads(highest, spans, late, minute)
  }

  highest
}

// A span could be up to `late` minutes longer. It takes over when the last higher one has to be
// over, and gives way when the next that's as high begins.
fn while_highest(spans: [Span], index: Int, late: Int) -> Span {
  proved require are_in_order(spans) and late >= 0 and 0 <= index < spans.size
  claim is_lead_of(index, result, spans, late)

  span = spans[index]
  var from = span.from, until = span.until + late
  for earlier in reverse spans[..index] {
    if earlier.until + late <= span.from { break }
    if earlier.count > span.count {
      from = earlier.until + late
      break
    }
  }

  if spans[index + 1..].first_where(it => it.count >= span.count) is some(as_high) {
    until = min(until, as_high.from)
  }

  Span { from, until: max(from, until), count: span.count }
}

// This notes each rise and fall and then adds those up, so a long span costs no more than a short
// one.
pub fn total(spans: [Span]) -> Load {
  claim every minute: Int { result.height(minute) == height(spans, minute) }

  var first = spans.first()?.from else 0, end = first
  for done, span in spans {
    invariant first <= end and every it in spans[..done] { first <= it.from and it.until <= end }

    (first, end) = (min(first, span.from), max(end, span.until))
  }

  var counts = List.filled(end - first + 1, 0)
  for done, span in spans {
    invariant counts.size == end - first + 1 and every index in 0..counts.size {
      counts[index]
        == height(spans[..done], first + index) - height(spans[..done], first + index - 1)
    }

    counts[span.from - first] += span.count
    counts[span.until - first] -= span.count
  }

  prove every minute: Int { first <= minute < end or height(spans, minute) == 0 }
  prove height(spans, first - 1) == 0
  for done in 1..counts.size {
    invariant counts.size == end - first + 1 and every index in 0..counts.size {
      counts[index]
        == height(spans, first + index)
          - if index < done { 0 } else { height(spans, first + index - 1) }
    }

    counts[done] += counts[done - 1]
  }

  counts.truncate(end - first)
  Load { first, counts }
}
