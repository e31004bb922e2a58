// Counts that last for some minutes. Working on these, and not minute by minute, is what keeps What
// if quick when parties may be an hour late.
import ./demand { Load }

// `count` pieces are busy from `from` until just before `until`.
pub data Span { from: Int, until: Int, count: Int } where from <= until and count >= 0

pub fn Span.busy_at(self, minute: Int) -> Int {
  if @from <= minute < @until { @count } else { 0 }
}

// The highest that the spans could be in each minute, if together they came up to `late` minutes
// later. They have to be in order, and apart.
pub fn highest_within(spans: [Span], late: Int) -> List<Span> {
  List.filled_by(spans.size, index => while_highest(spans, index, late))
}

// A span could be up to `late` minutes longer. It takes over when the last higher one has to be
// over, and gives way when the next that's as high begins.
fn while_highest(spans: [Span], index: Int, late: Int) -> Span {
  span = spans[index]
  var from = span.from, until = span.until + late
  for earlier in reverse spans[..index] {
    if earlier.until + late <= span.from { break }
    if earlier.count > span.count {
      from = earlier.until + late
      break
    }
  }

  if spans[index + 1..].first_where(it => it.count >= span.count) is some(as_high) {
    until = min(until, as_high.from)
  }

  Span { from, until: max(from, until), count: span.count }
}

// This notes each rise and fall and then adds those up, so a long span costs no more than a short
// one.
pub fn total(spans: [Span]) -> Load {
  var first = spans.first()?.from else 0, end = first
  for span in spans { (first, end) = (min(first, span.from), max(end, span.until)) }

  var counts = List.filled(end - first + 1, 0)
  for span in spans {
    counts[span.from - first] += span.count
    counts[span.until - first] -= span.count
  }

  for index in 1..counts.size { counts[index] += counts[index - 1] }
  counts.truncate(end - first)
  Load { first, counts }
}
