// Why just one span is the highest in each minute.
part of spans

// Of the spans that can reach that minute, it's the last of the highest.
spec fn leads(index: Int, spans: [Span], late: Int, minute: Int) -> Bool {
  0 <= index < spans.size and spans[index].can_reach(minute, late) and every other, span in spans {
    not span.can_reach(minute, late)
      or span.count < spans[index].count
      or (span.count == spans[index].count and other <= index)
  }
}

// `lead` has the count of that span, for just the minutes when it leads.
spec fn is_lead_of(index: Int, lead: Span, spans: [Span], late: Int) -> Bool {
  require 0 <= index < spans.size

  lead.count == spans[index].count and every minute: Int {
    (lead.from <= minute < lead.until) == leads(index, spans, late, minute)
  }
}

spec fn leader(spans: [Span], late: Int, minute: Int) -> Int? {
  claim match result {
    some(index) => leads(index, spans, late, minute)
    none => every span in spans { not span.can_reach(minute, late) }
  }

  last = spans.last() else return none
  earlier = leader(spans[..spans.size - 1], late, minute)
  if not last.can_reach(minute, late) { return earlier }
  if earlier is some(index) and spans[index].count > last.count { return earlier }
  some(spans.size - 1)
}

proof fn one_leads(highest: [Span], spans: [Span], late: Int, minute: Int) {
  require highest.size == spans.size
  require every index, lead in highest { is_lead_of(index, lead, spans, late) }
  require Int.min_value() <= minute <= Int.max_value()
  claim is_highest(height(highest, minute), spans, late, minute)

  if leader(spans, late, minute) is some(index) {
    prove every other, lead in highest { other == index or lead.busy_at(minute) == 0 }
    sum_differs_at(highest, index, it => it.busy_at(minute), _ => 0)
    prove height(highest, minute) == spans[index].count
  } else {
    prove every lead in highest { lead.busy_at(minute) == 0 }
  }
}
