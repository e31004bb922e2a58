// When each piece is busy, if every party is on time. demand_spec.stet says the same thing slowly
// and plainly, and the claims here tie the two together.
import ./demand_spec
import ./model { Course, Party, Plan, Portion }

// One course for one party: `count` pieces, which are busy from `plated` until just before
// `washed`. `party` and `course` are positions in the plan. On time, the uses add up to a `Load`.
// The top of lateness.stet says how spans take their place when parties may be late.
pub data Use {
  party: Int,
  course: Int,
  count: Int,
  plated: Int,
  served: Int,
  cleared: Int,
  washed: Int,
} where count >= 0 and plated <= served <= cleared <= washed

pub fn Use.busy_at(self, minute: Int) -> Int {
  if @plated <= minute < @washed { @count } else { 0 }
}

// It names the party and the course that hold those pieces, and says when they're at the table if
// the party is this many minutes late.
pub spec fn Use.is_true_of(self, plan: Plan, piece_id: Str, late: Int) -> Bool {
  party = plan.parties.get(@party) else return false
  course = plan.courses.get(@course)?.details else return false
  @served
      == party.details.seated.minute
        + late
        + demand_spec.time_for(plan.courses[..@course])
        + course.pause
    and @cleared == @served + course.eating
    and every minute: Int {
      @busy_at(minute) == demand_spec.busy_in_course(plan, party, @course, piece_id, minute - late)
    }
}

// There's a use for each course that this party has on the piece.
pub spec fn has_all_for(party: Int, uses: [Use], plan: Plan, piece_id: Str) -> Bool {
  every index, course in plan.courses {
    course.details.piece_id != piece_id
      or any use in uses { use.party == party and use.course == index }
  }
}

pub table pieces_for(portion: Portion, guests: Int) -> Int {
  :per_guest | _ => guests
  :per_pair  | _ => (guests + 1) / 2
  :per_table | _ => 1
}

// Every use of one piece in the evening.
pub fn uses_of(plan: Plan, piece_id: Str) -> List<Use> {
  claim every minute: Int {
    result.sum(use => use.busy_at(minute)) == demand_spec.busy(plan, piece_id, minute)
  }

  claim every use in result { use.is_true_of(plan, piece_id, 0) }
  claim every party in 0..plan.parties.size { has_all_for(party, result, plan, piece_id) }

  var uses = List<Use>()
  for party in 0..plan.parties.size { uses.append(uses_by(plan, party, piece_id)) }
  uses
}

// `party` is a position in the plan, and `late` is how many minutes late it sits down.
pub fn uses_by(plan: Plan, party: Int, piece_id: Str, late: Int = 0) -> List<Use> {
  require 0 <= party < plan.parties.size
  claim every minute: Int {
    result.sum(use => use.busy_at(minute))
      == demand_spec.busy_for(plan, plan.parties[party], piece_id, minute - late)
  }

  claim every use in result { use.party == party and use.is_true_of(plan, piece_id, late) }
  claim has_all_for(party, result, plan, piece_id)

  guests = plan.parties[party].details.guests
  var uses = List<Use>(), cleared = plan.parties[party].details.seated.minute + late
  for index, course in plan.courses {
    details = course.details
    served = cleared + details.pause
    cleared = served + details.eating
    if details.piece_id == piece_id {
      uses.push(Use {
        party,
        course: index,
        count: pieces_for(details.portion, guests),
        plated: served - details.plating,
        served,
        cleared,
        washed: cleared + plan.washing,
      })
    }
  }

  uses
}

// How many are busy in each minute, beginning with `first`. None are busy before or after.
pub data Load { first: Int, counts: List<Int> }

// This is `at` for proofs to add up, since it can't overflow.
pub spec fn Load.height(self, minute: Int) -> Int { @counts.get(minute - @first) else 0 }

pub fn Load.at(self, minute: Int) -> Int {
  claim result == @height(minute)

  if @first <= minute < @end() { @counts[minute - @first] } else { 0 }
}

pub fn Load.end(self) -> Int { @first + @counts.size }

pub fn load_of(uses: [Use]) -> Load {
  claim every minute: Int { result.at(minute) == uses.sum(use => use.busy_at(minute)) }

  first = uses.map(use => use.plated).min() else 0
  end = uses.map(use => use.washed).max() else 0
  var counts = List.filled(end - first, 0)
  for use in uses {
    for minute in use.plated..use.washed { counts[minute - first] += use.count }
  }

  Load { first, counts }
}

// The most that are busy at once, and the first minute when they are.
pub data Peak { count: Int, minute: Int }

pub fn Load.peak(self) -> Peak {
  claim every minute: Int { @height(minute) <= result.count }
  claim @height(result.minute) == result.count
  claim every minute: Int {
    result.count == 0 or minute >= result.minute or @height(minute) < result.count
  }

  var peak = Peak { count: 0, minute: @first - 1 }
  for index, count in @counts {
    if count > peak.count { peak = Peak { count, minute: @first + index } }
  }

  peak
}

// The number needed may be more than this, since it allows for lateness. That's
// `lateness.needed_peak`.
pub fn on_time_peak(plan: Plan, piece_id: Str) -> Peak {
  // With this many, the kitchen never runs out while every party is on time.
  claim every minute: Int { demand_spec.busy(plan, piece_id, minute) <= result.count }

  // With any fewer, it would.
  claim demand_spec.busy(plan, piece_id, result.minute) == result.count

  load_of(uses_of(plan, piece_id)).peak()
}
