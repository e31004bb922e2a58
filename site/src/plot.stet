// The geometry of a chart. A drawing's units are minutes across, and pieces upward from zero.
import ../../share/demand { Load }

// What a chart covers: the minutes from `first` up to `end`, and the counts up to `top`.
pub data Frame { first: Int, end: Int, top: Int, step: Int }
  where first < end and top > 0 and step > 0

// Fits the loads, on whole half hours, and leaves room above `highest` for a label.
pub fn frame_for(loads: [Load], highest: Int) -> Frame {
  // Nothing is cut off.
  claim every load in loads {
    load.counts.is_empty()
      or (result.first <= load.first and load.first + load.counts.size <= result.end)
  }

  claim result.top > highest

  in_use = loads.filter(load => not load.counts.is_empty())
  first = in_use.map(load => load.first).min() else (18 * 60)
  end = in_use.map(load => load.end()).max() else (22 * 60)
  step = grid_step(highest)
  Frame {
    first: first.floor_div(30) * 30,
    end: end.ceil_div(30) * 30,
    top: highest + max(1, highest / 6),
    step,
  }
}

// The smallest round number that needs no more than five grid lines.
fn grid_step(highest: Int) -> Int {
  var power = 1
  loop {
    for step in [power, 2 * power, 5 * power] {
      if highest < 5 * step { return step }
    }

    power *= 10
  }
}

pub fn Frame.grid_counts(self) -> List<Int> { List.filled_by(@top / @step + 1, i => i * @step) }

// The whole hours to label, which are thinned out for a very long day.
pub fn Frame.hours(self) -> List<Int> {
  var hours = List<Int>()
  gap = (@end - @first).ceil_div(7 * 60) * 60
  for minute in @first.ceil_div(60) * 60..=@end by gap { hours.push(minute) }
  hours
}

pub fn Frame.view_box(self) -> Text { "{@first} {-@top} {@end - @first} {@top}" }

// These two give percentages, from the left and from the bottom.
pub fn Frame.across(self, minute: Int) -> F64 { F64(minute - @first) * 100.0 / F64(@end - @first) }
pub fn Frame.up(self, count: Int) -> F64 { F64(count) * 100.0 / F64(@top) }

pub fn Frame.minute_at(self, fraction: F64) -> Int {
  @first + (fraction * F64(@end - @first)).to_int_clamped(0, @end - @first - 1)
}

// An SVG path that steps up and down with the load.
pub fn outline(load: Load) -> Text {
  var path = "M{load.first} 0"
  for minute in load.first..=load.end() {
    if load.at(minute) != load.at(minute - 1) { path.add("H{minute}V{-load.at(minute)}") }
  }

  path
}

// Gives each load with all those before it added on, so the last is their total.
pub fn stacked(loads: [Load]) -> List<Load> {
  claim result.size == loads.size
  claim every index, layer in result { is_total_of(loads[..index + 1], layer) }

  Frame { first, end, .. } = frame_for(loads, 0)
  var layers = List<Load>(), counts = List.filled(end - first, 0)
  for done, load in loads {
    invariant counts.size == end - first and layers.size == done
    invariant every i in 0..counts.size {
      counts[i] == loads[..done].sum(it => it.height(first + i))
    }

    invariant every index, layer in layers { is_total_of(loads[..index + 1], layer) }

    for index, count in load.counts { counts[load.first + index - first] += count }
    layers.push(Load { first, counts })
  }

  layers
}

pub fn total(loads: [Load]) -> Load {
  claim is_total_of(loads, result)

  stacked(loads).last() else Load { first: 0, counts: [] }
}

pub spec fn is_total_of(loads: [Load], sum: Load) -> Bool {
  every minute: Int { sum.height(minute) == loads.sum(load => load.height(minute)) }
}

expect outline(Load { first: 10, counts: [2, 2, 5, 0, 1] }) == "M10 0H10V-2H12V-5H13V0H14V-1H15V0"

expect frame_for([Load { first: 1085, counts: [1] }], 24)
  == Frame { first: 1080, end: 1110, top: 28, step: 5 }

expect frame_for([], 0).hours() == [1080, 1140, 1200, 1260, 1320]

expect total([Load { first: 31, counts: [1, 2] }, Load { first: 32, counts: [4, 8] }]).counts[..5]
  == [0, 1, 6, 8, 0]
