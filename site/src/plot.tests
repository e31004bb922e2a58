// Follows an outline as a browser would, and says how high it is in that minute.
fn height_drawn(path: Str, minute: Int) -> Int {
  var height = 0
  for step in path.split('H').list()[1..] {
    (across, some(down)) = step.cut('V') else panic("each step goes across, and then up or down")
    (some(x), some(y)) = (across.to_int(), down.to_int()) else panic("both are numbers")
    if x <= minute { height = -y }
  }

  height
}

test "an outline is as high as its load in every minute, and ends on the floor" (
  first: u8,
  counts: List<u8>,
) {
  path = outline(Load { first, counts: counts.map(count => Int(count)) })
  for offset in -1..=counts.size {
    expect height_drawn(path, Int(first) + offset) == (counts.get(offset) else 0)
  }
}
