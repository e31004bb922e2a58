// Ways to show how one piece stands.
import ../../share/commission { Standing }
import ./figures { Figure }

table Slot     | label: Str {
  existing     | "Exists"
  agreed       | "Agreed"
  to_agree     | "Still to agree"
  out_of_reach | "Can't be made"
}

fn how_many(slot: Slot, standing: Standing) -> Int {
  match slot {
    :existing => standing.piece.details.existing
    :agreed => standing.piece.agreed
    :to_agree => standing.to_agree()
    :out_of_reach => standing.out_of_reach()
  }
}

// Nobody could count more than this many at a glance, and the figures say the same.
const max_slots = 150

pub view Shelf(standing: Standing) {
  if standing.piece.details.existing + standing.commission() > max_slots { return }
  <div class="shelf" style.color={standing.piece.details.glaze.color} aria-hidden="true">
    for slot in Slot.all {
      for _ in 0..how_many(slot, standing) { <span class="slot {slot.name}"></span> }
    }
  </div>
}

pub view ShelfKey() {
  <ul class="key" aria-hidden="true">
    for slot in Slot.all {
      <li><span class="slot {slot.name}"></span>{slot.label}</li>
    }
  </ul>
}

// `on_time` is only given if lateness raises the need.
pub view NeededFigures(standing: Standing, on_time: Int?) {
  <Figure label="Needed" value={standing.needed}/>
  if on_time is some(count) { <Figure label="If on time" value={count}/> }
}

pub view PieceFigures(standing: Standing, on_time: Int? = none) {
  <dl class="figures">
    <NeededFigures standing={standing} on_time={on_time}/>
    <Figure label="Exist" value={standing.piece.details.existing}/>
    <Figure label="Agreed" value={standing.piece.agreed}/>
    <Figure label="Can be made" value={standing.piece.details.can_make}/>
  </dl>
}

pub view Verdict(standing: Standing) {
  <div class="verdict">
    if standing.needed == 0 {
      <span class="badge">"Not in use"</span>
    } else if standing.shortfall() == 0 {
      <span class="badge success">"Enough"</span>
    } else if standing.shortfall() <= standing.piece.agreed {
      <span class="badge primary">"Enough once delivered"</span>
    }
    if standing.to_agree() > 0 {
      <span class="badge warning">"{standing.to_agree()} still to agree"</span>
    }
    if standing.out_of_reach() > 0 {
      <span class="badge danger">"{standing.out_of_reach()} can't be made"</span>
    }
  </div>
}
