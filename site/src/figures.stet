// Numbers with their labels, and how a change would move them.
import ../../share/commission { Totals }

// One term and its number, inside a <dl>.
pub view Figure(label: Str, value: Int, ...div) {<div ...><dt>{label}</dt><dd>{value}</dd></div>}

pub view TotalFigures(totals: Totals, children: view() = view() {}) {
  <dl class="stats">
    children()
    <Figure label="Commission" value={totals.commission}/>
    <Figure label="Agreed" value={totals.agreed}/>
    <Figure label="Still to agree" value={totals.to_agree} class.wanting={totals.to_agree > 0}/>
    <Figure
      label="Can't be made"
      value={totals.out_of_reach}
      class.lacking={totals.out_of_reach > 0}
    />
  </dl>
}

// A number that's better when it's lower.
pub view Shift(before: Int, after: Int) {
  if before == after {
    "{after}"
  } else {
    <span class="before">"{before} → "</span>
    <span class={if after < before { "better" } else { "worse" }}>
      {after}
    </span>
  }
}
