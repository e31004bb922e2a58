// Numbers with their labels, and how a change would move them.
import ../../share/commission { Totals }
import ../../share/effect { Effect }

// One term and its number, inside a <dl>.
pub view Figure(label: Str, value: Int, ...div) {<div ...><dt>{label}</dt><dd>{value}</dd></div>}

pub view TotalFigures(totals: Totals, children: view() = view() {}) {
  <dl class="stats">
    children()
    <Figure label="Commission" value={totals.commission}/>
    <Figure label="Agreed" value={totals.agreed}/>
    <Figure label="Still to agree" value={totals.to_agree} class.wanting={totals.to_agree > 0}/>
    <Figure
      label="Can't be made"
      value={totals.out_of_reach}
      class.lacking={totals.out_of_reach > 0}
    />
  </dl>
}

// A number that's better when it's lower.
pub view Shift(before: Int, after: Int) {
  if before == after {
    "{after}"
  } else {
    <span class="before">"{before} → "</span>
    <span class={if after < before { "better" } else { "worse" }}>
      {after}
    </span>
  }
}

// What some changes would do to the commission, and to how many can't be made. If `is_brief`, the
// second is left out when they wouldn't move it. Any `children` follow them in the same <dl>.
pub view EffectFigures(shown: Effect, is_brief: Bool = false, children: view() = view() {}, ...dl) {
  Effect { before, after } = shown

  <dl class="figures" ...>
    <div>
      <dt>"Commission"</dt><dd><Shift before={before.commission} after={after.commission}/></dd>
    </div>
    if not is_brief or before.out_of_reach != after.out_of_reach {
      <div>
        <dt>"Can't be made"</dt>
        <dd><Shift before={before.out_of_reach} after={after.out_of_reach}/></dd>
      </div>
    }
    children()
  </dl>
}
