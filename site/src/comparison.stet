// The saved plan beside a tried one.
import ../../share/commission { Standing }
import ../../share/demand { Load }
import ../../share/lateness
import ../../share/model { Piece, Plan }
import ./figures { Shift }
import ./parts { PieceLabel }
import ./plot

fn loads_in(plan: Plan) -> List<Load> {
  plan.pieces.map(piece => lateness.most_load(plan, piece.id))
}

// Both plans have the same pieces, since no trial changes those.
pub view PieceComparisons(saved: Plan, tried: Plan) {
  live before = loads_in(saved)
  live after = loads_in(tried)
  live evening = @before + @after

  <section class="card">
    <hgroup>
      <h2>"Pieces in use"</h2>
      <p>
        if saved.allows_lateness() or tried.allows_lateness() {
          "Each chart has the most that could be busy, allowing for late parties. "
        }
        "The straight line is how many exist, and a dotted outline is the saved plan."
      </p>
    </hgroup>
    <ul class="comparisons">
      for index, piece in saved.pieces {
        <Comparison piece={piece} before={@before[index]} after={@after[index]} evening={@evening}/>
      }
    </ul>
  </section>
}

view Comparison(piece: Piece, before: Load, after: Load, evening: [Load]) {
  was = Standing { piece, needed: before.peak().count }
  now = Standing { piece, needed: after.peak().count }
  frame = plot.frame_for(evening, max(max(was.needed, now.needed), piece.details.existing))

  <li>
    <div>
      <PieceLabel piece={piece}/>
      <p>
        "Need "
        <Shift before={was.needed} after={now.needed}/>
        ", make "
        <Shift before={was.commission()} after={now.commission()}/>
      </p>
      if now.spare() > 0 {
        <span class="badge primary">"{now.spare()} spare, already agreed"</span>
      }
      if now.out_of_reach() > 0 {
        <span class="badge danger">"{now.out_of_reach()} can't be made"</span>
      }
    </div>
    <svg
      class="spark"
      viewBox={frame.view_box()}
      preserveAspectRatio="none"
      role="img"
      aria-label="{piece.details.name} in use, at most {now.needed} at once"
    >
      <path class="area" d={plot.outline(after)} fill={piece.details.glaze.color}/>
      if before != after { <path class="saved" d={plot.outline(before)}/> }
      <path class="existing" d="M{frame.first} {-piece.details.existing}H{frame.end}"/>
    </svg>
  </li>
}
