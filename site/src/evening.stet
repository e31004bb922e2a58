// The evening at a glance: its busiest minute, and each piece's own.
import ../../share/clock { clock_time }
import ../../share/commission { Standing }
import ../../share/demand { Load }
import ../../share/lateness
import ../../share/model { Plan }
import ./charts { Layer, PieceChart, StackedChart }
import ./figures { TotalFigures }
import ./parts { PieceLabel }
import ./plot
import ./shelf { Verdict }

// Only a saved plan's pieces have screens of their own to link to.
pub view Evening(plan: Plan, is_saved: Bool) {
  live standings = commission.standings(plan)
  live in_use = @standings.filter(standing => standing.needed > 0)
  live loads = @in_use.map(standing => demand.load_of(demand.uses_of(plan, standing.piece.id)))
  live most = @in_use.map(standing => lateness.most_load(plan, standing.piece.id))
  live busiest = plot.total(@loads).peak()

  <TotalFigures totals={commission.totals(@standings)}>
    <div>
      <dt>
        "Busiest minute" if plan.allows_lateness() { ", on time" }
      </dt>
      <dd>{clock_time(@busiest.minute)}</dd>
      <dd>"{@busiest.count.with_noun("piece", "pieces")} busy"</dd>
    </div>
  </TotalFigures>
  <AllPieces in_use={@in_use} loads={@loads} allows_lateness={plan.allows_lateness()}/>
  <section>
    <hgroup>
      <h2>"Piece by piece"</h2>
      <p>
        "Each has a busiest minute of its own, and that's how many are needed."
        if @most != @loads {
          " The color is an evening on time, and the outline is the most that could be busy if parties are late."
        }
      </p>
    </hgroup>
    <ul class="chart-cards">
      for index, standing in @in_use key standing.piece.id {
        <PieceSummary
          standing={standing}
          load={@loads[index]}
          most={@most[index]}
          evening={@most}
          is_saved={is_saved}
        />
      }
    </ul>
  </section>
}

view AllPieces(in_use: [Standing], loads: [Load], allows_lateness: Bool) {
  var chosen: Int? = none
  live total = plot.total(loads)
  live frame = plot.frame_for(loads, @total.peak().count)
  live minute = (@chosen else @total.peak().minute).clamp(@frame.first, @frame.end - 1)
  live layers = List.filled_by(loads.size, i => Layer {
    load: loads[i],
    color: in_use[i].piece.details.glaze.color,
  })

  <div class="card with-readout">
    <div>
      <h2>
        "Pieces in use" if allows_lateness { ", if everyone is on time" }
      </h2>
      <StackedChart
        layers={@layers}
        frame={@frame}
        label="All the pieces in use through the evening"
        minute={@minute}
        on.choose={@chosen = value}
      />
    </div>
    <div class="readout">
      <h3>"{@total.at(@minute)} busy at {clock_time(@minute)}"</h3>
      <dl>
        for index in reverse 0..in_use.size {
          <div>
            <dt><PieceLabel piece={in_use[index].piece}/></dt><dd>{loads[index].at(@minute)}</dd>
          </div>
        }
      </dl>
    </div>
  </div>
}

view PieceSummary(standing: Standing, load: Load, most: Load, evening: [Load], is_saved: Bool) {
  on_time = load.peak()
  fewer_on_time = standing.fewer_on_time_given(on_time)

  // Lateness may bring the same need earlier, but the minute stays on time unless it's raised.
  peak = if fewer_on_time is none { on_time } else { most.peak() }

  <li class="card chart-card">
    <header>
      <h3><PieceLabel piece={standing.piece}/></h3>
      <p class="need">
        <strong>{standing.needed}</strong>" needed at {clock_time(peak.minute)}"
        if fewer_on_time is some(count) { " " <span class="on-time">"({count} on time)"</span> }
      </p>
    </header>
    <PieceChart piece={standing.piece} load={load} most={most} peak={peak} evening={evening}/>
    <footer>
      <Verdict standing={standing}/>
      if is_saved {
        <a
          href="/pieces/{standing.piece.id}"
          aria-label="Why {standing.needed}? {standing.piece.details.name}"
        >
          "Why {standing.needed}?"
        </a>
      }
    </footer>
  </li>
}
