// One piece's evening: where they all are in any minute, and so why that many are needed.
import fields
import extra/data_table
import ../../share/clock { clock_time }
import ../../share/commission
import ../../share/demand { Use }
import ../../share/lateness
import ../../share/margin
import ../../share/model { Piece, Plan }
import ../../src/account
import ../../src/agreements
import ../../src/planning
import ./agreement_forms { AgreeButton, AgreeDialog }
import ./agreement_list { AgreementList }
import ./charts { Layer, StackedChart, SupplyLines }
import ./layout { Heading, Shell }
import ./parts { Pot }
import ./plot
import ./shelf { PieceFigures, Shelf, ShelfKey, Verdict }
import ./stages { Stage }

view PieceScreen(id: Text) at "/pieces/{id}" in Shell {
  live me = await Server.account.me()
  live plan = await Server.planning.current()
  live order_book = await Server.agreements.list()
  live may_edit = @me.part == :studio
  var is_agreeing = false

  if @plan.piece(id) is some(piece) {
    standing = commission.standing_of(@plan, piece)
    on_time = standing.fewer_on_time(@plan)
    <title>{piece.details.name}</title>
    <Heading title={piece.details.name} subtitle={served_with(@plan, piece)}>
      if @may_edit {
        <AgreeButton standing={standing} on.click={@is_agreeing = true}/>
      }
    </Heading>
    <div class="piece-summary">
      <div class="plinth"><Pot shape={piece.details.shape} glaze={piece.details.glaze}/></div>
      <div class="stack">
        <PieceFigures standing={standing} on_time={on_time}/>
        <Shelf standing={standing}/>
        <ShelfKey/>
        if standing.needed > 0 { <Margin plan={@plan} piece={piece}/> }
      </div>
      <Verdict standing={standing}/>
    </div>
    if on_time is not none { <WhoIsLate plan={@plan} piece={piece}/> }
    if standing.needed > 0 { <Whereabouts plan={@plan} piece={piece}/> }
    <AgreementList
      all={@order_book.filter(it => it.agreement.piece_id == id)}
      may_edit={@may_edit}
    />
    if @is_agreeing {
      <AgreeDialog plan={@plan} standing={standing} on.close={@is_agreeing = false}/>
    }
  } else {
    <p class="empty">"There's no such piece. It may have been removed."</p>
  }
}

fn served_with(plan: Plan, piece: Piece) -> Text {
  dishes = plan.courses
    .filter(course => course.details.piece_id == piece.id)
    .map(course => course.details.name)
  if dishes.is_empty() { "Not on the menu." } else { "For {dishes.join(", ")}." }
}

view Margin(plan: Plan, piece: Piece) {
  live minutes = margin.margin_of(plan, piece)

  <p>
    "Margin: " <strong class="margin">{margin.describe(@minutes)}</strong> ". "
    <span class="muted">
      "The margin is how late every party could be, with those that exist and those agreed."
    </span>
  </p>
}

// The evening that needs the most, for a piece whose need is raised by lateness.
view WhoIsLate(plan: Plan, piece: Piece) {
  live worst = lateness.worst_evening(plan, piece.id)
  live time = clock_time(@worst.peak.minute)

  <section class="worst stack">
    <hgroup>
      <h2>"{@worst.peak.count} can be busy at {@time}"</h2>
      <p>
        "That's the first minute when so many can be. It takes this much lateness, with everyone else on time."
      </p>
    </hgroup>
    <ul class="late-parties">
      for position, party in plan.parties {
        late = @worst.delays[position]
        if late > 0 {
          <li>"{party.label()}, " <strong>"{late.with_noun("minute", "minutes")} late"</strong></li>
        }
      }
    </ul>
    <h3>"Where they are then"</h3>
    <Holders label="Where they are then" rows={holders(plan, @worst.uses, @worst.peak.minute)}/>
  </section>
}

view Whereabouts(plan: Plan, piece: Piece) {
  var chosen: Int? = none
  live uses = demand.uses_of(plan, piece.id)
  live load = demand.load_of(@uses)
  live most = lateness.most_load(plan, piece.id)
  live may_be_late = @most != @load
  live frame = plot.frame_for([@most], max(@most.peak().count, charts.supply(piece)))
  live minute = (@chosen else @load.peak().minute).clamp(@frame.first, @frame.end - 1)
  live layers =
    Stage.all.map(stage => Layer { load: stages.load_in(stage, @uses), color: stage.color })

  <div class="card with-readout">
    <div>
      <h2>
        "Through the evening" if @may_be_late { ", if everyone is on time" }
      </h2>
      <StackedChart
        layers={@layers}
        frame={@frame}
        label="{piece.details.name} in use through the evening"
        minute={@minute}
        on.choose={@chosen = value}
        most={if @may_be_late { @most } else { none }}
      >
        <SupplyLines piece={piece} frame={@frame}/>
      </StackedChart>
    </div>
    <div class="readout">
      <h3>"{@load.at(@minute)} busy at {clock_time(@minute)}"</h3>
      <dl>
        for stage in [Stage.plating, :at_table, :washing] {
          <div>
            <dt><span class="swatch" style.background-color={stage.color}></span>{stage.label}</dt>
            <dd>{@layers[Int(stage)].load.at(@minute)}</dd>
          </div>
        }
        if @may_be_late {
          <div>
            <dt><span class="swatch most"></span>"At most, if parties are late"</dt>
            <dd>{@most.at(@minute)}</dd>
          </div>
        }
      </dl>
    </div>
  </div>
  <section>
    <h2>
      "Where they are at {clock_time(@minute)}" if @may_be_late { ", if everyone is on time" }
    </h2>
    <Holders label="Where they are" rows={holders(plan, @uses, @minute)}/>
  </section>
}

data Holder { id: Text, party: Text, dish: Text, stage: Text, count: Int, free_at: Int }

Holder is fields.Fields

fn holders(plan: Plan, uses: [Use], minute: Int) -> List<Holder> {
  uses.filter_map(use => {
    stage = try stages.stage_of(use, minute)
    Holder {
      id: "{use.party} {use.course}",
      party: plan.parties[use.party].label(),
      dish: plan.courses[use.course].details.name,
      stage: stage.label,
      count: use.count,
      free_at: use.washed,
    }
  })
}

view Holders(label: Str, rows: List<Holder>) {
  live columns = [
    data_table.column("party", "Table", cell_class: "wrap"),
    data_table.column("dish", "Course", cell_class: "wrap"),
    data_table.column("stage", "Where", width: 130),
    data_table.column("count", "Pieces", width: 90, numeric: true),
    data_table.column("free_at", "Clean again", width: 120, numeric: true),
  ]
  live table =
    data_table.table(rows, row => row.id, @columns, default_sort: "free_at", is_paged: false)

  // Its rows become cards wherever it's narrow, so that the times aren't scrolled out of sight.
  <data_table.Table table={@table} label={label} class="in-pane" empty="They're all on the shelf.">
    view cell(row, field) {
      if field == "free_at" { {clock_time(row.free_at)} } else { "{@table.cell_text(row, field)}" }
    }
  </data_table.Table>
}
