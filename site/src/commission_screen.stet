// What there is to make, piece by piece, and what the ceramicist has agreed to.
import fields
import icons { Icon }
import extra/data_table
import ../../share/commission { Standing }
import ../../share/margin
import ../../share/model { Plan }
import ../../src/account
import ../../src/agreements
import ../../src/planning
import ./agreement_forms { AgreeButton, AgreeDialog }
import ./agreement_list { AgreementList }
import ./figures { TotalFigures }
import ./layout { Heading, Shell }
import ./parts { PieceLabel, UnplatedWarning }

view CommissionScreen() at "/commission" in Shell {
  live me = await Server.account.me()
  live plan = await Server.planning.current()
  live order_book = await Server.agreements.list()
  live standings = commission.standings(@plan)
  live may_edit = @me.part == :studio
  var agreeing_id: Text? = none

  <title>"Commission"</title>
  <Heading
    title="Commission"
    subtitle="What the studio would have to make. Whatever is agreed stands, even if the menu changes."
  >
    <button class="wide-only screen-only" on.click={Window.print()}>
      <Icon name={icons.printer}/>"Print"
    </button>
  </Heading>
  <UnplatedWarning plan={@plan}/>
  <TotalFigures totals={commission.totals(@standings)}/>
  <CommissionTable
    plan={@plan}
    standings={@standings}
    may_edit={@may_edit}
    on.agree={@agreeing_id = value}
  />
  <Margins plan={@plan} in_use={@standings.filter(standing => standing.needed > 0)}/>
  <AgreementList all={@order_book} may_edit={@may_edit}/>
  if @standings.first_where(it => it.piece.id == @agreeing_id) is some(standing) {
    <AgreeDialog plan={@plan} standing={standing} on.close={@agreeing_id = none}/>
  }
}

// These are apart from the table, which has no room for another column on paper.
view Margins(plan: Plan, in_use: [Standing]) {
  if in_use.is_empty() { return }
  <section>
    <hgroup>
      <h2>"How late can we afford?"</h2>
      <p>
        "A piece's margin is how late every party could be, with those that exist and those agreed."
      </p>
    </hgroup>
    <dl class="margins">
      for standing in in_use key standing.piece.id {
        <div>
          <dt><PieceLabel piece={standing.piece}/></dt>
          <dd class="margin">{margin.describe(margin.margin_of(plan, standing.piece))}</dd>
        </div>
      }
    </dl>
  </section>
}

data CommissionRow {
  id: Text,
  name: Text,
  needed: Int,
  existing: Int,
  commission: Int,
  agreed: Int,
  to_agree: Int,
  out_of_reach: Int,
}

CommissionRow is fields.Fields

fn CommissionRow.new(standing: Standing) -> CommissionRow {
  CommissionRow {
    id: standing.piece.id,
    name: standing.piece.details.name,
    needed: standing.needed,
    existing: standing.piece.details.existing,
    commission: standing.commission(),
    agreed: standing.piece.agreed,
    to_agree: standing.to_agree(),
    out_of_reach: standing.out_of_reach(),
  }
}

fn commission_columns(may_edit: Bool) -> List<data_table.Column> {
  var columns: List<data_table.Column> = [
    data_table.column("name", "Piece"),
    data_table.column("needed", "Needed", numeric: true),
    data_table.column("existing", "Exist", numeric: true),
    data_table.column("commission", "Commission", numeric: true),
    data_table.column("agreed", "Agreed", numeric: true),
    data_table.column("to_agree", "Still to agree", numeric: true),
    data_table.column("out_of_reach", "Can't be made", numeric: true),
  ]

  if may_edit { columns.push(data_table.actions_column("Agree", width: 96)) }
  columns
}

view CommissionTable(plan: Plan, standings: [Standing], may_edit: Bool, on.agree: Text) {
  live rows = standings.map(standing => CommissionRow(standing))
  live columns = commission_columns(may_edit)
  live table = data_table.table(@rows, row => row.id, @columns, is_paged: false)

  <data_table.Table
    table={@table}
    label="Commission"
    class="commission"
    empty="The ceramicist hasn't added any pieces yet."
  >
    view cell(row, field) {
      standing = standings.first_where(it => it.piece.id == row.id) else return
      match field {
        "name" => <a class="quiet-link" href="/pieces/{row.id}">
          <PieceLabel piece={standing.piece}/>
        </a>
        "needed" if standing.fewer_on_time(plan) is some(count) => <span>
          "{row.needed} " <small class="on-time">"({count} on time)"</small>
        </span>
        "commission" => <strong>{row.commission}</strong>
        "agreed" if standing.spare() > 0 => "{row.agreed} ({standing.spare()} spare)"
        "to_agree" if row.to_agree > 0 => <span class="badge warning">{row.to_agree}</span>
        "out_of_reach" if row.out_of_reach > 0 => <span class="badge danger">
          {row.out_of_reach}
        </span>
        "actions" => <AgreeButton standing={standing} on.click={on.agree(row.id)}/>
        else => "{@table.cell_text(row, field)}"
      }
    }
  </data_table.Table>
}
