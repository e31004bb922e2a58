// The manager's part: a typical evening's tables, how late they may be, and the washing time.
import calls
import fields
import icons
import extra/data_table
import widgets/dialog
import ../../share/model { Party, Plan }
import ../../src/account
import ../../src/dining_room
import ../../src/planning
import ./dining_room_forms { AllowanceForm, EditPartyDialog, NewPartyForm, WashingForm }
import ./layout { Heading, Shell }
import ./parts { IconButton, KeptBy }
import ./timeline { GlazeKey, MealBar, TakenWarning }

view DiningRoomScreen() at "/tables" in Shell {
  live me = await Server.account.me()
  live plan = await Server.planning.current()
  live may_edit = @me.part == :dining_room
  var editing_id: Text? = none

  <title>"Tables"</title>
  <Heading title="Tables" subtitle={summary(@plan)}>
    if not @may_edit { <KeptBy part={:dining_room}/> }
  </Heading>
  if @may_edit {
    <div class="columns"><NewPartyForm/></div>
    <div class="columns">
      <WashingForm washing={@plan.washing}/>
      <AllowanceForm allowance={@plan.allowance}/>
    </div>
  }
  if @plan.parties.is_empty() {
    <p class="empty">"No tables yet. The dining room manager enters those of a typical evening."</p>
  } else {
    <PartyTable plan={@plan} may_edit={@may_edit} on.change={@editing_id = value}/>
    <GlazeKey plan={@plan}/>
  }
  if @plan.parties.first_where(party => party.id == @editing_id) is some(party) {
    <EditPartyDialog party={party} on.close={@editing_id = none}/>
  }
}

fn summary(plan: Plan) -> Text {
  guests = plan.parties.sum(party => party.details.guests).with_noun("guest", "guests")
  parties = plan.parties.size.with_noun("party", "parties")
  on_time = "{guests} in {parties}. Washing takes {plan.washing.with_noun("minute", "minutes")}."
  if plan.allowance == 0 { return on_time }

  "{on_time} The usual allowance for lateness is {plan.allowance.with_noun("minute", "minutes")}."
}

// `seated` is a number, so that a time after midnight sorts last.
data PartyRow { id: Text, name: Text, seated: Int, guests: Int, allowance: Int }

PartyRow is fields.Fields

fn party_columns(may_edit: Bool) -> List<data_table.Column> {
  var columns: List<data_table.Column> = [
    data_table.column("name", "Table", width: 170, cell_class: "wrap"),
    data_table.column("seated", "Seated", width: 100),
    data_table.column("guests", "Party of", width: 100, numeric: true),
    data_table.column("allowance", "May be late", width: 140, numeric: true),
    data_table.column("meal", "Their meal", sortable: false, has_data: false),
  ]

  if may_edit {
    columns.push(data_table.actions_column("Changes", width: 96))
  }

  columns
}

view PartyTable(plan: Plan, may_edit: Bool, on.change: Text) {
  live rows = plan.parties.map(party => PartyRow {
    id: party.id,
    name: party.details.name,
    seated: party.details.seated.minute,
    guests: party.details.guests,
    allowance: plan.allowance_of(party),
  })

  live frame = timeline.frame_for([plan])
  live columns = party_columns(may_edit)
  live table =
    data_table.table(@rows, row => row.id, @columns, default_sort: "seated", is_paged: false)

  <data_table.Table table={@table} label="Tables" class="parties">
    view cell(row, field) {
      position = plan.parties.find_where(it => it.id == row.id) else return
      party = plan.parties[position]
      match field {
        "name" => <span>{row.name}<TakenWarning plan={plan} party={party}/></span>
        "meal" => <MealBar plan={plan} party={position} frame={@frame}/>
        "seated" => "{party.details.seated}"
        "allowance" if party.details.allowance is none => <span class="muted">
          "{row.allowance} min (usual)"
        </span>
        "allowance" => "{row.allowance} min (own)"
        "actions" => <PartyButtons party={party} on.change={on.change(row.id)}/>
        else => "{@table.cell_text(row, field)}"
      }
    }
  </data_table.Table>
}

view PartyButtons(party: Party, on.change) {
  live decision = calls.deciding_on(party)

  <div class="row-buttons">
    <IconButton
      icon={icons.pencil}
      tip="Edit"
      aria-label="Edit {party.label()}"
      on.click={on.change()}
    />
    <IconButton
      icon={icons.trash_2}
      tip="Remove"
      aria-label="Remove {party.label()}"
      on.click={
        if await dialog.confirm(
          "Remove {party.label()}?",
          accept: "Remove it",
          is_destructive: true,
        ) {
          await Server.dining_room.remove_party(@decision.seen)
        }
      }
    />
  </div>
}
