// The manager's forms.
import editing { Draft }
import widgets/dialog
import widgets/toasts
import ../../share/model { Allowance, Party, PartyDetails, WashingMinutes }
import ../../src/dining_room
import ./layout { Field }
import ./parts { FormButtons }

// This stays on the screen, since an evening's tables are entered one after another.
pub view NewPartyForm() {
  var draft = Draft<PartyDetails>.blank()

  <form
    class="card"
    edits={edit @draft}
    key={1}
    on.submit={
      _ = await Server.dining_room.add_party(form)
      form.reset()
      Window.focus("new-party")
    }
  >
    <h2>"Add a table"</h2>
    <div class="inline-form">
      <Field id="new-party" label="Table name" value={edit @draft.name} required/>
      <Field label="Seated at" type="time" value={edit @draft.seated} required/>
      <Field label="Guests" type="number" value={edit @draft.guests} required/>
      <Field label="Own allowance" type="number" placeholder="Usual" value={edit @draft.allowance}/>
      <button class="primary">"Add"</button>
    </div>
  </form>
}

pub view EditPartyDialog(party: Party, on.close) {
  var draft = Draft.of(party.details)

  <dialog.Dialog aria-label="Edit table" on.close={on.close()}>
    <form
      edits={edit @draft}
      key={party.id}
      on.submit={
        await Server.dining_room.change_party(party.id, form)
        on.close()
      }
    >
      <h2>"Edit table"</h2>
      <Field label="Name" value={edit @draft.name} required/>
      <div class="fields">
        <Field label="Time" type="time" value={edit @draft.seated} required autofocus/>
        <Field label="Party size" type="number" value={edit @draft.guests} required/>
      </div>
      <Field
        label="Its own allowance"
        type="number"
        placeholder="Usual"
        value={edit @draft.allowance}
      />
      <p class="muted">
        "That's how many minutes late it may be. Left blank, it follows the usual allowance."
      </p>
      <FormButtons on.cancel={on.close()}/>
    </form>
  </dialog.Dialog>
}

pub view WashingForm(washing: WashingMinutes) {
  var draft = Draft.of(washing)

  <form
    class="card"
    edits={edit @draft}
    key={1}
    on.submit={
      await Server.dining_room.set_washing(form)
      toasts.show("The washing time is saved.", kind: :success)
    }
  >
    <h2>"Washing"</h2>
    <div class="inline-form">
      <Field label="Minutes until clean" type="number" value={edit @draft} required/>
      <button>"Set"</button>
    </div>
  </form>
}

pub view AllowanceForm(allowance: Allowance) {
  var draft = Draft.of(allowance)

  <form
    class="card"
    edits={edit @draft}
    key={1}
    on.submit={
      await Server.dining_room.set_allowance(form)
      toasts.show("The usual allowance is saved.", kind: :success)
    }
  >
    <h2>"Usual allowance"</h2>
    <div class="inline-form">
      <Field label="Minutes a party may be late" type="number" value={edit @draft} required/>
      <button aria-label="Set the usual allowance">"Set"</button>
    </div>
  </form>
}
