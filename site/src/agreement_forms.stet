// The ceramicist's forms for agreeing to make pieces, and for delivering them.
import calls
import icons
import widgets/dialog
import ../../share/commission { Standing }
import ../../share/model { Plan }
import ../../src/agreements { Agreement }
import ./figures { Figure }
import ./layout { Field }
import ./parts { FormButtons, IconButton, UnplatedWarning }
import ./shelf { NeededFigures }

pub view AgreeDialog(plan: Plan, standing: Standing, on.close) {
  live decision = calls.deciding_on(standing)
  live piece = standing.piece

  <dialog.Dialog aria-label="New agreement" on.close={on.close()}>
    <form
      key={@piece.id}
      on.submit={
        await Server.agreements.agree(@decision.seen, form)
        on.close()
      }
    >
      <h2>"Agree to make: {@piece.details.name}"</h2>
      <dl class="figures">
        <NeededFigures standing={standing} on_time={standing.fewer_on_time(plan)}/>
        <Figure label="Exist" value={@piece.details.existing}/>
        <Figure label="Already agreed" value={@piece.agreed}/>
        <Figure label="Room for" value={@piece.details.can_make - @piece.agreed}/>
      </dl>
      <UnplatedWarning plan={plan}/>
      <div class="fields">
        <Field
          label="How many"
          name="quantity"
          type="number"
          value={max(1, standing.to_agree())}
          required
          autofocus
        />
        <Field label="Ready by (optional)" name="ready_by" type="date"/>
      </div>
      <p class="muted">"This quantity will stand, whatever becomes of the menu or the tables."</p>
      <FormButtons accept="Agree" on.cancel={on.close()}/>
    </form>
  </dialog.Dialog>
}

pub view AgreementButtons(agreement: Agreement) {
  live decision = calls.deciding_on(agreement)
  live subject = "{agreement.outstanding} × {agreement.piece_name}"
  var is_delivering = false

  <div class="row-buttons">
    <button class="small" aria-label="Deliver {@subject}" on.click={@is_delivering = true}>
      "Deliver"
    </button>
    <IconButton
      icon={icons.undo_2}
      tip="Withdraw the rest"
      aria-label="Withdraw {@subject}"
      on.click={
        if await dialog.confirm(
          "Withdraw {@subject}?",
          detail: "The others will no longer count on them. What you agreed stays on record.",
          accept: "Withdraw",
          is_destructive: true,
        ) {
          await Server.agreements.withdraw(@decision.seen)
        }
      }
    />
  </div>
  if @is_delivering {
    <dialog.Dialog aria-label="Delivery" on.close={@is_delivering = false}>
      <form
        key={agreement.id}
        on.submit={
          await Server.agreements.deliver(@decision.seen, form)
          @is_delivering = false
        }
      >
        <h2>"Deliver: {agreement.piece_name}"</h2>
        <ArrivedField left={agreement.outstanding}/>
        <FormButtons accept="Record the delivery" on.cancel={@is_delivering = false}/>
      </form>
    </dialog.Dialog>
  }
}

// Starts at what's left, and says how many of a larger number would be extra.
view ArrivedField(left: Int) {
  live at_first = "{left}"
  var typed = ""

  <Field
    label="How many have arrived"
    name="count"
    type="number"
    value={@at_first}
    on.input={@typed = value}
    required
    autofocus
  />
  <div class="stack" role="status">
    <p class="muted">"They're added to the number that exist."</p>
    if @typed.to_int() is some(count) and count > left {
      <p class="alert warning">
        "{count - left} would be extra, as this agreement has {left} left to deliver."
      </p>
    }
  </div>
}

pub view AgreeButton(standing: Standing, ...button) {
  piece = standing.piece
  if piece.agreed < piece.details.can_make {
    <button
      class="small screen-only"
      class.ghost={standing.to_agree() == 0}
      aria-label="Agree to make {piece.details.name}"
      ...
    >
      "Agree…"
    </button>
  }
}
