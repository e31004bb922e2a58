// The ceramicist's form for a piece.
import editing { Draft }
import widgets/dialog
import ../../share/model { Glaze, PieceDetails, Shape }
import ../../src/studio
import ./layout { Field }
import ./parts { FormButtons, Pot }

pub view NewPieceDialog(on.close) {
  var draft = Draft<PieceDetails>.blank()

  <dialog.Dialog aria-label="New piece" on.close={on.close()}>
    <form
      edits={edit @draft}
      key={1}
      on.submit={
        _ = await Server.studio.add_piece(form)
        on.close()
      }
    >
      <h2>"New piece"</h2>
      <PieceFields draft={edit @draft}/>
      <FormButtons on.cancel={on.close()}/>
    </form>
  </dialog.Dialog>
}

view PieceFields(edit draft: Draft<PieceDetails>) {
  <Pot
    class="preview"
    shape={@draft.shape.value() else :bowl}
    glaze={@draft.glaze.value() else :celadon}
  />
  <Field label="Name" value={edit @draft.name} required autofocus/>
  <div class="fields">
    <label>
      "Shape"
      <select value={edit @draft.shape}>
        for shape in Shape.all { <option value={shape.name}>{shape.label}</option> }
      </select>
    </label>
    <label>
      "Glaze"
      <select value={edit @draft.glaze}>
        for glaze in Glaze.all { <option value={glaze.name}>{glaze.label}</option> }
      </select>
    </label>
  </div>
  <div class="fields">
    <Field label="How many exist" type="number" value={edit @draft.existing} required/>
    <Field label="How many more can be made" type="number" value={edit @draft.can_make} required/>
  </div>
  <Field label="Size, clay or care" value={edit @draft.note}/>
}
