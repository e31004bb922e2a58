// The ceramicist's forms for a piece.
import editing { Draft }
import widgets/dialog
import ../../share/model { Glaze, Piece, PieceDetails, Shape }
import ../../src/studio
import ./layout { Field }
import ./parts { FormButtons, Pot }

pub view NewPieceDialog(on.close) {
  var draft = Draft<PieceDetails>.blank()

  <dialog.Dialog aria-label="New piece" on.close={on.close()}>
    <form
      edits={edit @draft}
      key={1}
      on.submit={
        _ = await Server.studio.add_piece(form)
        on.close()
      }
    >
      <h2>"New piece"</h2>
      <PieceFields draft={edit @draft}/>
      <FormButtons on.cancel={on.close()}/>
    </form>
  </dialog.Dialog>
}

pub view EditPieceDialog(piece: Piece, on.close) {
  var draft = Draft.of(piece.details)

  <dialog.Dialog aria-label="Edit piece" on.close={on.close()}>
    <form
      edits={edit @draft}
      key={piece.id}
      on.submit={
        await Server.studio.change_piece(piece.id, form)
        on.close()
      }
    >
      <h2>"Edit piece"</h2>
      <PieceFields draft={edit @draft}/>
      if piece.agreed > 0 {
        <small class="muted">
          "Those that can be made include the {piece.agreed} that you've agreed to."
        </small>
      }
      <FormButtons on.cancel={on.close()}/>
    </form>
  </dialog.Dialog>
}

view PieceFields(edit draft: Draft<PieceDetails>) {
  <Pot
    class="preview"
    shape={@draft.shape.value() else :bowl}
    glaze={@draft.glaze.value() else :celadon}
  />
  <Field label="Name" value={edit @draft.name} required autofocus/>
  <div class="fields">
    <label>
      "Shape"
      <select value={edit @draft.shape}>
        for shape in Shape.all { <option value={shape.name}>{shape.label}</option> }
      </select>
    </label>
    <label>
      "Glaze"
      <select value={edit @draft.glaze}>
        for glaze in Glaze.all { <option value={glaze.name}>{glaze.label}</option> }
      </select>
    </label>
  </div>
  <div class="fields counts">
    <Field label="How many exist" type="number" value={edit @draft.existing} required/>
    <Field label="How many more can be made" type="number" value={edit @draft.can_make} required/>
  </div>
  <Field label="Size, clay or care" value={edit @draft.note}/>
}
