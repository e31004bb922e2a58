// The ceramicist's part: every piece, with how many exist and how many more can be made.
import calls
import icons { Icon }
import widgets/dialog
import ../../share/commission { Standing }
import ../../share/model { Piece }
import ../../src/account
import ../../src/planning
import ../../src/studio
import ./layout { Heading, Shell }
import ./parts { IconButton, KeptBy, Pot }
import ./piece_form { EditPieceDialog, NewPieceDialog }
import ./shelf { PieceFigures, Shelf, ShelfKey, Verdict }

view PiecesScreen() at "/pieces" in Shell {
  live me = await Server.account.me()
  live plan = await Server.planning.current()
  live may_edit = @me.part == :studio
  var is_adding = false

  <title>"Pieces"</title>
  <Heading title="Pieces" subtitle="What's on the shelves, and what the studio can still make.">
    if @may_edit {
      <button class="primary" on.click={@is_adding = true}>
        <Icon name={icons.plus}/>"Add a piece"
      </button>
    } else {
      <KeptBy part={:studio}/>
    }
  </Heading>
  if @plan.pieces.is_empty() {
    <p class="empty">"No pieces yet. Once the ceramicist adds one, the chef can serve on it."</p>
  }
  <ul class="piece-cards" tabindex="-1">
    for standing in commission.standings(@plan) key standing.piece.id {
      <PieceCard standing={standing} may_edit={@may_edit}/>
    }
  </ul>
  if not @plan.pieces.is_empty() { <ShelfKey/> }
  if @is_adding { <NewPieceDialog on.close={@is_adding = false}/> }
}

view PieceCard(standing: Standing, may_edit: Bool) {
  details = standing.piece.details

  <li class="card piece-card">
    <div class="plinth">
      <Pot shape={details.shape} glaze={details.glaze}/>
      if may_edit { <PieceButtons piece={standing.piece}/> }
    </div>
    <hgroup>
      <h2><a class="quiet-link" href="/pieces/{standing.piece.id}">{details.name}</a></h2>
      <p>
        if details.note.is_blank() { "{details.glaze.label} glaze" } else { {details.note} }
      </p>
    </hgroup>
    <PieceFigures standing={standing}/>
    <Shelf standing={standing}/>
    <Verdict standing={standing}/>
  </li>
}

view PieceButtons(piece: Piece) {
  live decision = calls.deciding_on(piece)
  live name = piece.details.name
  var is_editing = false

  <div class="row-buttons">
    <IconButton
      icon={icons.pencil}
      tip="Edit"
      aria-label="Edit {@name}"
      on.click={@is_editing = true}
    />
    <IconButton
      icon={icons.trash_2}
      tip="Remove"
      aria-label="Remove {@name}"
      on.click={
        if await dialog.confirm("Remove {@name}?", accept: "Remove it", is_destructive: true) {
          await Server.studio.remove_piece(@decision.seen)
        }
      }
    />
  </div>
  if @is_editing {
    <EditPieceDialog piece={piece} on.close={@is_editing = false}/>
  }
}
