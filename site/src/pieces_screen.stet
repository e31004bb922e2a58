// The ceramicist's part: every piece, with how many exist and how many more can be made.
import icons { Icon }
import ../../share/model { Piece }
import ../../src/account
import ../../src/planning
import ./layout { Heading, Shell }
import ./parts { Figure, KeptBy, Pot }
import ./piece_form { NewPieceDialog }

view PiecesScreen() at "/pieces" in Shell {
  live me = await Server.account.me()
  live plan = await Server.planning.current()
  live may_edit = @me.part == :studio
  var is_adding = false

  <title>"Pieces"</title>
  <Heading title="Pieces" subtitle="What's on the shelves, and what the studio can still make.">
    if @may_edit {
      <button class="primary" on.click={@is_adding = true}>
        <Icon name={icons.plus}/>"Add a piece"
      </button>
    } else {
      <KeptBy part={:studio}/>
    }
  </Heading>
  if @plan.pieces.is_empty() {
    <p class="empty">"No pieces yet. Once the ceramicist adds one, the chef can serve on it."</p>
  }
  <ul class="piece-cards" tabindex="-1">
    for piece in @plan.pieces { <PieceCard piece={piece}/> }
  </ul>
  if @is_adding { <NewPieceDialog on.close={@is_adding = false}/> }
}

view PieceCard(piece: Piece) {
  details = piece.details

  <li class="card piece-card">
    <div class="plinth"><Pot shape={details.shape} glaze={details.glaze}/></div>
    <hgroup>
      <h2>{details.name}</h2>
      <p>
        if details.note.is_blank() { "{details.glaze.label} glaze" } else { {details.note} }
      </p>
    </hgroup>
    <dl class="figures">
      <Figure label="Exist" value={details.existing}/>
      <Figure label="Can be made" value={details.can_make}/>
    </dl>
  </li>
}
