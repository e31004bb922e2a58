// Who may do what. Everyone who is signed in may read the whole plan, and each role may edit at
// most one part of it. `State.rules` stops a mutation that forgets to ask here.
import calls
import server/backend { Tx }
import ../share/model { Part }
import ../share/roles { Role }
import ./rows { SavedSuggestion }

pub table part_of(role: Role) -> Part? {
  :chef             => :menu
  :manager          => :dining_room
  :ceramicist       => :studio
  :viewer or :admin => none
}

pub table owner_of(part: Part) -> Role {
  :menu        => :chef
  :dining_room => :manager
  :studio      => :ceramicist
}

// The page offers a person the part that the server lets them edit, and no other.
claim every role: Role {
  every part: Part { (part_of(role) == part) == (owner_of(part) == role) }
}

pub spec fn may_edit(tx: Tx, part: Part) -> Bool { tx.role == owner_of(part).rank() }

pub fn check_may_edit(tx: Tx, part: Part) {
  claim succeeds == may_edit(tx, part)

  if tx.role != owner_of(part).rank() {
    fail calls.forbidden("Only the {part.owner} can change {part.subject}.")
  }
}

pub fn check_is_author(tx: Tx, suggestion: SavedSuggestion) {
  if suggestion.author_id != tx.user_id {
    fail calls.forbidden("Only the person who made a suggestion can take it back.")
  }
}
