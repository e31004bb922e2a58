// The plan that the three of them make together. The server saves its parts, and both the server
// and the page work out their figures from it. A form shows the message that follows each `where`.
import unicode
import ./clock { Seating }
import ./demand_spec

pub table Part | owner: Str            | subject: Str {
  menu         | "chef"                | "the menu"
  dining_room  | "dining room manager" | "the tables and the washing time"
  studio       | "ceramicist"          | "the pieces and the agreements"
}

// The courses are in the order that they're served, and the parties in the order that they sit
// down. `allowance` is the usual one, for the parties that have none of their own.
pub data Plan {
  pieces: List<Piece> = [],
  courses: List<Course> = [],
  parties: List<Party> = [],
  washing: WashingMinutes = usual_washing,
  allowance: Allowance = 0,
}

// An id names at most one piece, one course and one party, as in any plan that's read from the
// store.
pub spec fn Plan.has_distinct_ids(self) -> Bool {
  are_distinct(@pieces.map(it => it.id))
    and are_distinct(@courses.map(it => it.id))
    and are_distinct(@parties.map(it => it.id))
}

pub spec fn are_distinct(ids: [Text]) -> Bool {
  every j in 0..ids.size {
    every i in 0..j { ids[i] != ids[j] }
  }
}

pub fn Plan.piece(self, id: Text?) -> read Piece? { @pieces.first_where(piece => piece.id == id) }

pub fn Plan.course(self, id: Str) -> read Course? {
  @courses.first_where(course => course.id == id)
}

pub fn Plan.party(self, id: Str) -> read Party? { @parties.first_where(party => party.id == id) }

pub fn Plan.serves_on_a_piece(self) -> Bool {
  @courses.any(course => course.details.piece_id is not none)
}

// The courses that the figures leave out, in the menu's order.
pub fn Plan.unplated_courses(self) -> List<Course> {
  // The totals are sums over the pieces, so each course is either counted there or listed here.
  claim every course in @courses {
    result.has(course) != any piece in @pieces { piece.id == course.details.piece_id }
  }

  @courses.filter(course => @piece(course.details.piece_id) is none)
}

pub fn Plan.can_be_charted(self) -> Bool { @serves_on_a_piece() and not @parties.is_empty() }

// From when a party sits down until its last course is cleared.
pub fn Plan.meal_minutes(self) -> Int {
  claim result == demand_spec.time_for(@courses)

  @courses.sum(course => course.details.pause + course.details.eating)
}

pub fn Plan.allowance_of(self, party: Party) -> Allowance {
  party.details.allowance else @allowance
}

// Whether any allowance is above 0.
pub fn Plan.allows_lateness(self) -> Bool {
  @allowance > 0 or @parties.any(party => @allowance_of(party) > 0)
}

// Whether an earlier party of the same name is still eating when this one sits down.
pub fn Plan.is_table_taken(self, party: Party) -> Bool {
  claim result == any other in @parties {
    are_at_one_table(other, party) and @is_seated(other, party.details.seated.minute)
  }

  @other_sittings(party).any(other => {
    gap = party.details.seated.minute - other.details.seated.minute
    0 <= gap < @meal_minutes()
  })
}

// The other parties that sit at this one's table.
pub fn Plan.other_sittings(self, party: Party) -> List<Party> {
  claim every other in result { @parties.has(other) and are_at_one_table(other, party) }
  claim every other in @parties { result.has(other) or not are_at_one_table(other, party) }

  name = unicode.name_key(party.details.name)
  @parties.filter(other => other.id != party.id and unicode.name_key(other.details.name) == name)
}

// They're two parties, and their names differ at most in case or in the spaces at either end.
pub spec fn are_at_one_table(one: Party, other: Party) -> Bool {
  one.id != other.id and unicode.name_key(one.details.name) == unicode.name_key(other.details.name)
}

pub spec fn Plan.is_seated(self, party: Party, minute: Int) -> Bool {
  party.details.seated.minute
    <= minute
    < party.details.seated.minute + demand_spec.time_for(@courses)
}

// If two parties would ever sit at one table in the same minute, at least one of them is marked.
pub proof fn no_overlap_is_missed(plan: Plan, one: Party, other: Party, minute: Int) {
  require plan.parties.has(one) and plan.parties.has(other)
  require are_at_one_table(one, other)
  require plan.is_seated(one, minute) and plan.is_seated(other, minute)
  claim plan.is_table_taken(one) or plan.is_table_taken(other)
}

pub type Name = Text
  where not it.is_blank() and it.char_count() <= 60, "Enter a name of up to 60 characters."

pub type Note = Text where it.char_count() <= 300, "Keep this to 300 characters."

pub type Minutes = Int where 0 <= it <= 120, "Enter from 0 to 120 minutes."

// ## The ceramicist's part

pub type Count = Int where 0 <= it <= 9_999, "Enter a number from 0 to 9,999."
pub type Quantity = Int where 1 <= it <= 9_999, "Enter a number from 1 to 9,999."

pub table Shape | label: Str {
  bowl          | "Bowl"
  deep_bowl     | "Deep bowl"
  cup           | "Cup"
  plate         | "Plate"
  deep_plate    | "Deep plate"
  stand         | "Footed dish"
}

pub table Glaze | label: Str | color: Literal {
  celadon       | "Celadon"  | "#86b3a2"
  cobalt        | "Cobalt"   | "#4a6fa8"
  rust          | "Rust"     | "#c0694a"
  oat           | "Oat"      | "#d9c08f"
  moss          | "Moss"     | "#7c8a4d"
  heather       | "Heather"  | "#a07fa3"
  tenmoku       | "Tenmoku"  | "#6f4f3d"
  ash           | "Ash"      | "#9aa0a3"
  fjord         | "Fjord"    | "#3f858f"
  amber         | "Amber"    | "#dc9b3a"
}

// One design of bowl or plate. `can_make` is how many more than `existing` the studio could make.
pub data PieceDetails {
  name: Name,
  shape: Shape = :bowl,
  glaze: Glaze = :celadon,
  note: Note = "",
  existing: Count,
  can_make: Count,
}

// `agreed` is how many the ceramicist has agreed to make and not yet delivered.
pub data Piece { key id: Text, details: PieceDetails, agreed: Count = 0 }
  where agreed <= details.can_make

// ## The chef's part

pub table Portion | label: Str {
  per_guest       | "One for each guest"
  per_pair        | "One between two"
  per_table       | "One for the table"
}

pub type EatingMinutes = Int where 1 <= it <= 120, "Enter from 1 to 120 minutes."

// A course is served `pause` minutes after the one before it is cleared, or after the party is
// seated. Its plating begins `plating` minutes before that, and may overlap the course before.
pub data CourseDetails {
  name: Name,
  note: Note = "",
  piece_id: Text? = none,
  portion: Portion = :per_guest,
  pause: Minutes = 5,
  plating: Minutes = 4,
  eating: EatingMinutes = 12,
}

pub data Course { key id: Text, details: CourseDetails }

// ## The dining room manager's part

pub type Guests = Int where 1 <= it <= 99, "Enter from 1 to 99 guests."

// From when a piece is cleared until it can be plated again.
pub type WashingMinutes = Int where 0 <= it <= 240, "Enter from 0 to 240 minutes."

pub const usual_washing: WashingMinutes = 15

pub const max_allowance = 60

// How many minutes late a party may sit down.
pub type Allowance = Int where 0 <= it <= max_allowance, "Enter from 0 to 60 minutes."

// One sitting at a table. A table that's turned has two, with the same name. If it has no allowance
// of its own, it follows the plan's.
pub data PartyDetails {
  name: Name,
  seated: Seating,
  guests: Guests = 2,
  allowance: Allowance? = none,
}

pub data Party { key id: Text, details: PartyDetails }

pub fn Party.label(self) -> Text { "{@details.name} at {@details.seated}" }
