// Reads the marks in the motions' columns, and finds every mistake in them.
import ../casting { Side }
import ../names { is_blank, name_key }
import ../seats { Vote }
import ./headings { MotionColumn }
import ./mistakes { Mistake, SheetError, cell_name }
import ./rows { MemberRow }

pub type Mark = absent | in_person(vote: Vote?) | by_proxy(vote: Vote?) | casting(vote: Side)

pub fn Mark.read(cell: Str) -> Mark? {
  match name_key(cell) {
    "" | "absent" => :absent
    "yes" => :in_person(:yes)
    "no" => :in_person(:no)
    "abstain" => :in_person(:abstain)
    "present" => :in_person(none)
    "yes by proxy" => :by_proxy(:yes)
    "no by proxy" => :by_proxy(:no)
    "abstain by proxy" => :by_proxy(:abstain)
    "present by proxy" => :by_proxy(none)
    "casting yes" => :casting(:yes)
    "casting no" => :casting(:no)
    else => none
  }
}

const advice = "Write yes, no, abstain or present, with or without \"by proxy\", or absent. For a casting vote, write casting yes or casting no"

// Returns a list for each motion, with a mark for each member. `holders` has each member's holder.
pub fn read_marks(
  members: [MemberRow],
  holders: [Text],
  motions: [MotionColumn],
) -> List<List<Mark>> fails SheetError {
  var mistakes = List<Mistake>()
  columns = motions.map(motion => read_column(members, holders, motion.column, edit mistakes))
  if not mistakes.is_empty() {
    fail SheetError { mistakes: mistakes.sorted_by(mistake => mistake.row) }
  }

  columns
}

// Returns a mark for each member, unless it adds to `mistakes`.
fn read_column(
  members: [MemberRow],
  holders: [Text],
  column: Size,
  edit mistakes: List<Mistake>,
) -> List<Mark> {
  var marks = List<Mark>(), casting_row: Size? = none
  for at, member in members {
    cell = member.cells[column]
    mark = Mark.read(cell) else {
      problem = "\"{cell}\" isn't a mark. {advice}"
      mistakes.push(Mistake { row: member.row, column, problem })
      continue
    }

    if mark is :by_proxy(_) and is_blank(holders[at]) {
      problem = "\"{cell}\" needs a holder, but the member has none under Proxy"
      mistakes.push(Mistake { row: member.row, column, problem })
    }

    if mark is :casting(_) {
      if casting_row is some(first) {
        problem = "the motion already has a casting vote, in {cell_name(first, column)}"
        mistakes.push(Mistake { row: member.row, column, problem })
      } else {
        casting_row = member.row
      }
    }

    marks.push(mark)
  }

  marks
}
