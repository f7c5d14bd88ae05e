// Reads the roll from the members' rows, and traces a mistake in it back to its cell.
import ../names { is_blank, name_key }
import ../rolls { Entry, RegionError, Roll, RollError }
import ./headings { Layout }
import ./mistakes { SheetError, cell_name }
import ./rows { MemberRow }

// A mistake in the list of regions is the JSON's, so only that is still a RegionError.
pub fn read_roll(members: [MemberRow], layout: Layout, regions: List<Text>?) -> Roll
    fails SheetError | RegionError {
  entries = members.map(member => Entry {
    name: member.cells[layout.name],
    region: member.cells[layout.region],
  })

  Roll.of(entries, regions) catch e {
    match e {
      RollError(error) => fail locate(error, members, layout)
      RegionError(error) => {
        :not_listed(_, region) = error else fail error
        row = first_row(members, layout.region, cell => cell == region)
        fail SheetError.at(row, layout.region, "{error}")
      }
    }
  }
}

// A roll is refused for its first mistake, so the first cell that fits the error is at fault.
fn locate(error: RollError, members: [MemberRow], layout: Layout) -> SheetError {
  match error {
    :blank_name(at) => SheetError.at(members[at].row, layout.name, "the member has no name")
    :blank_region(_) => {
      row = first_row(members, layout.region, is_blank)
      SheetError.at(row, layout.region, "{error}")
    }
    :listed_twice(name) => {
      key = name_key(name)
      rows = members
        .filter(member => name_key(member.cells[layout.name]) == key)
        .map(member => member.row)
      SheetError.at(rows[1], layout.name, "{error}, here and in {cell_name(rows[0], layout.name)}")
    }
  }
}

fn first_row(members: [MemberRow], column: Size, fits: fn(Str) -> Bool) -> Size {
  members.first_where(member => fits(member.cells[column]))?.row else panic("a cell is at fault")
}
