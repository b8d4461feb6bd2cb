// The search before the output is made plain. It returns the output as it is, with a mark on each
// byte that an overlay would hide.
import ./cells { Cell }
import ./ledger { Ledger }

pub data Marked { byte: u8, is_marked: Bool = false }

// `waiting` is the output that hasn't been returned, which starts at the place `returned`.
pub type Marker { ledger: Ledger, waiting: List<Marked> = [], returned: Int = 0 }

// All the output that it has been given.
pub spec fn Marker.given(self) -> [u8] { @ledger.given() }

pub fn Marker.new(forms: [List<u8>], mask_byte: u8) -> Marker {
  claim result.given().size == 0

  Marker { ledger: Ledger(forms, mask_byte) }
}

// Takes the next chunk of output, and returns the bytes up to the first that isn't settled. The
// order matters to whatever reads them next, so where a long gap is let through, the unsettled
// bytes before it go too, with the marks that they have.
pub fn Marker.push(edit self, chunk: [u8]) -> List<Marked> {
  claim @given() == old @given() + chunk

  @waiting.append(chunk.map(byte => Marked { byte }))
  settled = @ledger.push(chunk)
  mark(edit @waiting, @returned, settled)
  mark(edit @waiting, @returned, @ledger.cells)

  let_through = settled.last_where(cell => cell.fate is :shown)?.place else 0
  end = @ledger.cells.first_where(cell => cell.place >= let_through)?.place else @ledger.reader.size
  if end <= @returned { return [] }
  rest = @waiting.split_off(end - @returned)
  @returned = end
  replace(edit @waiting, rest)
}

// Ends the output, and returns the rest of it.
pub fn Marker.finish(take self) -> List<Marked> {
  var rest = take @waiting
  mark(edit rest, @returned, @ledger.finish())
  rest
}

// Marks the hidden cells in `bytes`, which starts at the place `start`.
fn mark(edit bytes: [Marked], start: Int, cells: [Cell]) {
  for cell in cells {
    if cell.fate is not :shown and cell.place >= start {
      bytes[cell.place - start].is_marked = true
    }
  }
}
