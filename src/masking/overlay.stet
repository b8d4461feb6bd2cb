// Hides several forms, by showing each cell of a ledger as its fate says. They may be those of
// several passphrases, or the two of a single one that has punctuation.
import ./ledger { Cell, Ledger }
import ./mask { mask_size }

pub type Overlay { ledger: Ledger, mask_byte: u8 }

// All the output that it has been given.
pub spec fn Overlay.given(self) -> [u8] { @ledger.given() }

pub fn Overlay.new(forms: [List<u8>], mask_byte: u8) -> Overlay {
  claim result.given().size == 0

  Overlay { ledger: Ledger(forms, mask_byte), mask_byte }
}

// Takes the next chunk of output, and returns what's now safe to show.
pub fn Overlay.push(edit self, chunk: [u8]) -> List<u8> {
  claim @given() == old @given() + chunk

  show(@ledger.push(chunk), @mask_byte)
}

// Ends the output, and returns the rest of what's safe to show.
pub fn Overlay.finish(take self) -> List<u8> { show(@ledger.finish(), @mask_byte) }

fn show(cells: [Cell], mask_byte: u8) -> List<u8> {
  var out = List<u8>()
  out.reserve(cells.size)
  for cell in cells {
    match cell.fate {
      :shown => out.push(cell.byte)
      :starts_mask => out.grow_by(mask_size, mask_byte)
      :covered => {}
    }
  }

  out
}
