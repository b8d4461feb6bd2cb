// The search after the output is made plain. It's like an overlay, but also masks the marked bytes
// that turn out to be in no hit.
import ./cells { Cell }
import ./ledger { Ledger }
import ./marker { Marked }
import ./mask { mask_size }

pub type MarkedOverlay {
  ledger: Ledger,
  pub readonly mask_byte: u8,
  marked_places: Set<Int> = Set(),  // those of the marked cells that earlier chunks left unsettled
  ends_in_mask: Bool = false,       // what was shown last is a mask
}

// All the bytes that it has been given.
pub spec fn MarkedOverlay.given(self) -> [u8] { @ledger.given() }

pub fn MarkedOverlay.new(forms: [List<u8>], mask_byte: u8) -> MarkedOverlay {
  claim result.given().size == 0 and result.mask_byte == mask_byte

  MarkedOverlay { ledger: Ledger(forms, mask_byte), mask_byte }
}

// Takes the next chunk of output, and returns what's now safe to show.
pub fn MarkedOverlay.push(edit self, chunk: [Marked]) -> List<u8> {
  claim @given() == old @given() + chunk.map(each => each.byte) and @mask_byte == old @mask_byte
  claim every byte in result { byte == @mask_byte or @given().has(byte) }

  start = @ledger.reader.size
  var out = List<u8>()
  for cell in @ledger.push(chunk.map(each => each.byte)) {
    is_marked = if cell.place >= start {
      chunk[cell.place - start].is_marked
    } else {
      @marked_places.swap_remove(cell.place)
    }

    show(cell, is_marked, @mask_byte, edit @ends_in_mask, edit out)
  }

  for cell in @ledger.cells {
    if cell.place >= start and chunk[cell.place - start].is_marked {
      @marked_places.add(cell.place)
    }
  }

  out
}

// Ends the output, and returns the rest of what's safe to show.
pub fn MarkedOverlay.finish(take self) -> List<u8> {
  claim every byte in result { byte == old @mask_byte or (old @given()).has(byte) }

  var out = List<u8>(), ends_in_mask = @ends_in_mask
  for cell in @ledger.finish() {
    show(cell, @marked_places.has(cell.place), @mask_byte, edit ends_in_mask, edit out)
  }

  out
}

// Marked bytes in a row share one mask, with each other and with a hit just before them.
fn show(cell: Cell, is_marked: Bool, mask_byte: u8, edit ends_in_mask: Bool, edit out: List<u8>) {
  // A covered cell can be settled ahead of earlier ones, so it says nothing about what's shown
  // last.
  if cell.fate is :covered { return }
  is_hidden = is_marked or cell.fate is :starts_mask
  if not is_hidden {
    out.push(cell.byte)
  } else if cell.fate is :starts_mask or not ends_in_mask {
    out.grow_by(mask_size, mask_byte)
  }

  ends_in_mask = is_hidden
}
