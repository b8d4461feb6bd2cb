// Hides several passphrases. Each is looked for in the output as the command printed it, and masks
// that overlap become one. Hiding them in turn wouldn't do: whichever came first could take the
// words that they share out of another, which then wouldn't be found, and the rest of it would
// show.
import ./escapes
import ./filter { mask_size }
import ./tracer { Mask, Spot, Tracer }

// A byte that starts one mask but is inside another is `covered`.
type Fate = shown | starts_mask | covered

// A byte of the output, at its position there.
type Cell { byte: u8, place: Int, fate: Fate = :shown, is_held: Bool = false }

// `cells` has the bytes that some tracer may yet hide, in order, and `size` counts all the output.
pub type Overlay {
  scanner: escapes.Scanner = escapes.Scanner(),
  tracers: List<Tracer>,
  mask: u8,
  cells: List<Cell> = [],
  size: Int = 0,
}

// All the output that it has been given.
pub spec fn Overlay.given(self) -> [u8] { @scanner.seen }

pub fn Overlay.new(secrets: [List<u8>], mask: u8) -> Overlay {
  claim result.given().size == 0

  Overlay { tracers: secrets.map(secret => Tracer(secret, mask)), mask }
}

// Takes the next chunk of output, and returns what's now safe to show.
pub fn Overlay.push(edit self, chunk: [u8]) -> List<u8> {
  claim @given() == old @given() + chunk

  var spots = List<Spot>(), masks = List<Mask>()
  for byte in chunk {
    is_gap = @scanner.next(byte) is not :text or byte == ' '
    spots.push(Spot { byte, is_gap, place: @size })
    @cells.push(Cell { byte, place: @size })
    @size += 1
  }

  for edit tracer in @tracers {
    tracer.push(spots, edit masks)
    for place in tracer.held() { @cells[position(@cells, place)].is_held = true }
  }

  release(edit @cells, masks, @mask)
}

// Ends the output, and returns the rest of what's safe to show.
pub fn Overlay.finish(take self) -> List<u8> {
  var masks = List<Mask>(), cells = @cells
  for tracer in take @tracers { tracer.finish(edit masks) }
  release(edit cells, masks, @mask)
}

// Applies the masks, takes out the cells that aren't held, and returns what to show for those.
fn release(edit cells: List<Cell>, masks: [Mask], mask_byte: u8) -> List<u8> {
  for mask in masks.sorted_by(mask => mask.redrawn is not none) {
    // What looks like an earlier drawing of one passphrase may be the whole of another.
    if mask.redrawn is some(letters)
        and letters.all(place => cells[position(cells, place)].fate is not :shown) {
      continue
    }

    for place in mask.places {
      edit fate = cells[position(cells, place)].fate
      fate = if place == mask.start and fate is not :covered { :starts_mask } else { :covered }
    }
  }

  var out = List<u8>()
  for cell in cells {
    match cell.fate {
      :shown if not cell.is_held => out.push(cell.byte)
      :starts_mask if not cell.is_held => out.grow_by(mask_size, mask_byte)
      :shown | :starts_mask | :covered => {}
    }
  }

  cells.retain(cell => cell.is_held)
  for edit cell in cells { cell.is_held = false }
  out
}

fn position(cells: [Cell], place: Int) -> Int {
  // The latest cells have none missing between them, so there's seldom a need to search.
  guess = cells.size - 1 - (cells[cells.size - 1].place - place)
  if cells.get(guess)?.place == place { return guess }
  cells.partition_point(cell => cell.place < place)
}
