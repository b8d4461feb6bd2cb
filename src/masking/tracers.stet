// A tracer for each form, all of which are given the same output.
import ./blanks { is_blank, squeezed }
import ./cells { Cell, flag, has_cell, is_in_order }
import ./hits { Hit }
import ./rules/copies { has_every_copy }
import ./rules/order { is_inside, is_rising }
import ./rules/origins { adds_hits_from, all_are_justified }
import ./spots { Spot, bytes_of, glyph_spots, has_place }
import ./tracer { Tracer }

// `given` is all of the output, and `hits` are all that they have returned.
pub type Tracers {
  each: List<Tracer>,
  pub readonly forms: ProofOnly<List<List<u8>>>,
  pub readonly mask_byte: ProofOnly<u8>,
  pub readonly given: ProofOnly<List<Spot>> = proof_only([]),
  pub readonly hits: ProofOnly<List<Hit>> = proof_only([]),
}
  claim @each.size == @forms.size and not is_blank(@mask_byte)
  claim every at, tracer in @each {
    tracer.is_for(@forms[at], @mask_byte) and tracer.has_traced(@given, @hits)
  }
  // Each hit is a copy or a piece that's really in the output, and every copy starts in one.
  claim all_are_justified(@hits, @forms, @mask_byte)
    and adds_hits_from([], @hits, @given, @mask_byte)
  claim every form in @forms { has_every_copy(@hits, squeezed(form), glyph_spots(@given)) }

// Whether some tracer holds the byte at this place, so that a later hit could still include it.
pub spec fn Tracers.holds(self, place: Int) -> Bool {
  any tracer in @each { has_place(tracer.passes.holding(), place) }
}

pub spec fn Tracers.has_overflowed(self) -> Bool {
  any tracer in @each { tracer.passes.has_overflowed() }
}

// All the output after a byte that's held is either held too, or covered by a mask.
pub proof fn Tracers.hold_tail(self) {
  require is_rising(@given), not @has_overflowed()
  claim every place: Int {
    not @holds(place) or every spot in @given {
      spot.place < place or @holds(spot.place) or is_inside(@hits, spot.place)
    }
  }
}

// Whether this place was held `before`, or is one of those that have been given since.
spec fn is_open(place: Int, before: Tracers, spots: [Spot]) -> Bool {
  before.holds(place) or has_place(spots, place)
}

pub fn Tracers.new(forms: [List<u8>], mask_byte: u8) -> Tracers {
  require not is_blank(mask_byte)
  claim result.forms == forms and result.mask_byte == mask_byte
  claim result.given.size == 0 and result.hits.size == 0
  claim every place: Int { not result.holds(place) }
  claim not result.has_overflowed()

  Tracers {
    each: forms.map(form => Tracer(form, mask_byte)),
    forms: proof_only(forms),
    mask_byte: proof_only(mask_byte),
  }
}

// Takes the output's next chunk, and its spots as they're read on screen. Returns what they find.
pub fn Tracers.push(edit self, chunk: [u8], spots: [Spot]) -> List<Hit> {
  proved require chunk == bytes_of(spots)
  claim @forms == old @forms and @mask_byte == old @mask_byte
  claim @given == old @given + spots and @hits == old @hits + result
  claim if old @has_overflowed() { @has_overflowed() }

  // Once they have all let go of a byte, none of them comes back to it.
  claim every place: Int {
    not @holds(place) or (old self).holds(place) or has_place(spots, place)
  }

  claim every hit in result {
    every spot in hit.spots { (old self).holds(spot.place) or has_place(spots, spot.place) }
  }

  spec before = self
  var hits = List<Hit>()
  for at in 0..@each.size {
    invariant every later in at..@each.size { identical(@each[later], before.each[later]) }
    invariant every done in 0..at {
      @each[done].is_for(@forms[done], @mask_byte)
        and (@each[done].passes.has_overflowed() or not before.each[done].passes.has_overflowed())
        and @each[done].has_traced(@given + spots, @hits + hits)
        and every spot in @each[done].passes.holding() { is_open(spot.place, before, spots) }
    }

    hits.append(@each[at].push(chunk, spots))
  }

  @given = proof_only(@given + spots)
  @hits = proof_only(@hits + hits)
  prove every at, form in @forms { has_every_copy(@hits, squeezed(form), glyph_spots(@given)) } by {
    @each[at].finds_every_copy(@hits)
  }

  hits
}

// Says of each cell whether a later hit could still include it.
pub fn Tracers.find_held(self, cells: [Cell]) -> List<Bool> {
  proved require is_in_order(cells)
    and every place: Int { not @holds(place) or has_cell(cells, place) }
  claim result.size == cells.size and every at, cell in cells { result[at] == @holds(cell.place) }

  var is_held = List.filled(cells.size, false)
  for done, tracer in @each {
    invariant is_held.size == cells.size and every at, cell in cells {
      is_held[at]
        == any earlier in 0..done { has_place(@each[earlier].passes.holding(), cell.place) }
    }

    prove every spot in tracer.passes.holding() {
      @holds(spot.place) and has_cell(cells, spot.place)
    }

    flag(cells, tracer.passes.in_file.held, edit is_held)
    flag(cells, tracer.passes.among_text.held, edit is_held)
    flag(cells, tracer.passes.on_screen.held, edit is_held)
  }

  is_held
}

// Ends the output, and returns the last hits.
pub fn Tracers.finish(take self) -> List<Hit> {
  var hits = List<Hit>()
  for tracer in take @each { tracer.finish(edit hits) }
  hits
}
