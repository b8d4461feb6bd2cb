// The words for claiming that the output keeps its order, and lemmas about them. A ledger settles
// each byte that no pass holds. So what the passes hold has to be the whole of the output's end,
// apart from bytes that are hidden anyway.
import ../hits { Hit, is_of_mask }
import ../spots { Spot, has_place, is_end_of }

pub spec fn is_rising(spots: [Spot]) -> Bool {
  every later in 0..spots.size {
    every at in 0..later { spots[at].place <= spots[later].place }
  }
}

// Whether the byte at `place` is sure to be covered by a mask that starts earlier.
pub spec fn is_inside(hits: [Hit], place: Int) -> Bool {
  any hit in hits {
    hit.redrawn is none and has_place(hit.spots, place) and hit.start != place
  }
}

spec fn is_among(spots: [Spot], stream: [Spot]) -> Bool {
  every spot in spots { has_place(stream, spot.place) }
}

// Whether `spots` is `stream`, still in order, with masks for some of the hits.
pub spec fn is_all_of(spots: [Spot], stream: [Spot], hits: [Hit]) -> Bool {
  is_rising(spots)
    and is_among(spots, stream)
    and every spot in stream { has_place(spots, spot.place) or is_inside(hits, spot.place) }
}

// The same, but only from the place where `spots` starts.
pub spec fn is_tail_of(spots: [Spot], stream: [Spot], hits: [Hit]) -> Bool {
  is_rising(spots) and is_among(spots, stream) and every first in spots {
    every spot in stream {
      spot.place < first.place or has_place(spots, spot.place) or is_inside(hits, spot.place)
    }
  }
}

// Whether the last `size` spots of both are the same, and are either all of both or follow a mask
// in `out`.
pub spec fn share_end(out: [Spot], stream: [Spot], size: Int, mask_byte: u8) -> Bool {
  0 <= size <= min(out.size, stream.size)
    and out[out.size - size..] == stream[stream.size - size..]
    and if size == out.size {
      size == stream.size
    } else {
      is_of_mask(out[out.size - size - 1], mask_byte)
    }
}

// Whether `out` is the same as `stream` from its last mask on.
pub spec fn ends_like(out: [Spot], stream: [Spot], mask_byte: u8) -> Bool {
  any size in 0..=out.size { share_end(out, stream, size, mask_byte) }
}

pub proof fn ends_like_itself(spots: [Spot], mask_byte: u8) {
  claim ends_like(spots, spots, mask_byte)
}

// The same, for passes that hold only the stream's tail.
pub proof fn is_still_tail_of(
  stream: [Spot],
  held: [Spot],
  hits: [Hit],
  more: [Spot],
  later_held: [Spot],
  later_hits: [Hit],
) {
  require is_rising(stream + more), is_tail_of(held, stream, hits)
  require every hit in hits { later_hits.has(hit) }
  require if is_rising(held + more) { is_tail_of(later_held, held + more, later_hits) }
  claim is_tail_of(later_held, stream + more, later_hits)
}

pub proof fn rises_in_parts(first: [Spot], second: [Spot]) {
  claim is_rising(first + second)
    == (is_rising(first) and is_rising(second) and every early in first {
      every late in second { early.place <= late.place }
    })
}

// Whether `spots` has the same places as the end of `stream`.
pub spec fn has_last_places(spots: [Spot], stream: [Spot]) -> Bool {
  spots.size <= stream.size
    and every at, spot in spots { spot.place == stream[stream.size - spots.size + at].place }
}

pub proof fn end_is_tail(spots: [Spot], whole: [Spot], stream: [Spot], hits: [Hit]) {
  require is_all_of(whole, stream, hits), has_last_places(spots, whole)
  claim is_tail_of(spots, stream, hits)
}

// A mask makes the third pass let go of all that came before it. So it's left holding the end of
// what it held and the second pass dealt with, as if that had masked nothing.
pub proof fn holds_end(
  held: [Spot],
  dealt_with: [Spot],
  out: [Spot],
  as_read: [Spot],
  later_held: [Spot],
  mask_byte: u8,
) {
  require ends_like(out, dealt_with, mask_byte), is_end_of(later_held, held + as_read)
  require as_read.size == out.size
  require every at, spot in out {
    as_read[at].place == spot.place and as_read[at].byte == spot.byte
  }

  require every spot in later_held { spot.byte != mask_byte }
  claim has_last_places(later_held, held + dealt_with)
}

// Whether a gap pass that has returned `out` and holds `held` has kept `stream` in its order.
pub spec fn keeps_order(stream: [Spot], out: [Spot], held: [Spot], hits: [Hit]) -> Bool {
  is_end_of(held, stream) and if is_rising(stream) { is_all_of(out + held, stream, hits) }
}

pub proof fn mask_keeps_order(hit: Hit, hits: [Hit], mask_byte: u8) {
  require hits.has(hit), hit.redrawn is none
  claim keeps_order(hit.spots, hit.mask(mask_byte), [], hits)
}

pub proof fn still_keeps_order(
  stream: [Spot],
  out: [Spot],
  held: [Spot],
  hits: [Hit],
  spot: Spot,
  more_out: [Spot],
  later_held: [Spot],
  later_hits: [Hit],
) {
  require keeps_order(stream, out, held, hits), hits.is_prefix_of(later_hits)
  require keeps_order(held + [spot], more_out, later_held, later_hits)
  claim keeps_order(stream + [spot], out + more_out, later_held, later_hits)
}

pub proof fn is_all_of_after(
  earlier: [Spot],
  stream: [Spot],
  spots: [Spot],
  hits: [Hit],
  later_hits: [Hit],
) {
  require is_rising(earlier + stream), hits.is_prefix_of(later_hits)
  require if is_rising(stream) { is_all_of(spots, stream, hits) }
  claim is_all_of(earlier + spots, earlier + stream, later_hits)
}
