// A *hit* is what a pass has found, and replaces with one mask.
import ./mask { mask_size }
import ./spots { Spot, glyphs_of }

// `start` is the earliest of its places. If it only stretches a mask back over a line that seems to
// have been redrawn, `redrawn` has the places of the letters that it adds.
pub type Hit {
  pub readonly spots: List<Spot>,
  pub readonly start: Int,
  pub readonly redrawn: List<Int>?,
}
  claim any spot in @spots { spot.place == @start }
  claim every spot in @spots { spot.place >= @start }

pub fn Hit.new(take spots: List<Spot>, take redrawn: List<Int>? = none) -> Hit {
  claim result.spots == old spots and result.redrawn == old redrawn

  first = spots.min_by(spot => spot.place) else panic("a mask replaces something")
  Hit { start: first.place, spots, redrawn }
}

// Whether it's all of `secret`, with nothing else in it but gaps.
pub spec fn Hit.is_copy_of(self, secret: [u8]) -> Bool {
  @redrawn is none and glyphs_of(@spots) == secret
}

// Each byte of its mask, as the next pass gets it.
pub fn Hit.stand_in(self, mask_byte: u8) -> Spot {
  Spot { byte: mask_byte, is_gap: false, place: @start }
}

pub spec fn Hit.mask(self, mask_byte: u8) -> [Spot] { List.filled(mask_size, @stand_in(mask_byte)) }

pub spec fn is_of_mask(spot: Spot, mask_byte: u8) -> Bool {
  spot.byte == mask_byte and not spot.is_gap
}
