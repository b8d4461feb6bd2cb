// Finds the *spans* of a stream that have the passphrase in pieces, and says when each is complete.
import ./outline { Target }
import ./trail { Trail }

// A span that's longer than this doesn't wait to see whether it goes on.
const max_waiting_span = 64 << 10

// The caller holds the stream from `released` on. A span has been found if it has an `end`, and it
// starts with what's held.
pub type Search {
  trail: Trail,
  released: Int = 0,
  end: Int? = none,
  is_repeated: Bool = false,  // a copy has started while another was under way
}

pub fn Search.new(target: Target) -> Search { Search { trail: Trail(target) } }

// Takes the stream's next byte. Returns true if a span is now complete.
pub fn Search.next(edit self, byte: u8, target: Target) -> Bool {
  sighting = @trail.next(byte, target)
  if @trail.has_started_again() { @is_repeated = true }

  is_in_span = match sighting {
    :nothing => false
    :piece | :first_piece => @end is some(end) and @trail.piece_start() < end
    :likely_end | :end | :mask => true
  }

  if is_in_span { @end = @trail.place() }
  if not @trail.has_leads() { @is_repeated = false }
  end = @end else return false
  if sighting is :mask or (sighting is :end and not @is_repeated) { return true }

  // These letters may be from the middle of a line or of another copy, or from a label.
  not @trail.is_being_redrawn()
    and ((sighting is :first_piece and not is_in_span)
      or not @trail.has_leads()
      or end - @released > max_waiting_span)
}

// Lets go of the span, if there is one, and says of each of its bytes whether it's to be hidden.
pub fn Search.take_span(edit self, held: [u8], target: Target) -> List<Bool> {
  start = @released
  @released = @end.take() else return []
  target.outline(held[..@released - start], @trail.take_ends().map(end => end - start))
}

// Lets go of the first held bytes that can be in no span, and returns how many they are.
pub fn Search.take_safe(edit self) -> Int {
  if @end is not none { return 0 }
  size = max((@trail.start() else @trail.place()) - @released, 0)
  @released += size
  size
}

// While it's idle, it needn't be given bytes that can't start the passphrase.
pub fn Search.is_idle(self) -> Bool { @trail.start() is none }
