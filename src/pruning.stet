// Decides which parts stay in an inbox.
import ./board { is_expired }
import ./wire { Part }

// Returns the parts that stay, in the order given.
pub fn kept_parts(parts: [Part], now: Moment) -> List<Part> {
  parts.filter(received => not is_expired(received.header, now))
}
