// FORMAT.md's rules for reading, in terms of nothing but the parts. None of this runs. The code in
// assembly.stet and board.stet is proved to match it, so the two mustn't share helpers.
import ./runs { State }
import ./wire { Header, Part }

pub spec fn has_part(parts: [Part], bulletin: Header, number: Int) -> Bool {
  any received in parts { received.header == bulletin and received.number == number }
}

pub spec fn parts_agree(parts: [Part], bulletin: Header) -> Bool {
  every a in parts {
    every b in parts {
      if a.header == bulletin and b.header == bulletin and a.number == b.number {
        a.entries == b.entries
      }
    }
  }
}

pub spec fn arrived_whole(parts: [Part], bulletin: Header) -> Bool {
  parts_agree(parts, bulletin)
    and every number in 1..=bulletin.part_count { has_part(parts, bulletin, number) }
}

pub spec fn newer_arrived_whole(parts: [Part], bulletin: Header) -> Bool {
  any newer in parts {
    newer.header.sequence > bulletin.sequence and arrived_whole(parts, newer.header)
  }
}

pub spec fn says(received: Part, state: State, run: Str) -> Bool {
  any entry in received.entries { entry.state == state and entry.run == run }
}

spec fn in_force(parts: [Part], bulletin: Header, now: Moment) -> Bool {
  now < bulletin.expires and not newer_arrived_whole(parts, bulletin)
}

pub spec fn must_be_closed(parts: [Part], run: Str, now: Moment) -> Bool {
  any closure in parts {
    says(closure, :closed, run) and in_force(parts, closure.header, now)
  }
}

pub spec fn may_be_open(parts: [Part], run: Str, now: Moment) -> Bool {
  any opening in parts {
    says(opening, :open, run)
      and in_force(parts, opening.header, now)
      and arrived_whole(parts, opening.header)
      and every closure in parts {
        not says(closure, :closed, run) or closure.header.sequence < opening.header.sequence
      }
  }
}
