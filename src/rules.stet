// FORMAT.md's rules for reading, in terms of nothing but the parts. None of this runs. The code in
// assembly.stet and board.stet is proved to match it, so the two mustn't share helpers.
import ./board { Ending }
import ./runs { RunName, State }
import ./wire { Header, Part, Sequence }

pub spec fn has_part(parts: [Part], bulletin: Header, number: Int) -> Bool {
  any received in parts { received.header == bulletin and received.number == number }
}

pub spec fn parts_agree(parts: [Part], bulletin: Header) -> Bool {
  every a in parts {
    every b in parts {
      if a.header == bulletin and b.header == bulletin and a.number == b.number {
        a.entries == b.entries
      }
    }
  }
}

pub spec fn arrived_whole(parts: [Part], bulletin: Header) -> Bool {
  parts_agree(parts, bulletin)
    and every number in 1..=bulletin.part_count { has_part(parts, bulletin, number) }
}

pub spec fn arrived_partly(parts: [Part], bulletin: Header) -> Bool {
  not arrived_whole(parts, bulletin) and any received in parts { received.header == bulletin }
}

pub spec fn newer_full_arrived_whole(parts: [Part], sequence: Int) -> Bool {
  any newer in parts {
    newer.header.kind == :full
      and newer.header.sequence > sequence
      and arrived_whole(parts, newer.header)
  }
}

pub spec fn says(received: Part, state: State, run: Str) -> Bool {
  any entry in received.entries { entry.state == state and entry.run == run }
}

pub spec fn names(received: Part, run: Str) -> Bool {
  says(received, :open, run) or says(received, :closed, run)
}

// What's numbered `sequence` no longer counts for this run.
pub spec fn is_superseded_for(parts: [Part], sequence: Int, run: Str) -> Bool {
  any newer in parts {
    (newer.header.kind == :full or names(newer, run))
      and newer.header.sequence > sequence
      and arrived_whole(parts, newer.header)
  }
}

pub spec fn in_force(parts: [Part], bulletin: Header, run: Str, now: Moment) -> Bool {
  now < bulletin.expires and not is_superseded_for(parts, bulletin.sequence, run)
}

pub spec fn must_be_closed(parts: [Part], run: Str, now: Moment) -> Bool {
  any closure in parts {
    says(closure, :closed, run) and in_force(parts, closure.header, run, now)
  }
}

pub spec fn may_be_open(parts: [Part], run: Str, now: Moment) -> Bool {
  any opening in parts {
    says(opening, :open, run)
      and in_force(parts, opening.header, run, now)
      and arrived_whole(parts, opening.header)
      and every closure in parts {
        not says(closure, :closed, run) or closure.header.sequence < opening.header.sequence
      }
  }
}

pub spec fn bulletin_says(parts: [Part], bulletin: Header, state: State, run: Str) -> Bool {
  any received in parts { received.header == bulletin and says(received, state, run) }
}

// Of two bulletins with one number, the one that lasts longer counts as the later. If they last as
// long, a full one does.
spec fn is_no_later(a: Header, b: Header) -> Bool {
  if a.sequence != b.sequence {
    a.sequence < b.sequence
  } else if a.expires != b.expires {
    a.expires < b.expires
  } else {
    a.kind == :update or b.kind == :full
  }
}

// The bulletin is the latest of the current ones that close the run.
pub spec fn is_latest_closure(parts: [Part], bulletin: Header, run: Str, now: Moment) -> Bool {
  bulletin_says(parts, bulletin, :closed, run)
    and in_force(parts, bulletin, run, now)
    and every other in parts {
      if says(other, :closed, run) and in_force(parts, other.header, run, now) {
        is_no_later(other.header, bulletin)
      }
    }
}

// The bulletin is the latest of the current, complete ones that open the run.
pub spec fn is_latest_opening(parts: [Part], bulletin: Header, run: Str, now: Moment) -> Bool {
  bulletin_says(parts, bulletin, :open, run)
    and in_force(parts, bulletin, run, now)
    and arrived_whole(parts, bulletin)
    and every other in parts {
      if says(other, :open, run) and in_force(parts, other.header, run, now) {
        not arrived_whole(parts, other.header) or is_no_later(other.header, bulletin)
      }
    }
}

// The bulletin is the latest to name the run. Under one number, a closure comes after an opening.
pub spec fn is_last_word(parts: [Part], bulletin: Header, state: State, run: Str) -> Bool {
  bulletin_says(parts, bulletin, state, run)
    and (every other in parts {
      not says(other, state, run) or is_no_later(other.header, bulletin)
    })
    and every other in parts {
      match state {
        :closed => not says(other, :open, run) or other.header.sequence <= bulletin.sequence
        :open => not says(other, :closed, run) or other.header.sequence < bulletin.sequence
      }
    }
}

// The bulletin is incomplete, is numbered `since` or higher, and no part of it opens the run.
pub spec fn has_yet_to_open(parts: [Part], bulletin: Header, run: Str, since: Int) -> Bool {
  arrived_partly(parts, bulletin)
    and bulletin.sequence >= since
    and not bulletin_says(parts, bulletin, :open, run)
}

// An update follows this number, and nothing has arrived under it.
pub spec fn is_missing(parts: [Part], sequence: Int) -> Bool {
  sequence >= 0
    and (any next in parts {
      next.header.kind == :update and next.header.sequence == sequence + 1
    })
    and every received in parts { received.header.sequence != sequence }
}

// Two or more bulletins carry this number.
pub spec fn is_shared(parts: [Part], sequence: Int) -> Bool {
  any a in parts {
    any b in parts {
      a.header.sequence == sequence and b.header.sequence == sequence and a.header != b.header
    }
  }
}

// The ending is true of a run whose open row cites the number `cited`.
spec fn is_called_for(parts: [Part], ending: Ending, run: Str, cited: Int) -> Bool {
  match ending.lack {
    :missing => ending.sequence > cited and is_missing(parts, ending.sequence)
    :incomplete(kind) => any other in parts {
      has_yet_to_open(parts, other.header, run, cited)
        and other.header.sequence == ending.sequence
        and other.header.kind == kind
    }
  }
}

// The ending names something higher than the bulletin, or as high and no less a full one.
pub spec fn is_at_least(ending: Ending, bulletin: Header) -> Bool {
  ending.sequence > bulletin.sequence
    or (ending.sequence == bulletin.sequence
      and (ending.lack == :incomplete(:full) or ending.lack == :incomplete(bulletin.kind)))
}

// `named` is the highest ending that's called for, or none if there aren't any.
pub spec fn is_highest_ending(parts: [Part], named: Ending?, run: Str, cited: Int) -> Bool {
  (named is not some(ending) or is_called_for(parts, ending, run, cited))
    and (every sequence: Sequence {
      if sequence > cited and is_missing(parts, sequence) {
        named is some(ending) and ending.sequence >= sequence
      }
    })
    and every other in parts {
      if has_yet_to_open(parts, other.header, run, cited) {
        named is some(ending) and is_at_least(ending, other.header)
      }
    }
}

pub spec fn is_whole_full(parts: [Part], bulletin: Header, sequence: Int) -> Bool {
  bulletin.kind == :full and bulletin.sequence == sequence and arrived_whole(parts, bulletin)
}

// This is the highest number of a complete full bulletin.
pub spec fn is_last_full(parts: [Part], sequence: Int) -> Bool {
  (any full in parts { is_whole_full(parts, full.header, sequence) })
    and not newer_full_arrived_whole(parts, sequence)
}

// An update above this number names the run, and no complete full bulletin under it does.
pub spec fn is_unlisted(parts: [Part], run: Str, sequence: Int) -> Bool {
  (any update in parts {
    update.header.kind == :update and update.header.sequence > sequence and names(update, run)
  })
    and not any full in parts {
      is_whole_full(parts, full.header, sequence) and names(full, run)
    }
}

// The same numbers are below a complete full bulletin in both, and all the other parts are the
// same.
pub spec fn agree_from_last_full(parts: [Part], others: [Part]) -> Bool {
  (every sequence: Sequence {
    newer_full_arrived_whole(parts, sequence) == newer_full_arrived_whole(others, sequence)
  })
    and (every it in parts {
      others.has(it) or newer_full_arrived_whole(parts, it.header.sequence)
    })
    and every it in others {
      parts.has(it) or newer_full_arrived_whole(parts, it.header.sequence)
    }
}
