part of board

// What the helpers of `rows` claim, in terms of one run's mentions.

spec fn comes_from(mention: Mention, parts: [Part]) -> Bool {
  rules.bulletin_says(parts, mention.bulletin, mention.state, mention.run)
}

spec fn lists(mentions: [Mention], bulletin: Header, entry: Entry) -> Bool {
  any mention in mentions {
    mention.bulletin == bulletin and mention.state == entry.state and mention.run == entry.run
  }
}

// The mentions are all that the parts say about this run, and nothing else.
spec fn are_own_mentions(mentions: [Mention], run: Str, parts: [Part]) -> Bool {
  (every mention in mentions { mention.run == run and comes_from(mention, parts) })
    and every received in parts {
      every entry in received.entries {
        entry.run != run or lists(mentions, received.header, entry)
      }
    }
}

spec fn is_cutoff(cutoff: Sequence, mentions: [Mention], arrivals: Arrivals) -> Bool {
  not arrivals.is_below_last_full(cutoff)
    and (cutoff == 0 or arrivals.last_full == some(cutoff) or any mention in mentions {
      arrivals.is_complete(mention.bulletin) and mention.bulletin.sequence == cutoff
    })
    and every mention in mentions {
      not arrivals.is_complete(mention.bulletin) or mention.bulletin.sequence <= cutoff
    }
}

spec fn has_current_closure(mentions: [Mention], cutoff: Sequence, now: Moment) -> Bool {
  any closure in mentions {
    closure.state == :closed and is_current(closure.bulletin, cutoff, now)
  }
}

spec fn has_valid_opening(
  mentions: [Mention],
  arrivals: Arrivals,
  cutoff: Sequence,
  now: Moment,
) -> Bool {
  any opening in mentions {
    opening.state == :open
      and is_current(opening.bulletin, cutoff, now)
      and arrivals.is_complete(opening.bulletin)
      and every closure in mentions {
        closure.state != :closed or closure.bulletin.sequence < opening.bulletin.sequence
      }
  }
}

// Whether the mention could stand behind the status.
spec fn supports(
  mention: Mention,
  status: Status,
  arrivals: Arrivals,
  cutoff: Sequence,
  now: Moment,
) -> Bool {
  match status {
    :closed => mention.state == :closed and is_current(mention.bulletin, cutoff, now)
    :open => mention.state == :open
      and is_current(mention.bulletin, cutoff, now)
      and arrivals.is_complete(mention.bulletin)
    :unknown(_) => true
  }
}

spec fn rests_on(
  row: Row,
  mention: Mention,
  mentions: [Mention],
  arrivals: Arrivals,
  cutoff: Sequence,
  now: Moment,
) -> Bool {
  row.run == mention.run
    and row.bulletin == mention.bulletin
    and supports(mention, row.status, arrivals, cutoff, now)
    and every other in mentions {
      not supports(other, row.status, arrivals, cutoff, now) or recency(other) <= recency(mention)
    }
}

spec fn opens(mentions: [Mention], bulletin: Header) -> Bool {
  any mention in mentions { mention.bulletin == bulletin and mention.state == :open }
}

spec fn is_newest_silent(
  named: Header?,
  awaited: [(Header, Assembly)],
  mentions: [Mention],
) -> Bool {
  (named is not some(newest)
      or (not opens(mentions, newest) and any pair in awaited { pair.0 == newest }))
    and every pair in awaited {
      opens(mentions, pair.0) or (named is some(newest) and is_in_order(pair.0, newest))
    }
}

// From those claims to the rules, which are in terms of all the parts.

// One run's mentions are enough to apply the rules to it.
proof fn judged_by_own_mentions(
  run: Str,
  mentions: [Mention],
  arrivals: Arrivals,
  cutoff: Sequence,
  now: Moment,
) {
  spec parts = arrivals.parts

  require is_cutoff(cutoff, mentions, arrivals)
  require are_own_mentions(mentions, run, parts)

  claim every sequence: Sequence {
    (sequence < cutoff) == is_superseded_for(parts, sequence, run)
  }

  claim has_current_closure(mentions, cutoff, now) == must_be_closed(parts, run, now)
  claim has_valid_opening(mentions, arrivals, cutoff, now) == may_be_open(parts, run, now)
  claim not (must_be_closed(parts, run, now) and may_be_open(parts, run, now))
  claim every row: Row {
    every mention in mentions {
      if rests_on(row, mention, mentions, arrivals, cutoff, now) {
        cites_right_bulletin(row, parts, now)
      }
    }
  }
}

// The awaited bulletins and one run's mentions are enough to give its open row the right ending.
proof fn ended_by_own_mentions(
  parts: [Part],
  row: Row,
  mentions: [Mention],
  awaited: [(Header, Assembly)],
  silent: Header?,
  last_missing: Sequence?,
) {
  require arrived_whole(parts, row.bulletin),
    not newer_full_arrived_whole(parts, row.bulletin.sequence)
  require every bulletin: Header {
    (any pair in awaited { pair.0 == bulletin })
      == (rules.arrived_partly(parts, bulletin)
        and not newer_full_arrived_whole(parts, bulletin.sequence))
  }

  require are_own_mentions(mentions, row.run, parts)
  require is_newest_silent(silent, awaited, mentions)
  require last_missing is not some(missing) or rules.is_missing(parts, missing)
  require every sequence: Sequence {
    if rules.is_missing(parts, sequence) and not newer_full_arrived_whole(parts, sequence) {
      last_missing is some(missing) and missing >= sequence
    }
  }

  require row.ending == ending_for(row.bulletin.sequence, silent, last_missing)
  claim rules.is_highest_ending(parts, row.ending, row.run, row.bulletin.sequence)
}

// The promises that compare two boards show that a row which is right for one is right for the
// other, and that only one row can be.

spec fn has_right_status(row: Row, parts: [Part], now: Moment) -> Bool {
  follows_rules(row, parts, now)
    and cites_right_bulletin(row, parts, now)
    and gives_true_reason(row, parts, now)
}

spec fn is_right(row: Row, parts: [Part], now: Moment) -> Bool {
  has_right_status(row, parts, now) and has_right_ending(row, parts)
}

// The claims on `rows` leave no choice in what a run's row shows.
proof fn one_row_is_right(a: Row, b: Row, parts: [Part], now: Moment) {
  require a.run == b.run, is_right(a, parts, now), is_right(b, parts, now)
  claim look_alike(a, b)
}

proof fn one_status_is_right(a: Row, b: Row, parts: [Part], now: Moment) {
  require a.run == b.run, has_right_status(a, parts, now), has_right_status(b, parts, now)
  claim have_one_status(a, b)
}

proof fn has_right_status_with_update(
  row: Row,
  parts: [Part],
  without: [Part],
  update: Header,
  now: Moment,
) {
  require differ_by_update(parts, without, update, row.run)
  require has_right_status(row, without, now)
  claim follows_rules(row, parts, now)
  claim cites_right_bulletin(row, parts, now)
  claim gives_true_reason(row, parts, now)

  prove every bulletin: Header {
    bulletin == update or arrived_whole(parts, bulletin) == arrived_whole(without, bulletin)
  }

  prove every sequence: Sequence {
    is_superseded_for(parts, sequence, row.run) == is_superseded_for(without, sequence, row.run)
  }
}

proof fn is_right_in_any_order(row: Row, parts: [Part], jumbled: [Part], now: Moment) {
  require every received in parts { jumbled.has(received) }
  require every received in jumbled { parts.has(received) }
  require is_right(row, jumbled, now)
  claim follows_rules(row, parts, now)
  claim cites_right_bulletin(row, parts, now)
  claim gives_true_reason(row, parts, now)
  claim has_right_ending(row, parts)

  prove every bulletin: Header {
    arrived_whole(parts, bulletin) == arrived_whole(jumbled, bulletin)
  }

  prove every sequence: Sequence {
    is_superseded_for(parts, sequence, row.run) == is_superseded_for(jumbled, sequence, row.run)
  }
}

proof fn is_right_from_last_full(row: Row, parts: [Part], others: [Part], now: Moment) {
  require rules.agree_from_last_full(parts, others)
  require is_right(row, parts, now), row.status != :unknown(:superseded)
  claim follows_rules(row, others, now)
  claim cites_right_bulletin(row, others, now)
  claim gives_true_reason(row, others, now)
  claim has_right_ending(row, others)

  assembly.judged_alike_from_last_full(parts, others)
  prove not newer_full_arrived_whole(parts, row.bulletin.sequence)
  prove every sequence: Sequence {
    is_superseded_for(parts, sequence, row.run) == is_superseded_for(others, sequence, row.run)
  }

  prove every bulletin: Header {
    rules.has_yet_to_open(parts, bulletin, row.run, row.bulletin.sequence)
      == rules.has_yet_to_open(others, bulletin, row.run, row.bulletin.sequence)
  }

  prove every it: Part {
    it.header.sequence < row.bulletin.sequence or parts.has(it) == others.has(it)
  }
}
