// Decides each run's status from the valid parts that have arrived. board_promises.stet says what
// that means for a skier, and proofs/board.stet has the lemmas and the helpers' spec functions.
part board_promises, proofs/board

import ./assembly { Arrivals, Assembly, is_in_order }
import ./rules {
  arrived_whole, is_superseded_for, may_be_open, must_be_closed, newer_full_arrived_whole, says,
}
import ./runs { Entry, RunName, State }
import ./wire { Header, Kind, Part, Sequence }

pub type Status = open | closed | unknown(Doubt)

// Why the last word on a run doesn't count.
pub type Doubt = expired | superseded | incomplete

// A run's status, and the bulletin that it rests on.
pub data Row { run: RunName, status: Status, bulletin: Header, ending: Ending? = none }

// For an open run, the newest bulletin that might close it in a part that hasn't arrived.
pub data Ending { sequence: Sequence, lack: Lack }

// A missing bulletin has no valid part, so its kind isn't known.
pub type Lack = incomplete(Kind) | missing

// What one bulletin says about a run.
data Mention { run: RunName, state: State, bulletin: Header }

// Returns a row for each run that a part names, in order of name.
pub fn rows(parts: [Part], now: Moment) -> List<Row> {
  claim every row in result { follows_rules(row, parts, now) }
  claim every row in result { cites_right_bulletin(row, parts, now) }
  claim every row in result { gives_true_reason(row, parts, now) }
  claim every row in result { has_right_ending(row, parts) }

  // There's one row for each run that's named, and no other.
  claim result.all_distinct(row => row.run)
  claim every at in 1..result.size { result[at - 1].run <= result[at].run }
  claim every row in result {
    any received in parts {
      says(received, :open, row.run) or says(received, :closed, row.run)
    }
  }

  claim every received in parts {
    every entry in received.entries {
      any row in result { row.run == entry.run }
    }
  }

  arrivals = Arrivals.of(parts)
  awaited = arrivals.awaited()
  last_missing = arrivals.missing_numbers().max()
  var decided = List<Row>()
  groups = all_mentions(parts).group_by(mention => mention.run)
  for run, mentions in groups {
    invariant decided.all_distinct(row => row.run)
    invariant every row in decided { not _rest.has(row.run) }
    invariant every name, _ in groups {
      _rest.has(name) or any row in decided { row.run == name }
    }

    cutoff = cutoff_for(mentions, arrivals)
    proof judged_by_own_mentions(run, mentions, arrivals, cutoff, now)
    var row = decide(mentions, arrivals, cutoff, now)
    prove has_right_status(row, parts, now)
    if row.status == :open {
      silent = newest_silent(awaited, mentions)
      row.ending = ending_for(row.bulletin.sequence, silent, last_missing)
      proof ended_by_own_mentions(parts, row, mentions, awaited, silent, last_missing)
    }

    decided.push(row)
  }

  decided.sorted_by(row => row.run[..])
}

fn all_mentions(parts: [Part]) -> List<Mention> {
  claim every mention in result { comes_from(mention, parts) }
  claim every received in parts {
    every entry in received.entries { lists(result, received.header, entry) }
  }

  var mentions = List<Mention>()
  for received in parts {
    for entry in received.entries {
      mentions.push(Mention { run: entry.run, state: entry.state, bulletin: received.header })
    }
  }

  mentions
}

// Returns the number below which a run's mentions are superseded. A complete full bulletin raises
// it for every run, and a complete update for those that it names.
fn cutoff_for(mentions: [Mention], arrivals: Arrivals) -> Sequence {
  claim is_cutoff(result, mentions, arrivals)

  var cutoff = arrivals.last_full else 0  // No number is below 0.
  for Mention { bulletin, .. } in mentions {
    if bulletin.sequence > cutoff and arrivals.is_complete(bulletin) { cutoff = bulletin.sequence }
  }

  cutoff
}

// `mentions` is all that has been said about one run.
fn decide(mentions: [Mention], arrivals: Arrivals, cutoff: Sequence, now: Moment) -> Row {
  require not mentions.is_empty()
  claim result.ending is none
  claim any mention in mentions { rests_on(result, mention, mentions, arrivals, cutoff, now) }
  claim (result.status == :closed) == has_current_closure(mentions, cutoff, now)
  claim (result.status == :open)
    == (not has_current_closure(mentions, cutoff, now)
      and has_valid_opening(mentions, arrivals, cutoff, now))
  claim if result.status is :unknown(reason) {
    reason == doubt(result.bulletin, cutoff, now)
      and (reason != :incomplete or not arrivals.is_complete(result.bulletin))
  }

  closures = mentions.filter(mention => mention.state == :closed)
  current_closures = closures.filter(closure => is_current(closure.bulletin, cutoff, now))
  if current_closures.max_by(recency) is some(closure) { return closure.row(:closed) }

  // A closure that has expired or been superseded still holds back any opening that isn't newer.
  last_closure = closures.max_by(recency)
  openings = mentions.filter(mention => {
    mention.state == :open
      and is_current(mention.bulletin, cutoff, now)
      and arrivals.is_complete(mention.bulletin)
      and (last_closure is not some(last) or mention.bulletin.sequence > last.bulletin.sequence)
  })

  if openings.max_by(recency) is some(opening) { return opening.row(:open) }

  latest = mentions.max_by(recency) else never
  latest.row(:unknown(doubt(latest.bulletin, cutoff, now)))
}

pub fn is_expired(bulletin: Header, now: Moment) -> Bool { now >= bulletin.expires }

fn is_current(bulletin: Header, cutoff: Sequence, now: Moment) -> Bool {
  not is_expired(bulletin, now) and bulletin.sequence >= cutoff
}

// Orders mentions from oldest to newest. Under one sequence number, a closure has the last word.
// If all else is equal, a full bulletin does.
fn recency(mention: Mention) -> (Int, Bool, Moment, Bool) {
  bulletin = mention.bulletin
  (bulletin.sequence, mention.state == :closed, bulletin.expires, bulletin.kind == :full)
}

fn doubt(bulletin: Header, cutoff: Sequence, now: Moment) -> Doubt {
  if bulletin.sequence < cutoff {
    :superseded
  } else if is_expired(bulletin, now) {
    :expired
  } else {
    :incomplete
  }
}

fn Mention.row(self, status: Status) -> Row { Row { run: @run, status, bulletin: @bulletin } }

// Returns the newest awaited bulletin that has yet to open the run.
fn newest_silent(awaited: [(Header, Assembly)], mentions: [Mention]) -> Header? {
  proved require every at in 1..awaited.size { is_in_order(awaited[at - 1].0, awaited[at].0) }
  claim is_newest_silent(result, awaited, mentions)

  if awaited.is_empty() { return none }

  // With a Set, the search costs no more than the run's own mentions, however many are awaited.
  openers = Set.of(mentions.filter(mention => mention.state == :open).map(it => it.bulletin))
  (silent, _) = try awaited.last_where(((bulletin, _)) => not openers.has(bulletin))
  silent
}

// Returns the ending for an open row that cites this number. Bulletins below it are still awaited
// if it's an update's, but they can't close the run.
fn ending_for(cited: Sequence, silent: Header?, last_missing: Sequence?) -> Ending? {
  if last_missing is some(missing)
      and missing > cited
      and (silent is not some(it) or it.sequence < missing) {
    return Ending { sequence: missing, lack: :missing }
  }

  Header { sequence, kind, .. } = try silent
  if sequence >= cited { Ending { sequence, lack: :incomplete(kind) } } else { none }
}
