// Decides each run's status from the valid parts that have arrived.
import ./assembly { Arrivals, Assembly, is_in_order }
import ./rules {
  arrived_whole, is_superseded_for, may_be_open, must_be_closed, newer_full_arrived_whole, says,
}
import ./runs { Entry, RunName, State }
import ./wire { Header, Kind, Part, Sequence }

pub type Status = open | closed | unknown(Doubt)

// Why the last word on a run doesn't count.
pub type Doubt = expired | superseded | incomplete

// A run's status, and the bulletin that it rests on.
pub data Row { run: RunName, status: Status, bulletin: Header, ending: Ending? = none }

// For an open run, the newest bulletin that might close it in a part that hasn't arrived.
pub data Ending { sequence: Sequence, lack: Lack }

// A missing bulletin has no valid part, so its kind isn't known.
pub type Lack = incomplete(Kind) | missing

// What one bulletin says about a run.
data Mention { run: RunName, state: State, bulletin: Header }

pub fn is_expired(bulletin: Header, now: Moment) -> Bool { now >= bulletin.expires }

fn is_current(bulletin: Header, cutoff: Sequence, now: Moment) -> Bool {
  not is_expired(bulletin, now) and bulletin.sequence >= cutoff
}

// Returns the number below which a run's mentions are superseded. A complete full bulletin raises
// it for every run, and a complete update for those that it names.
fn cutoff_for(mentions: [Mention], arrivals: Arrivals) -> Sequence {
  claim is_cutoff(result, mentions, arrivals)

  var cutoff = arrivals.cutoff
  for Mention { bulletin, .. } in mentions {
    if bulletin.sequence > cutoff and arrivals.is_complete(bulletin) { cutoff = bulletin.sequence }
  }

  cutoff
}

spec fn is_cutoff(cutoff: Sequence, mentions: [Mention], arrivals: Arrivals) -> Bool {
  cutoff >= arrivals.cutoff
    and (cutoff == arrivals.cutoff or any mention in mentions {
      arrivals.is_complete(mention.bulletin) and mention.bulletin.sequence == cutoff
    })
    and every mention in mentions {
      not arrivals.is_complete(mention.bulletin) or mention.bulletin.sequence <= cutoff
    }
}

// Orders mentions from oldest to newest. Under one sequence number, a closure has the last word.
// If all else is equal, a full bulletin does.
fn recency(mention: Mention) -> (Int, Bool, Moment, Bool) {
  bulletin = mention.bulletin
  (bulletin.sequence, mention.state == :closed, bulletin.expires, bulletin.kind == :full)
}

spec fn has_current_closure(mentions: [Mention], cutoff: Sequence, now: Moment) -> Bool {
  any closure in mentions {
    closure.state == :closed and is_current(closure.bulletin, cutoff, now)
  }
}

spec fn has_valid_opening(
  mentions: [Mention],
  arrivals: Arrivals,
  cutoff: Sequence,
  now: Moment,
) -> Bool {
  any opening in mentions {
    opening.state == :open
      and is_current(opening.bulletin, cutoff, now)
      and arrivals.is_complete(opening.bulletin)
      and every closure in mentions {
        closure.state != :closed or closure.bulletin.sequence < opening.bulletin.sequence
      }
  }
}

// Whether the mention could stand behind the status.
spec fn supports(
  mention: Mention,
  status: Status,
  arrivals: Arrivals,
  cutoff: Sequence,
  now: Moment,
) -> Bool {
  match status {
    :closed => mention.state == :closed and is_current(mention.bulletin, cutoff, now)
    :open => mention.state == :open
      and is_current(mention.bulletin, cutoff, now)
      and arrivals.is_complete(mention.bulletin)
    :unknown(_) => true
  }
}

spec fn rests_on(
  row: Row,
  mention: Mention,
  mentions: [Mention],
  arrivals: Arrivals,
  cutoff: Sequence,
  now: Moment,
) -> Bool {
  row.run == mention.run
    and row.bulletin == mention.bulletin
    and supports(mention, row.status, arrivals, cutoff, now)
    and every other in mentions {
      not supports(other, row.status, arrivals, cutoff, now) or recency(other) <= recency(mention)
    }
}

// `mentions` is all that has been said about one run.
fn decide(mentions: [Mention], arrivals: Arrivals, cutoff: Sequence, now: Moment) -> Row {
  require not mentions.is_empty()
  claim result.ending is none
  claim any mention in mentions { rests_on(result, mention, mentions, arrivals, cutoff, now) }
  claim (result.status == :closed) == has_current_closure(mentions, cutoff, now)
  claim (result.status == :open)
    == (not has_current_closure(mentions, cutoff, now)
      and has_valid_opening(mentions, arrivals, cutoff, now))
  claim if result.status is :unknown(reason) {
    reason == doubt(result.bulletin, cutoff, now)
      and (reason != :incomplete or not arrivals.is_complete(result.bulletin))
  }

  closures = mentions.filter(mention => mention.state == :closed)
  current_closures = closures.filter(closure => is_current(closure.bulletin, cutoff, now))
  if current_closures.max_by(recency) is some(closure) { return closure.row(:closed) }

  // A closure that has expired or been superseded still holds back any opening that isn't newer.
  last_closure = closures.max_by(recency)
  openings = mentions.filter(mention => {
    mention.state == :open
      and is_current(mention.bulletin, cutoff, now)
      and arrivals.is_complete(mention.bulletin)
      and (last_closure is not some(last) or mention.bulletin.sequence > last.bulletin.sequence)
  })

  if openings.max_by(recency) is some(opening) { return opening.row(:open) }

  latest = mentions.max_by(recency) else never
  latest.row(:unknown(doubt(latest.bulletin, cutoff, now)))
}

fn doubt(bulletin: Header, cutoff: Sequence, now: Moment) -> Doubt {
  if bulletin.sequence < cutoff {
    :superseded
  } else if is_expired(bulletin, now) {
    :expired
  } else {
    :incomplete
  }
}

fn Mention.row(self, status: Status) -> Row { Row { run: @run, status, bulletin: @bulletin } }

spec fn opens(mentions: [Mention], bulletin: Header) -> Bool {
  any mention in mentions { mention.bulletin == bulletin and mention.state == :open }
}

spec fn is_newest_silent(
  named: Header?,
  awaited: [(Header, Assembly)],
  mentions: [Mention],
) -> Bool {
  (named is not some(newest)
      or (not opens(mentions, newest) and any pair in awaited { pair.0 == newest }))
    and every pair in awaited {
      opens(mentions, pair.0) or (named is some(newest) and is_in_order(pair.0, newest))
    }
}

// Returns the newest awaited bulletin that has yet to open the run.
fn newest_silent(awaited: [(Header, Assembly)], mentions: [Mention]) -> Header? {
  proved require every at in 1..awaited.size { is_in_order(awaited[at - 1].0, awaited[at].0) }
  claim is_newest_silent(result, awaited, mentions)

  if awaited.is_empty() { return none }

  // With a Set, the search costs no more than the run's own mentions, however many are awaited.
  openers = Set.of(mentions.filter(mention => mention.state == :open).map(it => it.bulletin))
  (silent, _) = try awaited.last_where(((bulletin, _)) => not openers.has(bulletin))
  silent
}

// Returns the ending for an open row that cites this number. Bulletins below it are still awaited
// if it's an update's, but they can't close the run.
fn ending_for(cited: Sequence, silent: Header?, last_hole: Sequence?) -> Ending? {
  if last_hole is some(hole) and hole > cited and (silent is not some(it) or it.sequence < hole) {
    return Ending { sequence: hole, lack: :missing }
  }

  Header { sequence, kind, .. } = try silent
  if sequence >= cited { Ending { sequence, lack: :incomplete(kind) } } else { none }
}

spec fn comes_from(mention: Mention, parts: [Part]) -> Bool {
  rules.bulletin_says(parts, mention.bulletin, mention.state, mention.run)
}

spec fn lists(mentions: [Mention], bulletin: Header, entry: Entry) -> Bool {
  any mention in mentions {
    mention.bulletin == bulletin and mention.state == entry.state and mention.run == entry.run
  }
}

fn all_mentions(parts: [Part]) -> List<Mention> {
  claim every mention in result { comes_from(mention, parts) }
  claim every received in parts {
    every entry in received.entries { lists(result, received.header, entry) }
  }

  var mentions = List<Mention>()
  for received in parts {
    for entry in received.entries {
      mentions.push(Mention { run: entry.run, state: entry.state, bulletin: received.header })
    }
  }

  mentions
}

// One run's mentions are enough to apply the rules to it.
proof fn judged_by_own_mentions(
  parts: [Part],
  run: Str,
  mentions: [Mention],
  arrivals: Arrivals,
  cutoff: Sequence,
  now: Moment,
) {
  require every bulletin: Header {
    arrivals.is_complete(bulletin) == arrived_whole(parts, bulletin)
  }

  require every sequence: Sequence {
    (sequence < arrivals.cutoff) == newer_full_arrived_whole(parts, sequence)
  }

  require is_cutoff(cutoff, mentions, arrivals)
  require every mention in mentions { mention.run == run and comes_from(mention, parts) }
  require every received in parts {
    every entry in received.entries { entry.run != run or lists(mentions, received.header, entry) }
  }

  claim every sequence: Sequence {
    (sequence < cutoff) == is_superseded_for(parts, sequence, run)
  }

  claim has_current_closure(mentions, cutoff, now) == must_be_closed(parts, run, now)
  claim has_valid_opening(mentions, arrivals, cutoff, now) == may_be_open(parts, run, now)
  claim not (must_be_closed(parts, run, now) and may_be_open(parts, run, now))
  claim every row: Row {
    every mention in mentions {
      if rests_on(row, mention, mentions, arrivals, cutoff, now) {
        cites_right_bulletin(row, parts, now)
      }
    }
  }
}

spec fn follows_rules(row: Row, parts: [Part], now: Moment) -> Bool {
  (row.status == :closed) == must_be_closed(parts, row.run, now)
    and (row.status == :open) == may_be_open(parts, row.run, now)
}

spec fn cites_right_bulletin(row: Row, parts: [Part], now: Moment) -> Bool {
  match row.status {
    :closed => rules.is_latest_closure(parts, row.bulletin, row.run, now)
    :open => rules.is_latest_opening(parts, row.bulletin, row.run, now)
    :unknown(_) => rules.is_last_word(parts, row.bulletin, :closed, row.run)
      or rules.is_last_word(parts, row.bulletin, :open, row.run)
  }
}

spec fn gives_true_reason(row: Row, parts: [Part], now: Moment) -> Bool {
  is_superseded = is_superseded_for(parts, row.bulletin.sequence, row.run)
  match row.status {
    :open | :closed => true
    :unknown(:superseded) => is_superseded
    :unknown(:expired) => now >= row.bulletin.expires and not is_superseded
    :unknown(:incomplete) =>
      rules.in_force(parts, row.bulletin, row.run, now) and not arrived_whole(parts, row.bulletin)
  }
}

spec fn has_right_ending(row: Row, parts: [Part]) -> Bool {
  if row.status == :open {
    rules.is_highest_ending(parts, row.ending, row.run, row.bulletin.sequence)
  } else {
    row.ending is none
  }
}

// The awaited bulletins and one run's mentions are enough to give its open row the right ending.
proof fn ended_by_own_mentions(
  parts: [Part],
  row: Row,
  mentions: [Mention],
  awaited: [(Header, Assembly)],
  silent: Header?,
  last_hole: Sequence?,
) {
  require arrived_whole(parts, row.bulletin),
    not newer_full_arrived_whole(parts, row.bulletin.sequence)
  require every bulletin: Header {
    (any pair in awaited { pair.0 == bulletin })
      == (rules.arrived_partly(parts, bulletin)
        and not newer_full_arrived_whole(parts, bulletin.sequence))
  }

  require every mention in mentions { mention.run == row.run and comes_from(mention, parts) }
  require every received in parts {
    every entry in received.entries {
      entry.run != row.run or lists(mentions, received.header, entry)
    }
  }

  require is_newest_silent(silent, awaited, mentions)
  require last_hole is not some(hole) or rules.is_missing(parts, hole)
  require every sequence: Sequence {
    if rules.is_missing(parts, sequence) and not newer_full_arrived_whole(parts, sequence) {
      last_hole is some(hole) and hole >= sequence
    }
  }

  require row.ending == ending_for(row.bulletin.sequence, silent, last_hole)
  claim rules.is_highest_ending(parts, row.ending, row.run, row.bulletin.sequence)
}

// Returns a row for each run that a part names, in order of name.
pub fn rows(parts: [Part], now: Moment) -> List<Row> {
  claim every row in result { follows_rules(row, parts, now) }
  claim every row in result { cites_right_bulletin(row, parts, now) }
  claim every row in result { gives_true_reason(row, parts, now) }
  claim every row in result { has_right_ending(row, parts) }

  // There's one row for each run that's named, and no other.
  claim result.all_distinct(row => row.run)
  claim every at in 1..result.size { result[at - 1].run <= result[at].run }
  claim every row in result {
    any received in parts {
      says(received, :open, row.run) or says(received, :closed, row.run)
    }
  }

  claim every received in parts {
    every entry in received.entries {
      any row in result { row.run == entry.run }
    }
  }

  arrivals = Arrivals.of(parts)
  awaited = arrivals.awaited()
  last_hole = arrivals.holes().max()
  var decided = List<Row>()
  groups = all_mentions(parts).group_by(mention => mention.run)
  for run, mentions in groups {
    invariant decided.all_distinct(row => row.run)
    invariant every row in decided { not _rest.has(row.run) }
    invariant every name, _ in groups {
      _rest.has(name) or any row in decided { row.run == name }
    }

    cutoff = cutoff_for(mentions, arrivals)
    proof judged_by_own_mentions(parts, run, mentions, arrivals, cutoff, now)
    var row = decide(mentions, arrivals, cutoff, now)
    if row.status == :open {
      silent = newest_silent(awaited, mentions)
      row.ending = ending_for(row.bulletin.sequence, silent, last_hole)
      proof ended_by_own_mentions(parts, row, mentions, awaited, silent, last_hole)
    }

    decided.push(row)
  }

  decided.sorted_by(row => row.run[..])
}

// Whatever the rules say, these must never happen to a skier.

// No run is shown open if the patrol's last word was to close it, however long ago that was.
pub proof fn last_closure_holds(parts: [Part], closure: Part, run: RunName, now: Moment) {
  require parts.has(closure), says(closure, :closed, run)
  require every other in parts {
    not says(other, :open, run) or other.header.sequence <= closure.header.sequence
  }

  claim every row in rows(parts, now) { row.run != run or row.status != :open }
}

// Once any part arrives of a bulletin that closes a run, only a newer bulletin shows it plainly
// open, even if the part with the closure is lost.
pub proof fn lost_closure_is_flagged(parts: [Part], closure: Part, run: RunName, now: Moment) {
  require says(closure, :closed, run), any received in parts { received.header == closure.header }

  // What has arrived of that bulletin doesn't contradict the closure.
  require every received in parts {
    if received.header == closure.header {
      not says(received, :open, run) and (received.number != closure.number or received == closure)
    }
  }

  claim every row in rows(parts, now) {
    if row.run == run and row.status == :open and row.ending is none {
      row.bulletin.sequence > closure.header.sequence
    }
  }

  if arrived_whole(parts, closure.header) {
    prove rules.has_part(parts, closure.header, closure.number) and parts.has(closure)
  } else {
    prove rules.has_yet_to_open(parts, closure.header, run, closure.header.sequence)
  }
}

// Once an update arrives after a bulletin that was lost altogether, it takes a newer one than that
// to show a run plainly open, however many more were lost between them.
pub proof fn lost_bulletin_is_flagged(parts: [Part], lost: Sequence, now: Moment) {
  require every received in parts { received.header.sequence != lost }
  require any received in parts { received.header.sequence > lost }

  // Full bulletins may skip numbers, so one that came next would show no hole.
  require every received in parts {
    received.header.sequence < lost or received.header.kind == :update
  }

  claim every row in rows(parts, now) {
    if row.status == :open and row.ending is none { row.bulletin.sequence > lost }
  }

  later = parts.filter(received => received.header.sequence > lost)
  if later.min_by(received => received.header.sequence) is some(next) {
    prove rules.is_missing(parts, next.header.sequence - 1)
  }
}

// Once an update has arrived whole, no older word on its runs is shown again, at any time.
pub proof fn older_word_never_returns(parts: [Part], update: Part, now: Moment) {
  require parts.has(update), arrived_whole(parts, update.header)
  claim every row in rows(parts, now) {
    if rules.names(update, row.run) { row.bulletin.sequence >= update.header.sequence }
  }
}

// `without` is what arrived but for one update, which doesn't name the run.
spec fn differ_by_update(parts: [Part], without: [Part], update: Header, run: Str) -> Bool {
  update.kind == :update
    and (every received in without { parts.has(received) and received.header != update })
    and every received in parts {
      if received.header == update { not rules.names(received, run) } else { without.has(received) }
    }
}

// An update changes no run that it doesn't name, but for the ending of its row.
pub proof fn update_leaves_others_alone(
  parts: [Part],
  without: [Part],
  update: Header,
  run: RunName,
  now: Moment,
) {
  require differ_by_update(parts, without, update, run)
  claim (any a in rows(parts, now) { a.run == run }) == any b in rows(without, now) { b.run == run }
  claim every a in rows(parts, now) {
    every b in rows(without, now) {
      if a.run == run and b.run == run { have_one_status(a, b) }
    }
  } by {
    if a.run == run and b.run == run {
      has_right_status_with_update(b, parts, without, update, now)
      one_status_is_right(a, b, parts, now)
    }
  }
}

proof fn has_right_status_with_update(
  row: Row,
  parts: [Part],
  without: [Part],
  update: Header,
  now: Moment,
) {
  require differ_by_update(parts, without, update, row.run)
  require has_right_status(row, without, now)
  claim follows_rules(row, parts, now)
  claim cites_right_bulletin(row, parts, now)
  claim gives_true_reason(row, parts, now)

  prove every bulletin: Header {
    bulletin == update or arrived_whole(parts, bulletin) == arrived_whole(without, bulletin)
  }

  prove every sequence: Sequence {
    is_superseded_for(parts, sequence, row.run) == is_superseded_for(without, sequence, row.run)
  }
}

// No run opens just because time has passed.
pub proof fn waiting_opens_nothing(parts: [Part], earlier: Moment, later: Moment) {
  require earlier <= later
  claim every after in rows(parts, later) {
    every before in rows(parts, earlier) {
      if before.run == after.run and after.status == :open { before.status == :open }
    }
  }
}

spec fn have_one_status(a: Row, b: Row) -> Bool {
  a.run == b.run
    and a.status == b.status
    and a.bulletin.sequence == b.bulletin.sequence
    and a.bulletin.kind == b.bulletin.kind
    and a.bulletin.expires == b.bulletin.expires
}

spec fn look_alike(a: Row, b: Row) -> Bool { have_one_status(a, b) and a.ending == b.ending }

// Nothing that a row shows depends on the order of the parts, or on how often each arrived.
pub proof fn order_is_ignored(parts: [Part], jumbled: [Part], now: Moment) {
  require every received in parts { jumbled.has(received) }
  require every received in jumbled { parts.has(received) }
  claim every a in rows(parts, now) {
    any b in rows(jumbled, now) { a.run == b.run }
  }

  claim every a in rows(parts, now) {
    every b in rows(jumbled, now) {
      if a.run == b.run { look_alike(a, b) }
    }
  }

  prove every b in rows(jumbled, now) { is_right(b, parts, now) } by {
    is_right_in_any_order(b, parts, jumbled, now)
  }

  prove every a in rows(parts, now) {
    every b in rows(jumbled, now) {
      if a.run == b.run { look_alike(a, b) }
    }
  } by {
    one_row_is_right(a, b, parts, now)
  }
}

spec fn has_right_status(row: Row, parts: [Part], now: Moment) -> Bool {
  follows_rules(row, parts, now)
    and cites_right_bulletin(row, parts, now)
    and gives_true_reason(row, parts, now)
}

spec fn is_right(row: Row, parts: [Part], now: Moment) -> Bool {
  has_right_status(row, parts, now) and has_right_ending(row, parts)
}

proof fn is_right_in_any_order(row: Row, parts: [Part], jumbled: [Part], now: Moment) {
  require every received in parts { jumbled.has(received) }
  require every received in jumbled { parts.has(received) }
  require is_right(row, jumbled, now)
  claim follows_rules(row, parts, now)
  claim cites_right_bulletin(row, parts, now)
  claim gives_true_reason(row, parts, now)
  claim has_right_ending(row, parts)

  prove every bulletin: Header {
    arrived_whole(parts, bulletin) == arrived_whole(jumbled, bulletin)
  }

  prove every sequence: Sequence {
    is_superseded_for(parts, sequence, row.run) == is_superseded_for(jumbled, sequence, row.run)
  }
}

// The claims on `rows` leave no choice in what a run's row shows.
proof fn one_row_is_right(a: Row, b: Row, parts: [Part], now: Moment) {
  require a.run == b.run, is_right(a, parts, now), is_right(b, parts, now)
  claim look_alike(a, b)
}

proof fn one_status_is_right(a: Row, b: Row, parts: [Part], now: Moment) {
  require a.run == b.run, has_right_status(a, parts, now), has_right_status(b, parts, now)
  claim have_one_status(a, b)
}

// Each row of `shown` is among the others too, unless it says that it's superseded.
pub spec fn are_among(shown: [Row], others: [Row]) -> Bool {
  every a in shown {
    a.status == :unknown(:superseded) or any b in others { look_alike(a, b) }
  }
}

// What's below a complete full bulletin shows only in rows that say that it's superseded.
pub proof fn superseded_parts_are_ignored(parts: [Part], others: [Part], now: Moment) {
  require rules.agree_from_last_full(parts, others)
  claim are_among(rows(parts, now), rows(others, now))

  prove every a in rows(parts, now) {
    a.status == :unknown(:superseded) or any b in rows(others, now) { look_alike(a, b) }
  } by {
    if a.status != :unknown(:superseded) {
      is_right_from_last_full(a, parts, others, now)
      prove every b in rows(others, now) {
        if a.run == b.run { look_alike(a, b) }
      } by {
        one_row_is_right(a, b, others, now)
      }
    }
  }
}

proof fn is_right_from_last_full(row: Row, parts: [Part], others: [Part], now: Moment) {
  require rules.agree_from_last_full(parts, others)
  require is_right(row, parts, now), row.status != :unknown(:superseded)
  claim follows_rules(row, others, now)
  claim cites_right_bulletin(row, others, now)
  claim gives_true_reason(row, others, now)
  claim has_right_ending(row, others)

  assembly.judged_alike_from_last_full(parts, others)
  prove not newer_full_arrived_whole(parts, row.bulletin.sequence)
  prove every sequence: Sequence {
    is_superseded_for(parts, sequence, row.run) == is_superseded_for(others, sequence, row.run)
  }

  prove every bulletin: Header {
    rules.has_yet_to_open(parts, bulletin, row.run, row.bulletin.sequence)
      == rules.has_yet_to_open(others, bulletin, row.run, row.bulletin.sequence)
  }

  prove every it: Part {
    it.header.sequence < row.bulletin.sequence or parts.has(it) == others.has(it)
  }
}
