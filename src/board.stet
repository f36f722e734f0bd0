// Decides each run's status from the valid parts that have arrived.
import ./assembly { Arrivals }
import ./runs { RunName, State }
import ./wire { Header, Part }

pub type Status = open | closed | unknown(Doubt)

// Why the last word on a run doesn't count.
pub type Doubt = expired | superseded | incomplete

// A run's status, and the bulletin that it rests on.
pub data Row { run: RunName, status: Status, bulletin: Header }

// What one bulletin says about a run.
data Mention { run: RunName, state: State, bulletin: Header }

fn is_expired(bulletin: Header, now: Moment) -> Bool { now >= bulletin.expires }

fn is_current(bulletin: Header, arrivals: Arrivals, now: Moment) -> Bool {
  not is_expired(bulletin, now) and not arrivals.is_superseded(bulletin)
}

// Orders mentions from oldest to newest. Under one sequence number, a closure has the last word.
fn recency(mention: Mention) -> (Int, Bool, Moment) {
  (mention.bulletin.sequence, mention.state == :closed, mention.bulletin.expires)
}

// `mentions` is all that has been said about one run.
fn decide(mentions: [Mention], arrivals: Arrivals, now: Moment) -> Row {
  require not mentions.is_empty()

  closures = mentions.filter(mention => mention.state == :closed)
  current_closures = closures.filter(closure => is_current(closure.bulletin, arrivals, now))
  if current_closures.max_by(recency) is some(closure) { return closure.row(:closed) }

  // A closure that has expired or been superseded still holds back any opening that isn't newer.
  last_closure = closures.max_by(recency)
  openings = mentions.filter(mention => {
    mention.state == :open
      and is_current(mention.bulletin, arrivals, now)
      and arrivals.is_complete(mention.bulletin)
      and (last_closure is not some(last) or mention.bulletin.sequence > last.bulletin.sequence)
  })

  if openings.max_by(recency) is some(opening) { return opening.row(:open) }

  latest = mentions.max_by(recency) else never
  latest.row(:unknown(doubt(latest.bulletin, arrivals, now)))
}

fn doubt(bulletin: Header, arrivals: Arrivals, now: Moment) -> Doubt {
  if arrivals.is_superseded(bulletin) {
    :superseded
  } else if is_expired(bulletin, now) {
    :expired
  } else {
    :incomplete
  }
}

fn Mention.row(self, status: Status) -> Row { Row { run: @run, status, bulletin: @bulletin } }

fn all_mentions(parts: [Part]) -> List<Mention> {
  var mentions = List<Mention>()
  for received in parts {
    for entry in received.entries {
      mentions.push(Mention { run: entry.run, state: entry.state, bulletin: received.header })
    }
  }

  mentions
}

// Returns a row for each run that a part names, in order of name.
pub fn rows(parts: [Part], now: Moment) -> List<Row> {
  arrivals = Arrivals.of(parts)
  var decided = List<Row>()
  for _, mentions in all_mentions(parts).group_by(mention => mention.run) {
    decided.push(decide(mentions, arrivals, now))
  }

  decided.sorted_by(row => row.run[..])
}
