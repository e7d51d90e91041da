// Goes through a log in order of time, and keeps track of which messages speak for each second.
import ./message { Message }

// A message has begun once the sweep has reached the first second that it speaks for. However many
// overlap, the latest two show whether none, one or several still speak.
pub type Sweep {
  ordered: List<Message>,
  begun: Size,
  pub readonly latest: Message?,     // The latest in date of those that have begun.
  pub readonly runner_up: Message?,  // The same, leaving out `latest` and any repeats of it.
}
  claim @begun <= @ordered.size
  claim every i in 0..@ordered.size, j in 0..i { rank(@ordered[j]) <= rank(@ordered[i]) }
  claim if @latest is some(latest) {
    any i in 0..@begun { @ordered[i] == latest }
  }
  claim if @runner_up is some(other) {
    (any i in 0..@begun { @ordered[i] == other }) and other != @latest
  }
  claim every i in 0..@begun { is_outlasted(@ordered[i], @latest, @runner_up) }

// Orders messages by when they begin. Of those that begin together, a run's first comes last, so
// that a restart can't hide a loss.
pub fn rank(sent: Message) -> Int {
  2 * sent.first_spoken() + if sent.link == :first { 1 } else { 0 }
}

pub spec fn is_outlasted(sent: Message, latest: Message?, runner_up: Message?) -> Bool {
  latest is some(first)
    and sent.point.time <= first.point.time
    and (sent == first or runner_up is some(second) and sent.point.time <= second.point.time)
}

// Whether it's a sweep of these messages that hasn't gone past `time`.
pub spec fn Sweep.can_reach(self, time: Int, messages: [Message]) -> Bool {
  (every each in messages { @ordered.has(each) })
    and (every each in @ordered { messages.has(each) })
    and every i in 0..@begun { @ordered[i].first_spoken() <= time }
}

// Whether `latest`, `runner_up` and `next()` are right for `time`.
pub spec fn Sweep.is_at(self, time: Int, messages: [Message]) -> Bool {
  (@latest is not some(first) or messages.has(first) and first.first_spoken() <= time)
    and (@runner_up is not some(second)
      or messages.has(second) and second.first_spoken() <= time and second != @latest)
    and (@next() is not some(coming) or messages.has(coming) and time < coming.first_spoken())
    and every each in messages {
      if each.first_spoken() <= time {
        is_outlasted(each, @latest, @runner_up)
      } else {
        @next() is some(next) and rank(next) <= rank(each)
      }
    }
}

pub fn Sweep.new(messages: [Message]) -> Sweep {
  claim every time: Int { result.can_reach(time, messages) }

  var ordered = copy messages
  ordered.sort_by_int(each => rank(each))
  Sweep { ordered, begun: 0, latest: none, runner_up: none }
}

// The message that begins next.
pub fn Sweep.next(self) -> read Message? { @ordered.get(@begun) }

pub fn Sweep.advance(edit self, time: Int, messages: ProofOnly<List<Message>>) {
  proved require @can_reach(time, messages)

  claim @can_reach(time, messages) and @is_at(time, messages)

  while @ordered.get(@begun) is some(next) and next.first_spoken() <= time {
    if outlasts(next, @latest) {
      @runner_up = replace(edit @latest, next)
    } else if next != @latest and outlasts(next, @runner_up) {
      @runner_up = next
    }

    @begun += 1
  }
}

fn outlasts(sent: Message, rival: Message?) -> Bool {
  rival is not some(other) or other.point.time < sent.point.time
}
