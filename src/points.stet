// Looks up the levels that a log's messages give a second.
import ./line { Point }
import ./message { Message }
import ./units { Level, Second }

pub type Points { sorted: List<Point> }
  claim every i in 0..@sorted.size, j in 0..i { rank(@sorted[j]) < rank(@sorted[i]) }

// Orders points by time, and then by level.
fn rank(point: Point) -> Int { point.time * 20_000 + point.level }

pub spec fn Points.are_of(self, messages: [Message]) -> Bool {
  (every each in messages { @sorted.has(each.point) }) and every point in @sorted {
    any each in messages { each.point == point }
  }
}

pub fn Points.new(messages: [Message]) -> Points {
  claim result.are_of(messages)

  var sorted = messages.map(each => each.point)
  sorted.sort_by_int(point => rank(point))
  sorted.dedup()
  Points { sorted }
}

pub fn Points.has(self, point: Point) -> Bool {
  claim result == @sorted.has(point)

  @sorted.get(@sorted.partition_point(other => rank(other) < rank(point))) == point
}

pub type Levels = missing | one(Level) | several

pub fn Points.levels_at(self, time: Second) -> Levels {
  claim match result {
    :missing => every point in @sorted { point.time != time }
    :one(level) => @sorted.has(Point { time, level })
      and every point in @sorted { point.time != time or point.level == level }
    :several => any a in @sorted, b in @sorted {
      a.time == time and b.time == time and a.level != b.level
    }
  }

  at = @sorted.partition_point(point => point.time < time)
  if @sorted.get(at)?.time != time { return :missing }
  if @sorted.get(at + 1)?.time == time { :several } else { :one(@sorted[at].level) }
}
