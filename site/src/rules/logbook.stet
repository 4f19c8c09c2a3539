// How the surveys of one reach stand.
import ./place { Number, last_number }
import ./record { Standing }

pub type Count = Int where 0 <= it <= last_number

// An older save had finished the first `older_count` surveys, which may be too many to list.
// `standings` has those whose own record gives them a line.
pub data Logbook { older_count: Count, standings: Map<Number, Standing> }

// This is none for a survey that's on no line.
pub fn Logbook.standing(self, number: Number) -> Standing? {
  // The older save's surveys are all finished, and a survey's own finish comes first.
  claim if number <= @older_count { result is some(:finished(_)) }
  claim if @standings.get(number) is some(own) and (own is :finished(_) or number > @older_count) {
    result == own
  }

  claim if not @standings.has(number) {
    if number <= @older_count { result == :finished(none) } else { result is none }
  }

  own = @standings.get(number)
  if number <= @older_count and own is not some(:finished(_)) { return :finished(none) }
  own
}

fn Logbook.is_finished(self, number: Number) -> Bool { @standing(number) is some(:finished(_)) }

pub fn Logbook.finished_count(self) -> Int {
  @older_count + @standings.count((number, it) => number > @older_count and it is :finished(_))
}

// The survey to go on with, which is `start` itself unless that's finished.
pub fn Logbook.unfinished_from(self, start: Number) -> Number {
  // It passes over finished surveys and no others, going round to 1 after the last.
  claim if @is_finished(result) {
    result == 1 and every number: Number { @is_finished(number) }
  } else {
    every number: Number {
      is_passed = if start <= result {
        start <= number < result
      } else {
        number >= start or number < result
      }

      if is_passed { @is_finished(number) }
    }
  }

  @first_unfinished(start) else @first_unfinished(1) else 1
}

fn Logbook.first_unfinished(self, start: Number) -> Number? {
  claim if result is some(found) { found >= start and not @is_finished(found) }
  claim every number: Number {
    if start <= number and (result is none or (result is some(found) and number < found)) {
      @is_finished(number)
    }
  }

  for number in max(start, @older_count + 1)..=last_number {
    if not @is_finished(number) { return number }
  }

  none
}

// The surveys from `first` to `last`, which all stand the same.
pub data Line { first: Number, last: Number, standing: Standing }

// Each line is true of all its surveys, and only those that read just "finished" share one.
spec fn Logbook.bears_out(self, line: Line) -> Bool {
  line.first <= line.last
    and (line.first == line.last or line.standing == :finished(none))
    and every number: Number {
      if line.first <= number <= line.last { @standing(number) == line.standing }
    }
}

// The lines are true and in order, no two could be one, and none is missing up to `end`.
spec fn Logbook.is_listed_by(self, lines: [Line], end: Int) -> Bool {
  (every line in lines { @bears_out(line) and line.last <= end })
    and (every at in 1..lines.size {
      (above, below) = (lines[at - 1], lines[at])
      are_alike = above.standing == :finished(none) and below.standing == :finished(none)
      above.last < below.first and not (are_alike and above.last + 1 == below.first)
    })
    and every number: Number {
      if number <= end and @standing(number) is not none {
        any line in lines { line.first <= number <= line.last }
      }
    }
}

pub fn Logbook.lines(self) -> List<Line> {
  claim @is_listed_by(result, 1_000_000_000)

  var lines = List<Line>(), listed: Count = 0
  numbers = @standings.keys().sorted()
  for at, number in numbers {
    // The lines are right as far as the last number that was looked at.
    invariant @is_listed_by(lines, listed)
    invariant listed == if at == 0 { 0 } else { numbers[at - 1] }

    @list_older(edit lines, listed, number - 1)
    if @standing(number) is some(standing) {
      @add_line(edit lines, Line { first: number, last: number, standing })
    }

    listed = number
  }

  @list_older(edit lines, listed, last_number)
  lines
}

// Lists what the older save had finished, in a stretch where no survey has anything of its own.
fn Logbook.list_older(self, edit lines: List<Line>, listed: Count, end: Count) {
  proved require listed <= end and @is_listed_by(lines, listed)
  proved require every number: Number {
    if listed < number <= end { not @standings.has(number) }
  }

  claim @is_listed_by(lines, end)

  last = min(end, @older_count)
  if listed < last {
    @add_line(edit lines, Line { first: listed + 1, last, standing: :finished(none) })
  }
}

fn Logbook.add_line(self, edit lines: List<Line>, line: Line) {
  proved require @is_listed_by(lines, line.first - 1)
  proved require @bears_out(line)
  claim @is_listed_by(lines, line.last)

  if lines.last() is some(previous) and can_share(previous, line) {
    lines[lines.size - 1].last = line.last
  } else {
    lines.push(line)
  }
}

fn can_share(a: Line, b: Line) -> Bool {
  a.last + 1 == b.first and a.standing == :finished(none) and b.standing == :finished(none)
}
