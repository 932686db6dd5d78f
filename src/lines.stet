// Line numbers, and the rules that turn a line of shortened code into an original line.

// Java reports a frame's line as an int.
pub const max_line = 2_147_483_647

pub type Line = Int where 0 <= it <= max_line
pub type Offset = Int where -max_line <= it <= max_line

// Both ends are included, as they are in a map.
pub data Range { first: Line, last: Line } where first <= last

pub fn Range.has(self, line: Line) -> Bool { @first <= line <= @last }

pub type LineRule = shifted(Offset) | fixed(Line) | unknown

// The original line for a frame's line. A frame with no line is never given one.
pub spec fn line_by(rule: LineRule, line: Int?) -> Int? {
  match (rule, line) {
    (:shifted(offset), some(number)) => number + offset
    (:fixed(original), some(_)) => original
    else => none
  }
}

// The rule takes no line from `first` to `last` out of the lines that there are.
pub fn LineRule.fits(self, first: Line, last: Line) -> Bool {
  :shifted(offset) = self else return true
  first + offset >= 0 and last + offset <= max_line
}

pub fn LineRule.apply(self, line: Line?) -> Line? {
  claim result == line_by(self, line)

  number = try line
  match self {
    :shifted(offset) => Line.of(number + offset) else panic("a rule is only used within its range")
    :fixed(original) => original
    :unknown => none
  }
}

// Returns one rule that does what this one and then `next` do.
pub fn LineRule.then(self, next: LineRule) -> LineRule {
  claim every line: Int? { line_by(result, line) == line_by(next, line_by(self, line)) }

  match (self, next) {
    (:unknown, _) | (_, :unknown) => :unknown
    (_, :fixed(line)) => :fixed(line)
    (:fixed(line), :shifted(offset)) => :fixed(line + offset)
    (:shifted(first), :shifted(second)) => :shifted(first + second)
  }
}

expect LineRule.shifted(10).apply(5) == 15
expect LineRule.fixed(10).apply(5) == 10
expect LineRule.fixed(10).apply(none) is none
expect LineRule.unknown.apply(5) is none
