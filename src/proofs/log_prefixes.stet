// A line that begins with a prefix loses the same bytes as the prefix does, at each step.
part of log_prefixes

proof fn strips_alike(wanted: [u8], tail: [u8], rest: [u8]) {
  require wanted.size > 0,
    wanted == wanted.trim_start(),
    not begins_with_digit(tail),
    rest == (wanted + tail).trim_start()
  claim rest == wanted + tail
  claim if strip_varying(rest) is some(ours) and strip_varying(wanted) is some(theirs) {
    ours == theirs + tail
  }

  claim every at in 0..=wanted.size {
    (wanted[at..] + tail).trim_start() == (wanted[at..].trim_start() + tail).trim_start()
  }
}
