// The times at which models are asked to come.

const minutes_a_day = 24 * 60
const dawn = 6 * 60

// In minutes from the start of the day of the fittings. A time before 6:00 is in the night that
// follows, so call times sort as numbers do.
pub type CallTime = Int where dawn <= it < dawn + minutes_a_day

// Reads "19:30", "19h30" or "19h".
pub fn read_call(text: Str) -> CallTime? {
  (hours, rest) = text.cut(if text.has('h') { 'h' } else { ':' })
  minutes = if text.ends_with("h") and rest == "" { "00" } else { try rest }
  if hours.size > 2 or minutes.size != 2 { return none }
  (hour, minute) = (try hours.parse_digits(10), try minutes.parse_digits(10))
  if hour > 23 or minute > 59 { return none }
  time = hour * 60 + minute
  if time < dawn { time + minutes_a_day } else { time }
}

pub fn call_text(time: CallTime) -> Text { "{time / 60 % 24}:{(time % 60).zero_pad(2)}" }
