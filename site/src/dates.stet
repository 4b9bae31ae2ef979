// The dates that git prints.
import time

const months: List<Text> = [
  "Jan", "Feb", "Mar", "Apr", "May", "Jun", "Jul", "Aug", "Sep", "Oct", "Nov", "Dec",
]

// Git writes a zone as "+0530", and leaves it out of a local time.
fn moment(day: Str, clock: Str, zone: Str?) -> Moment? {
  offset = zone else "+0000"
  time.parse("{day}T{clock}{offset.first_bytes(3)}:{offset.last_bytes(2)}")
}

// Reads git's usual date or an ISO one.
pub fn read(date: Str) -> Moment? {
  words = date.words().list()
  match words {
    [_, month, day, clock, year, ..] => moment(
      "{year}-{(try months.find(month) + 1).zero_pad(2)}-{day.pad_start(2, '0')}",
      clock,
      words.get(5),
    )
    [day, clock, ..] => moment(day, clock, words.get(2))
    [day] => time.parse(day) else moment(day, "00:00:00", none)
    else => none
  }
}

test "a moment is the same in each format and zone" {
  date = each(
    "Thu Jan 7 00:00:00 2027 +0000",
    "Wed Jan 6 16:00:00 2027 -0800",
    "Thu Jan 7 00:00:00 2027",
    "2027-01-07 05:30:00 +0530",
    "2027-01-07T01:00:00+01:00",
    "2027-01-07",
  )
  expect read(date) == Moment.from_seconds(1_799_280_000)
}

expect read("2 days ago") is none and read("") is none
