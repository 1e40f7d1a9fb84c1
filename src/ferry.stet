// The revised ferry service, between the two halves of the pub.

pub const minutes_per_mile = 6
const turnaround = 10  // In minutes.
const opening_time = 15 * 60

pub type Half = left | right

// Times are in minutes after midnight.
pub data Sailing { from: Half, departs: Int, arrives: Int }

// Returns a day's sailings, in order. Each leaves on the hour.
pub fn sailings(miles: Size, round_trips: Size) -> List<Sailing> {
  claim result.size == 2 * round_trips
  claim every sailing in result {
    sailing.arrives - sailing.departs == 6 * miles and sailing.departs % 60 == 0
  }

  // The timetable pairs each sailing from the left half with the one back.
  claim every at in 0..result.size { (result[at].from == :left) == (at % 2 == 0) }

  // There's one ferry. It leaves from where it last arrived, and only after it has arrived.
  claim every at in 1..result.size {
    result[at].from != result[at - 1].from and result[at].departs > result[at - 1].arrives
  }

  var day = List<Sailing>(), departs = opening_time
  for at in 0..2 * round_trips {
    arrives = departs + miles * minutes_per_mile
    day.push(Sailing { from: if at % 2 == 0 { :left } else { :right }, departs, arrives })
    departs = (arrives + turnaround).round_up(60)
  }

  day
}

pub fn clock(minutes: Int) -> Text { "{(minutes / 60).zero_pad(2)}:{(minutes % 60).zero_pad(2)}" }

expect sailings(7, 1) == [
  Sailing { from: :left, departs: 900, arrives: 942 },
  Sailing { from: :right, departs: 960, arrives: 1002 },
]

expect clock(905) == "15:05"
