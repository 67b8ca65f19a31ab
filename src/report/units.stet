// Writes microseconds for people to read.
import /src/interval { Interval }

// Writes a time since the start of the run. It's exact, since an interval may be much narrower than
// a millisecond.
pub fn time_text(time: Int) -> Text {
  if time < 0 { "-{clock_face(-time)}" } else { clock_face(time) }
}

fn clock_face(micros: Int) -> Text {
  seconds = micros / 1_000_000
  minute = (seconds / 60 % 60).zero_pad(2)
  "{seconds / 3600}:{minute}:{(seconds % 60).zero_pad(2)}.{(micros % 1_000_000).zero_pad(6)}"
}

// Writes half of an interval's width. It rounds up, so as never to look surer than the node is.
pub fn uncertainty_text(width: Int) -> Text {
  micros = width.ceil_div(2)
  if micros < 1_000_000 {
    "±{thousandths(micros)}ms"
  } else {
    "±{thousandths(micros.ceil_div(1000))}s"
  }
}

// Writes a length of time in seconds, however long or short it is.
pub fn seconds_text(micros: Int) -> Text {
  require micros >= 0

  "{micros / 1_000_000}.{(micros % 1_000_000).zero_pad(6)}s"
}

fn thousandths(count: Int) -> Text { "{count / 1000}.{(count % 1000).zero_pad(3)}" }

pub fn span_text(span: Interval) -> Text {
  "{time_text(span.earliest + span.width() / 2)} {uncertainty_text(span.width())}"
}

test time_text {
  0               => "0:00:00.000000"
  3_723_004_999   => "1:02:03.004999"
  360_000_000_000 => "100:00:00.000000"
  -1              => "-0:00:00.000001"
}

test uncertainty_text {
  0         => "±0.000ms"
  42_001    => "±21.001ms"
  1_999_998 => "±999.999ms"
  2_000_001 => "±1.001s"
}

expect span_text(Interval { earliest: -1000, latest: 5000 }) == "0:00:00.002000 ±3.000ms"
