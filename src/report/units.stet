// Writes microseconds for people to read.
import /src/interval { Interval }

// Writes a time since the start of the run, to the millisecond below.
pub fn time_text(time: Int) -> Text {
  ms = time.floor_div(1000)
  if ms < 0 { "-{clock_face(-ms)}" } else { clock_face(ms) }
}

fn clock_face(ms: Int) -> Text {
  seconds = ms / 1000
  minute = (seconds / 60 % 60).zero_pad(2)
  "{seconds / 3600}:{minute}:{(seconds % 60).zero_pad(2)}.{(ms % 1000).zero_pad(3)}"
}

// Writes half of an interval's width. It rounds up, so as never to look surer than the node is.
pub fn uncertainty_text(width: Int) -> Text {
  micros = width.ceil_div(2)
  if micros < 1_000_000 {
    "±{thousandths(micros)}ms"
  } else {
    "±{thousandths(micros.ceil_div(1000))}s"
  }
}

fn thousandths(count: Int) -> Text { "{count / 1000}.{(count % 1000).zero_pad(3)}" }

pub fn span_text(span: Interval) -> Text {
  "{time_text(span.earliest + span.width() / 2)} {uncertainty_text(span.width())}"
}

test time_text {
  0               => "0:00:00.000"
  3_723_004_999   => "1:02:03.004"
  360_000_000_000 => "100:00:00.000"
  -1              => "-0:00:00.001"
}

test uncertainty_text {
  0         => "±0.000ms"
  42_001    => "±21.001ms"
  1_999_998 => "±999.999ms"
  2_000_001 => "±1.001s"
}

expect span_text(Interval { earliest: -1000, latest: 5000 }) == "0:00:00.002 ±3.000ms"
