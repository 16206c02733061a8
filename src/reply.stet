// Words the replies.
import ./acquisition { Progress }
import ./capture { OutsideCapture, Settings, Trace }
import ./input { Relay }
import ./measure { Invalid, Value }
import ./sample { Channel, Sample }
import ./scope { Refusal, max_kept }
import ./segments { Timeline }
import ./timing/untimeable { Untimeable }
import ./units { seconds_text, six_digits, volts_text }

pub fn settings(current: Settings) -> Text { "OK {settings_text(current)}" }

pub table relay(current: Relay) -> Str {
  :connected(:high) => "OK 1M"
  :connected(:low)  => "OK 50"
  :disconnected     => "OK disconnected"
}

pub fn progress(current: Progress) -> Text {
  match current {
    :running(stage) => "OK {stage.name}"
    :ended(:aborted(reason)) => "OK aborted {reason.name}"
    :ended(:done(length, used)) =>
      "OK done before={length.before} after={length.after} {settings_text(used)}"
  }
}

pub fn timeline(current: Timeline) -> Text {
  times = current.times.map(time => seconds_text(time)).join(",")
  "OK count={current.times.size} of={current.asked} times={times}"
}

pub fn samples(trace: Trace) -> Text {
  var text = "OK from={trace.first} count={trace.samples.size}"
  text.add(" interval={seconds_text(trace.interval)} samples=")
  for index, sample in trace.samples {
    if index > 0 { text.push(',') }
    text.add(sample_text(sample))
  }

  text
}

fn sample_text(sample: Sample) -> Text {
  match sample {
    :volts(reading) => volts_text(reading)
    :over => "over"
    :under => "under"
    :off => "off"
  }
}

pub fn measurement(value: Value) -> Text {
  match value {
    :microvolts(voltage) => "OK {volts_text(voltage)}"
    :seconds(number) | :hertz(number) => "OK {six_digits(number)}"
  }
}

pub fn invalid(reason: Invalid) -> Text { "INVALID {reason.name}" }

pub fn untimeable(reason: Untimeable) -> Text { "INVALID {reason.name}" }

pub fn outside_capture(failure: OutsideCapture) -> Text {
  length = failure.length
  "ERR argument from and to must be in order, from {-length.before} to {length.after}"
}

pub fn refusal(reason: Refusal) -> Text {
  match reason {
    :busy(id) => "ERR busy acquisition {id} is running"
    :level_outside_range => "ERR conflict the trigger's levels must be inside the channel's range"
    :width_unresolved => "ERR conflict no whole number of samples has that width"
    :runt_unresolved => "ERR conflict no reading on this range reaches level and is short of full"
    :disconnected => "ERR conflict the trigger's input was overloaded, and is disconnected"
    :unknown => "ERR unknown no acquisition has that id"
    :expired => "ERR expired only the last {max_kept} acquisitions are kept"
    :no_such_segment(asked) => "ERR argument give a segment from 1 to {asked}"
    :unfinished => "ERR unfinished the acquisition is still running"
    :aborted(0) => "ERR aborted the acquisition left no capture"
    :aborted(whole) => "ERR aborted the acquisition left no capture after segment {whole}"
  }
}

fn settings_text(shown: Settings) -> Text {
  var text = "interval={seconds_text(shown.interval)}"
  for channel in Channel.all {
    range = shown.ranges[Int(channel)]
    text.add(" range{channel.label}={volts_text(range.reach)}")
    text.add(" center{channel.label}={volts_text(range.center)}")
  }

  text
}
