// Words the replies.
import ./capture { Settings }
import ./sample { Channel }
import ./scope { Progress, Refusal, max_kept }
import ./units { seconds_text, volts_text }

pub fn settings(current: Settings) -> Text { "OK {settings_text(current)}" }

pub fn progress(current: Progress) -> Text {
  match current {
    :running(stage) => "OK {stage.name}"
    :aborted(reason) => "OK aborted {reason.name}"
    :captured(capture) => {
      length = capture.length
      "OK done before={length.before} after={length.after} {settings_text(capture.settings)}"
    }
  }
}

pub fn refusal(reason: Refusal) -> Text {
  match reason {
    :busy(id) => "ERR busy acquisition {id} is running"
    :unknown => "ERR unknown no acquisition has that id"
    :expired => "ERR expired only the last {max_kept} acquisitions are kept"
  }
}

fn settings_text(shown: Settings) -> Text {
  var text = "interval={seconds_text(shown.interval)}"
  for channel in Channel.all {
    range = shown.ranges[Int(channel)]
    text.add(" range{channel.label}={volts_text(range.reach)}")
    text.add(" center{channel.label}={volts_text(range.center)}")
  }

  text
}
