// The lines that clients send and receive, which README.md describes.
import ./broker { Fault, Obstruction, Reason, Tick }
import ./mount { Azimuth, Elevation, HourAngle, PierSide, Pose }
import ./ranch { Ranch }

pub const max_line_size = 256

pub type SignIn = telescope(token: Text) | operator(token: Text)
pub type ControllerCommand = position(tick: Tick, pose: Pose)
pub type OperatorCommand = status

pub fn parse_sign_in(line: [u8]) -> SignIn? {
  match (try line.utf8()).words().list() {
    ["telescope", token] => :telescope(token)
    ["operator", token] => :operator(token)
    else => none
  }
}

pub fn parse_controller_command(line: [u8]) -> ControllerCommand? {
  words = (try line.utf8()).words().list()
  match words {
    ["position", tick, ..] =>
      :position(try Tick.of(try tick.parse_digits(10)), try parse_pose(words[2..]))
    else => none
  }
}

fn parse_pose(words: [Str]) -> Pose? {
  match words {
    ["altaz", altitude, azimuth] =>
      :altaz(try Elevation.of(try altitude.to_float()), try Azimuth.of(try azimuth.to_float()))
    ["equatorial", hour_angle, declination, side] => :equatorial(
      try HourAngle.of(try hour_angle.to_float()),
      try Elevation.of(try declination.to_float()),
      try PierSide.from_name(side),
    )
    else => none
  }
}

pub fn parse_operator_command(line: [u8]) -> OperatorCommand? {
  match (try line.utf8()).words().list() {
    ["status"] => :status
    else => none
  }
}

pub fn status_line(ranch: Ranch, obstructions: [Obstruction]) -> Text {
  "status{listed(ranch, obstructions)}\n"
}

fn listed(ranch: Ranch, obstructions: [Obstruction]) -> Text {
  obstructions.map(each => " {ranch.telescopes[each.telescope].name}:{word(each.reason)}").join("")
}

table word(reason: Reason) -> Str {
  :disconnected => "disconnected"
  :stale        => "stale"
  :in_path      => "in-path"
}

pub table fault_word(fault: Fault) -> Literal {
  :replaced    => "replaced"
  :future_tick => "future-tick"
  :wrong_mount => "wrong-mount"
}
