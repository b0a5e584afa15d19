import ./broker { Closing }

fn pose_words(pose: Pose) -> Text {
  match pose {
    :altaz(altitude, azimuth) => "altaz {altitude} {azimuth}"
    :equatorial(hours, declination, :east) => "equatorial {hours} {declination} east"
    :equatorial(hours, declination, :west) => "equatorial {hours} {declination} west"
  }
}

test "a position is read as it was written" (tick: Tick, pose: Pose) {
  expect parse_controller_command("position {tick} {pose_words(pose)}") == :position(tick, pose)
}

test "a controller's line is refused if any part is missing, extra or out of range" {
  line = each(
    "",
    "position 1 altaz 5",
    "position 1 altaz 5 180 east",
    "position 1 altaz -90.1 180",
    "position 1 altaz 5 360.1",
    "position 1 altaz inf 180",
    "position 1.5 altaz 5 180",
    "position 9223372036854775808 altaz 5 180",
    "position 1 equatorial 3 0",
    "position 1 equatorial 3 0 West",
    "position 1 equatorial 45 0 west",  // The hour angle is in degrees.
    "position 1 equatorial -12.1 0 west",
    "position 1 equatorial 3 90.1 west",
    "parked",
    "parked -7",
    "parked 7 soon",
  )
  expect parse_controller_command(line) is none
}

test "an operator's line is refused if any part is missing or extra" {
  line = each("", "close 7", "status ann", "reopen", "reopen 7 later", "reopen x", "parked 7")
  expect parse_operator_command(line) is none
}

test "a line about a pier is refused unless it has a possible name, and a tick just to secure it" {
  line = each(
    "secure",
    "secure bob",
    "secure 7 bob",
    "secure bob -7",
    "secure bob 7.0",
    "secure bob 9223372036854775808",
    "secure bob 7 8",
    "secure Bob 7",
    "secure {"b".repeat(33)} 7",
    "release",
    "release bob 7",
    "release bob:secured",
    "release {"b".repeat(33)}",
  )
  expect parse_operator_command(line) is none
}

test "a controller that missed a reopening is warned of the next closing, and asked again" {
  shown = ControllerView { now: 3, phase: :closing(Closing { id: 7, began: 2 }), park_by: 23 }
  view = ControllerView { now: 9, phase: :closing(Closing { id: 8, began: 5 }), park_by: 26 }
  expect controller_news(shown, view) == "closing 8\npark 8 26\ntick 9\n"
  expect controller_news(view, view) == ""
}
