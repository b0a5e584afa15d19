// The ranch file, which describes the roof and the telescopes under it.
import json { Json }
import ./mount { Elevation, Millimeters, Mount }

pub const max_telescopes = 1000

// Names are sent between spaces and before a colon, so they can't hold either.
pub type Name = Text where is_name(it), "must be 1 to 32 lower-case letters, digits or hyphens"

fn is_name(text: Str) -> Bool {
  1 <= text.size <= 32 and text.bytes.all(byte => byte is 'a'..='z' | '0'..='9' | '-')
}

// Ticks are a second apart, so a position that only lasted one would be stale before the next.
pub type PositionAge = Int where 2 <= it <= 60

// How long a telescope is given to park, from any position.
pub type ParkTime = Int where 1 <= it <= 3600

pub data Telescope is Json { name: Name, park_seconds: ParkTime, mount: Mount }

// With no telescopes, a file that was emptied by mistake would always give the all clear.
pub data Ranch is Json {
  latitude: Elevation,
  roof_path_mm: Millimeters,  // The roof may hit anything that reaches this height.
  max_position_age_seconds: PositionAge,
  telescopes: List<Telescope>,
} where 1 <= telescopes.size <= max_telescopes, "must have 1 to 1000 telescopes"

// Returns the telescope's place in the file, which is how the broker refers to it.
pub fn Ranch.find(self, name: Str) -> Size? {
  claim if result is some(i) {
    i < @telescopes.size and @telescopes[i].name == name
  } else {
    every telescope in @telescopes { telescope.name != name }
  }

  @telescopes.find_where(telescope => telescope.name == name)
}

pub fn Ranch.is_short(self, telescope: Size) -> Bool {
  // The broker's claims share this function with its code, so they rest on this one.
  claim result == @telescopes[telescope].mount.is_short(@roof_path_mm)

  @telescopes[telescope].mount.is_short(@roof_path_mm)
}

pub fn Ranch.repeated_name(self) -> Text? {
  var seen = Set<Text>()
  for telescope in @telescopes {
    if not seen.add(telescope.name) { return telescope.name }
  }

  none
}
