{
  "latitude": 31.5,
  "roof_path_mm": 1700,
  "max_position_age_seconds": 5,
  "telescopes": [
    {
      "name": "ann",
      "park_seconds": 20,
      "mount": {
        "type": "altaz",
        "pivot_mm": 1000,
        "tube": { "front_mm": 800, "back_mm": 400, "radius_mm": 150 }
      }
    },
    {
      "name": "bob",
      "park_seconds": 45,
      "mount": {
        "type": "equatorial",
        "pivot_mm": 1000,
        "tube": { "front_mm": 800, "back_mm": 400, "radius_mm": 150 },
        "tube_offset_mm": 300,
        "counterweight": { "length_mm": 600, "radius_mm": 100 }
      }
    }
  ]
}
