{
  "name": "Ines Baro",
  "hands": { "x": 491, "y": 589, "tolerance": 3 },
  "saddle": { "x": -230, "y": 737, "tolerance": 2 },
  "saddle_above_rails": 42,
  "rail_travel": 12
}
