{
  "name": "Marta Oyen",
  "hands": { "x": 489, "y": 592, "tolerance": 3 },
  "saddle": { "x": -226, "y": 708, "tolerance": 2 },
  "saddle_above_rails": 42,
  "rail_travel": 12
}
