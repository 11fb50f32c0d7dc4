{
  "stems": [
    { "name": "Alloy 100", "length": 100, "angle": -6, "clamp_height": 40, "can_flip": true, "count": 2 },
    { "name": "Alloy 110", "length": 110, "angle": -6, "clamp_height": 40, "can_flip": true, "count": 1 },
    { "name": "Alloy 120", "length": 120, "angle": -6, "clamp_height": 40, "can_flip": true, "count": 0 },
    { "name": "Track 110", "length": 110, "angle": -17, "clamp_height": 40, "count": 1 },
    { "name": "Track 120", "length": 120, "angle": -17, "clamp_height": 40, "count": 1 },
    { "name": "Track 130", "length": 130, "angle": -17, "clamp_height": 40, "count": 1 }
  ],
  "spacers": [
    { "thickness": 10, "count": 2 },
    { "thickness": 5, "count": 3 },
    { "thickness": 2.5, "count": 2 }
  ],
  "posts": [
    { "name": "Inline 350", "diameter": 27.2, "length": 350, "setback": 0, "min_insertion": 100, "max_insertion": 290, "count": 1 },
    { "name": "Setback 350", "diameter": 27.2, "length": 350, "setback": 25, "min_insertion": 100, "max_insertion": 280, "count": 2 },
    { "name": "Oversize 400", "diameter": 31.6, "length": 400, "setback": 35, "min_insertion": 100, "max_insertion": 330, "count": 1 }
  ]
}
