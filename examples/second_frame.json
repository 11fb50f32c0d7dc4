{
  "name": "Spare 56",
  "reach": 392,
  "stack": 555,
  "head_angle": 73,
  "headset_cover": 8,
  "max_spacer_height": 40,
  "steerer_length": 80,
  "seat_angle": 74,
  "seat_tube": 520,
  "post_diameter": 27.2,
  "min_insertion": 90,
  "max_insertion": 240
}
