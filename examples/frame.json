{
  "name": "Spare 54",
  "reach": 386,
  "stack": 535,
  "head_angle": 72.5,
  "headset_cover": 8,
  "max_spacer_height": 40,
  "seat_angle": 74,
  "seat_tube": 500,
  "post_diameter": 27.2,
  "min_insertion": 90,
  "max_insertion": 240
}
