import ./samples { frame_json, rider_json, truck_json }

// Returns what's said about a file once `old_text` in it has been changed.
fn complaint<T: Json + Owned>(file: [u8], old_text: Str, new_text: Str) -> Text {
  _ = json.decode_strict<T>(file.replace(old_text, new_text)) catch e { return "{e}" }
  ""
}

test "lengths are read exactly" {
  job = samples.example()
  expect job.frame.post_diameter == 27.2 and job.rider.saddle.x == -226
  expect job.truck.spacers[2] == Spacers { thickness: 2.5, count: 2 }
}

test "a stem can't be flipped unless the truck says so" {
  expect samples.stem("Alloy 100").can_flip and not samples.stem("Track 110").can_flip
}

test "numbers that can't be right are refused" {
  expect complaint<Rider>(rider_json, `"tolerance": 3`, `"tolerance": -3`)
    == `"hands.tolerance": must be 0 to 2000`
  expect complaint<Frame>(frame_json, "72.5", "725") == `"head_angle": must be 0.01 to 90`
  expect complaint<Frame>(frame_json, "240", "80").contains("min_insertion <= max_insertion")
  expect complaint<Truck>(truck_json, "2.5", "0") == `"spacers[2].thickness": must be 0.1 to 2000`
  expect complaint<Truck>(truck_json, "2.5", "2.55").starts_with(`"spacers[2].thickness"`)
  expect complaint<Truck>(truck_json, `"count": 0`, `"count": -1`).starts_with(`"stems[2].count"`)
  expect complaint<Truck>(truck_json, "290", "351").contains("max_insertion <= length")
}

test "a number may be at its limit, and no further" {
  (field, last_good, first_bad) = each(
    (`"reach": 386`, "2000", "2000.1"),
    (`"max_spacer_height": 40`, "0", "-0.1"),
    (`"head_angle": 72.5`, "0.01", "0"),
    (`"seat_angle": 74`, "90", "90.01"),
    (`"seat_angle": 74`, "74.01", "74.001"),
    (`"min_insertion": 90`, "240", "240.1"),
    (`"max_insertion": 240`, "500", "500.1"),
  )
  name = field.cut(':').0
  expect complaint<Frame>(frame_json, field, "{name}: {last_good}") == ""
  expect complaint<Frame>(frame_json, field, "{name}: {first_bad}").contains(name.trim_chars(`"`))
}

test "a steerer's length may be left out" {
  expect samples.example().frame.steerer_length is none
  expect json.decode_strict<Frame>(samples.frame_json_with_steerer("74.9")).steerer_length == 74.9
}

test "a steerer's length is refused just as the reach is" {
  (value, is_good) = each(
    ("0", true),
    ("2000", true),
    ("-1", false),
    ("-0.1", false),
    ("2000.1", false),
    ("85.05", false),
    ("true", false),
    ("null", false),
  )
  of_steerer = complaint<Frame>(samples.frame_json_with_steerer("85"), "85", value)
  expect of_steerer.is_empty() == is_good
  expect of_steerer.replace("steerer_length", "reach") == complaint<Frame>(frame_json, "386", value)
}

test "a part's number may be at its limit, and no further" {
  (field, last_good, first_bad) = each(
    (`"angle": -17`, "-90", "-90.01"),
    (`"angle": -17`, "90", "90.01"),
    (`"setback": 25`, "-2000", "-2000.1"),
    (`"min_insertion": 100`, "280", "280.1"),
  )
  name = field.cut(':').0
  expect complaint<Truck>(truck_json, field, "{name}: {last_good}") == ""
  expect complaint<Truck>(truck_json, field, "{name}: {first_bad}").contains(name.trim_chars(`"`))
}

test "a limit or a count that's left out isn't guessed" {
  expect complaint<Frame>(frame_json, `"max_spacer_height": 40,`, "").contains("max_spacer_height")
  expect complaint<Frame>(frame_json, `"min_insertion": 90,`, "").contains("min_insertion")
  expect complaint<Truck>(truck_json, `"min_insertion": 100,`, "").contains("min_insertion")
  expect complaint<Truck>(truck_json, `, "count": 0`, "").contains("count")
  expect complaint<Rider>(rider_json, `, "tolerance": 3`, "").contains("tolerance")
}
