// Tests that a caller can save a result as JSON, and read it back.
import json
import ./recalculation { recalculate, Recalculation }
import ./samples { overpaid }
import ./sketches { Sketch }

test "a result is read back from its JSON with nothing lost" (sketch: Sketch) {
  result = recalculate(sketch.to_case())
  expect json.decode_strict<Recalculation>(json.encode(result)) == result
}

test "a result that was saved before there were checks can still be read" {
  saved = `{"requested_date":"2026-03-01","effective_date":"2026-03-01","months":[],`
    + `"schedule":"settled"}`
  expect json.decode_strict<Recalculation>(saved).checks == []
}

test "a result that was saved without warnings is still read" {
  result = recalculate(overpaid())
  saved = json.encode(result).replace(`,"warnings":[]`, "")
  expect not saved.contains("warnings")
  expect json.decode_strict<Recalculation>(saved) == result
}
