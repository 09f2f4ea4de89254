test "a file's form goes by what it has, however its JSON is spelled" {
  (rest, form) = each(
    ("", Form.lines_only),
    (`, "contract": null`, Form.lines_only),
    (`, "parts": []`, Form.with_parts),
    (`, "\u0070arts": []`, Form.with_parts),
    (`, "parts": [{"id": "P1", "revision": 1}]`, Form.with_parts),
    (`, "parts": [], "contract": {"min_samples": 1, "markets": {}, "pooling": []}`, Form.full),
  )

  source = `{"number": 1, "notes": [], "lines": []` + rest + `}`
  expect of_saved(json.decode_saved<Settlement>(source), source) == form
}

test "a market that's called parts isn't taken for a list of them" {
  note = `{"group": {"market": "parts", "month": "2026-01"}, "kind": "credit", "amount": 1}`
  source = `{"number": 2, "lines": [], "notes": [` + note + `]}`
  expect of_saved(json.decode_saved<Settlement>(source), source) == :lines_only
}
