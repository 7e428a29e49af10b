import modes { Conditions }
import ./helpers { actions }
import ./readme_chart { rows, tree }
import ./rig { Rig }

const first_entries = "+pump +coil +clear +compressor +delayed"

test "a pump that's restored while defrosting gives its entries, and keeps its time" {
  defrosting_words: (u64, u64) = (91, 1001)
  var pump = Rig(tree, rows)
  _ = pump.advance(2800)
  expect pump.save() == defrosting_words

  pump.restore(defrosting_words)
  for _ in 0..2 {
    expect pump.entries() == "+pump +coil +defrosting +compressor +running"
  }

  expect pump.save() == defrosting_words
  expect pump.advance(499) == []
  expect pump.advance(1) == ["-defrosting +clear"]
}

test "asking for the entries starts no timer, and takes no timeout or automatic step" {
  var pump = Rig(tree, rows)
  expect pump.entries() == first_entries

  _ = pump.shift_timer(:delayed, -180)
  expect pump.entries() == first_entries and pump.ticks_left(:delayed) == 0

  expect pump.advance(0, [:high_pressure]) == [""]
  expect pump.entries() == first_entries
  expect pump.advance(0) == ["-delayed +running"]
}

test "the entries are those of the moment that they were asked for" {
  var pump = Rig(tree, rows)
  entries = pump.chart.entries(pump.controller)
  pump.chart.advance(edit pump.controller, 2800, Conditions.of([]), _ => {})
  expect actions(entries) == first_entries
}
