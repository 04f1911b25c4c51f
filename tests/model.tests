// Runs any series of changes on a packed array and on a plain list, and compares all that they say.
import guardbits { PackedInts }
import ./samples {
  SampleSize, Width, largest_of, plain_breakdown, positions_where, sample, width_of,
}

// Stands for some values of up to `width` bits.
data Source { width: Width, seed: u8 }

fn Source.values(self, count: Size) -> List<Int> { sample(@width, count, @seed) }

fn Source.value(self) -> Int { @values(1)[0] }

type Step =
  | push(Source)
  | extend(Source, u8)
  | set(u16, Source)
  | set_at(Source, Source)
  | add(Source, Source?)
  | refused(Source)

data Model { values: List<Int> = [], width: Width = 1 }

fn take_step(step: Step, edit packed: PackedInts, edit model: Model) {
  match step {
    :push(source) => {
      packed.push(source.value())
      model.values.push(source.value())
    }
    :extend(source, count) => {
      packed.extend(source.values(count))
      model.values.extend(source.values(count))
    }
    :set(pick, source) => if packed.size > 0 {
      position = Int(pick) % packed.size
      packed.set(position, source.value())
      model.values[position] = source.value()
    }
    :set_at(probe, source) => {
      keys = probe.values(packed.size)
      limit = probe.value()
      packed.set_at(PackedInts.of(keys).below(limit), source.value())
      for i, key in keys {
        if key < limit { model.values[i] = source.value() }
      }
    }
    :add(source, cap_source) => {
      others = source.values(packed.size)
      cap = cap_source.map(given => given.value())
      packed = packed.saturating_add(PackedInts.of(others), cap)

      model.width = max(model.width, width_of(others))
      limit = cap else largest_of(model.width)
      for i, other in others {
        model.values[i] = min(model.values[i].saturating_add(other), limit)
      }
    }
    :refused(source) => expect packed.extend([source.value(), -1]) fails _
  }

  model.width = max(model.width, width_of(model.values))
}

fn expect_same_answers(packed: PackedInts, model: Model, probe: Source) {
  values = model.values
  expect packed.to_list() == values and packed.width() == model.width
  expect packed.total() == values.sum(value => i128(value))

  limit = probe.value()
  small = packed.at_most(limit)
  expect small.positions() == positions_where(values.size, i => values[i] <= limit)
  expect packed.total_at(small) == values.filter(value => value <= limit).sum(value => i128(value))

  others = probe.values(values.size)
  same = packed.matching(PackedInts.of(others))
  expect same.positions() == positions_where(values.size, i => values[i] == others[i])
}

test "a packed array behaves like a plain list" (steps: List<Step>, probe: Source) {
  var packed = PackedInts.new(), model = Model {}
  expect_same_answers(packed, model, probe)
  for step in steps {
    take_step(step, edit packed, edit model)
    expect_same_answers(packed, model, probe)
  }
}

test "the reports are those of a plain list" (
  source: Source,
  size: SampleSize,
  probe: Source,
  part: u8,
  pick: u16,
) {
  values = source.values(size)
  packed = PackedInts.of(values)
  keys = probe.values(values.size)
  selected = PackedInts.of(keys).at_most(probe.value())
  positions = positions_where(values.size, i => keys[i] <= probe.value())
  sorted = positions.map(i => values[i]).sorted()
  expect packed.least(selected) == sorted.first() and packed.greatest(selected) == sorted.last()
  expect packed.breakdown(PackedInts.of(keys), selected) == plain_breakdown(values, keys, positions)

  expect packed.percentile(part, 255, selected) == sorted.first_where(
    limit => sorted.partition_point(value => value <= limit) * 255 >= sorted.size * part
  )

  count = Int(pick) % (sorted.size + 2)
  expect packed.value_at_rank(count, selected) == sorted.get(count)
  expect packed.top(count, selected).positions()
    == positions.sorted_by(i => -values[i]).first_items(count).sorted()
  expect packed.bottom(count, selected).positions()
    == positions.sorted_by(i => values[i]).first_items(count).sorted()
}
