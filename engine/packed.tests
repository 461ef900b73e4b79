import random { Rng }

const size = 96

fn any_kind(edit rng: Rng, width: Width) -> Kind { u16(rng.below(1 << Int(width))) }

fn any_kinds(edit rng: Rng, width: Width) -> List<Kind> {
  List.filled_by(size, _ => any_kind(edit rng, width))
}

fn packed(kinds: [Kind], width: Width) -> Packed {
  var array = Packed(kinds.size, width)
  for index, kind in kinds { array.set(u16(index), kind) }
  array
}

fn Packed.list(self) -> List<Kind> { List.filled_by(size, index => @get(u16(index))) }

test "a kind gets the narrowest width that holds it" (kind: Kind) {
  expect Int(width_for(kind)) == [2, 4, 8, 16].first_where(width => Int(kind) < 1 << width)
}

test "setting, shifting and copying change just what they would in a list" (seed: u64) {
  var rng = random.new(seed)
  width: Width = each(2, 4, 8, 16)
  source = any_kinds(edit rng, width)
  var kinds = any_kinds(edit rng, width), array = packed(kinds, width)
  for _ in 0..6 {
    first = rng.below(size)
    last = rng.between(first, size - 1)
    kind = any_kind(edit rng, width)
    match rng.below(3) {
      0 => {
        array.set(u16(first), kind)
        kinds[first] = kind
      }
      1 => {
        expect array.shift_in(u16(first), u16(last), kind) == kinds.remove(last)
        kinds.insert(first, kind)
      }
      else => {
        count = last - first
        from = rng.below(size - count)
        array.copy_in(first, packed(source, width), from, count)
        kinds[first..last].copy_from(source[from..from + count])
      }
    }

    expect array.list() == kinds
  }

  expect array.widened(16).list() == kinds
}
