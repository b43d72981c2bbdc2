fn Packed.list(self) -> List<Size> { List.filled_by(@size, index => @get(index)) }

test width_needed {
  0         => 1
  255       => 1
  256       => 2
  65_535    => 2
  65_536    => 3
  1_000_000 => 3
  1 << 56   => 8
}

test "pushed items survive each widening" {
  var packed = Packed.zeros(0, 0), model = List<Size>()
  for bytes in 0..=7 {
    for item in [(1 << (8 * bytes)) - 1, 1 << (8 * bytes), 0] {
      packed.push(item)
      model.push(item)
      expect packed.list() == model
    }
  }
}

test "setting an item leaves its neighbors alone, at every width" {
  largest = min((i128(1) << (8 * each(1..=8))) - 1, 1 << 56)
  var packed = Packed.zeros(3, Int(largest))
  expect packed.list() == [0, 0, 0]
  for index in reverse 0..3 { packed.set(index, Int(largest)) }
  packed.set(1, 5)
  expect packed.list() == [Int(largest), 5, Int(largest)]
}

type Step = push(Size) | set(u8, Size)

test "agrees with a plain list" (steps: List<Step>) {
  var packed = Packed.zeros(1, 0), model: List<Size> = [0]
  for step in steps {
    match step {
      :push(item) => {
        packed.push(item)
        model.push(item)
      }
      :set(place, item) => if packed.has_room_for(item) {
        packed.set(Int(place) % model.size, item)
        model[Int(place) % model.size] = item
      }
    }

    expect packed.list() == model
  }
}
