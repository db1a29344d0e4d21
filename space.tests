import ./vectors { all_vectors, product }

type SmallModulus = Int where 2 <= it <= 12
type Equations = List<([u8; 3], u8)> where it.size <= 5

fn Space.members(self) -> Set<List<u8>> {
  var members = Set.of([@point])
  for generator in @generators {
    for member in members.keys() {
      for times in 1..@modulus {
        members.add([0, 1, 2].map(at => u8((Int(member[at]) + times * generator[at]) % @modulus)))
      }
    }
  }

  members
}

test "a space has exactly the solutions of its equations" (
  modulus: SmallModulus,
  equations: Equations,
) {
  var space = Space.whole(modulus, 3), model = all_vectors(modulus)
  for (row, pick) in equations {
    taken = Set.of(model.map(vector => product(row, vector, modulus))).keys().sorted()
    expect space.values(row).list() == taken

    value = taken[Int(pick) % taken.size]
    space.restrict(row, value)
    model.retain(vector => product(row, vector, modulus) == value)
    expect space.members() == Set.of(model)
    for at in 0..3 {
      expect space.is_fixed(at) == model.all(vector => vector[at] == model[0][at])
    }
  }
}

test "2x = 4 has two solutions modulo 10" {
  var space = Space.whole(10, 3)
  space.restrict([2, 0, 0], 4)
  expect Set.of(space.members().map(vector => vector[0])) == Set.of([u8(2), 7])
}

test "a complement stays below the modulus" {
  modulus = each(2, 11, 36)
  others = Remainders.below(modulus, remainder => remainder == 1).complement(modulus)
  expect others.count() == modulus - 1 and others.has(0) and not others.has(1)
}
