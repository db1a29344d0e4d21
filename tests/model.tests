// Compares the package with the model in model/, which tries every scheme on short identifiers.

import checkdigit { Modulus, Options }
import random
import ./model/comparing { expect_as_in_model, expect_world }
import ./model/drawing {
  confirm_some, own_tables, random_issuer, random_world, usual_issuer, world_with_formats,
  world_with_lengths,
}
import ./model/model { Model }

test "the findings are those of trying every scheme with the caller's tables" (seed: u32) {
  var rng = random.new(seed)
  check_tables = rng.sample(own_tables, 2)
  options = Options { max_mistyped: rng.below(3), moduli: [], check_tables }
  issuer = random_issuer(edit rng, check_tables[0], rng.between(2, 3))
  expect_as_in_model(issuer, rng.between(3, 14), options, edit rng)
}

test "the findings are those of trying every scheme with the stated lengths" (seed: u32) {
  var rng = random.new(seed)
  check_tables = rng.sample(own_tables, 2)
  issuer = Model { ..random_issuer(edit rng, check_tables[0], 3), shortest: 1 }
  expect_world(world_with_lengths(issuer, check_tables, edit rng), issuer, edit rng)
}

test "the findings are those of trying every scheme with the default options" (seed: u32) {
  set_time_limit(120s)
  var rng = random.new(seed)
  issuer = usual_issuer(edit rng, rng.between(2, 13), 2)
  expect_as_in_model(issuer, rng.between(4, 14), Options { max_mistyped: rng.below(3) }, edit rng)
}

test "the findings are those of trying every scheme of three digits modulo 10 and 11" (seed: u32) {
  set_time_limit(120s)
  var rng = random.new(seed)
  options = Options { max_mistyped: rng.below(3), moduli: [10, 11] }
  issuer = usual_issuer(edit rng, rng.between(10, 11), 3)
  expect_as_in_model(issuer, rng.between(5, 20), options, edit rng)
}

test "the findings are those of trying every scheme that accepts the confirmed examples" (
  seed: u32,
) {
  var rng = random.new(seed)
  check_tables = rng.sample(own_tables, 2)
  issuer = Model { ..random_issuer(edit rng, check_tables[0], 3), shortest: rng.between(1, 3) }
  options = Options { max_mistyped: rng.below(4), moduli: [], check_tables }
  var world = if rng.chance(0.4) {
    world_with_lengths(issuer, check_tables, edit rng)
  } else {
    random_world(issuer, edit rng, rng.between(1, 14), options)
  }

  confirm_some(edit world, edit rng)
  expect_world(world, issuer, edit rng)
}

test "the findings are those of trying every scheme modulo 11, with confirmed letters" (seed: u32) {
  var rng = random.new(seed)
  issuer = random_issuer(edit rng, "0123456789K", 2)
  options = Options { max_mistyped: rng.below(3), moduli: [11] }
  var world = random_world(issuer, edit rng, rng.between(3, 14), options)
  world.confirmed = world.good.filter(number => number.ends_with("K"))
  world.good.retain(number => not number.ends_with("K"))
  if not world.good.is_empty() { confirm_some(edit world, edit rng) }
  expect_world(world, issuer, edit rng)
}

test "the findings are those of trying every scheme with the stated formats" (seed: u32) {
  set_time_limit(120s)
  var rng = random.new(seed)
  check_tables = rng.sample(own_tables, rng.between(1, 2))
  issuer = Model { ..random_issuer(edit rng, check_tables[0], 3), shortest: rng.between(1, 3) }
  options = Options { max_mistyped: rng.below(3), moduli: [], check_tables }
  expect_world(world_with_formats(issuer, options, edit rng), issuer, edit rng)
}

test "the findings are those of trying every scheme modulo 10 to 13, with formats" (seed: u32) {
  set_time_limit(120s)
  var rng = random.new(seed)
  modulus = Modulus(rng.between(10, 13))
  issuer = usual_issuer(edit rng, modulus, 2)
  options = Options { max_mistyped: rng.below(2), moduli: [modulus] }
  expect_world(world_with_formats(issuer, options, edit rng), issuer, edit rng)
}
