import ./fixtures { gauged, required_only, running, with_greatests, with_leasts }

// The sample's net driving pressure is 10 too.
const at_10 = Settings { ..required_only, reference_pressure: 10.0 }
const at_reference = gauged(12.0, 10.0, 1.0, 40.0)

fn normalized(sample: Sample) -> F64 { Normalizer.new(at_10).flow(sample) }

expect normalized(at_reference) == 40.0

test "flow is scaled by reference over current net driving pressure" {
  expect normalized(Sample { ..at_reference, feed_pressure: 32.0 }) == 20.0
  expect normalized(Sample { ..at_reference, concentrate_pressure: 6.0 }) == 50.0
  expect normalized(Sample { ..at_reference, permeate_pressure: 6.0 }) == 80.0
}

test "osmotic pressure comes off the net driving pressure" {
  normalizer = Normalizer.new(Settings { ..at_10, osmotic_pressure: 5.0 })
  expect normalizer.flow(at_reference) == 80.0
  expect normalizer.flow(Sample {
    ..at_reference,
    permeate_pressure: 6.0,
  }) fails :no_driving_pressure
}

test "flow is corrected to the reference temperature" {
  cold = Sample { ..at_reference, celsius: 10.0 }
  expect normalized(cold).is_near(40.0 * 1.711, 0.02)

  to_cold = Normalizer.new(Settings { ..at_10, reference_celsius: 10.0 })
  expect to_cold.flow(cold) == 40.0
  expect to_cold.flow(at_reference).is_near(40.0 / 1.711, 0.02)
}

test "a net driving pressure of zero or less is rejected" {
  sample = Sample { ..at_reference, permeate_pressure: each(11.0, 11.001, 500.0) }
  expect normalized(sample) fails :no_driving_pressure
}

test "a net driving pressure within a millionth of the reference pressure counts as zero" {
  flat = Sample { ..at_reference * 0.0, permeate_flow: each(0.0, 40.0) }
  faint = Sample { ..flat, feed_pressure: each(1e-320, 1.9e-5) }
  expect normalized(faint) fails :no_driving_pressure
  expect normalized(Sample { ..flat, feed_pressure: 2.1e-5 }) succeeds
}

test "so does one within a millionth of the sample's largest pressure" {
  closed = Sample { ..at_reference, feed_pressure: 1000.0, concentrate_pressure: 1000.0 }
  expect normalized(Sample { ..closed, permeate_pressure: 999.999_1 }) fails :no_driving_pressure
  expect normalized(Sample { ..closed, permeate_pressure: 999.998_9 }) succeeds
}

test "no reference pressure makes a running skid look stopped" {
  normalizer = Normalizer.new(Settings { ..at_10, reference_pressure: each(1e7, 1e100) })
  expect normalizer.flow(Sample { ..at_reference, permeate_pressure: each(1.0, 10.89) }) succeeds
}

test "exactly the least driving pressure is accepted, and less is rejected" {
  normalizer = Normalizer.new(with_leasts)
  expect normalizer.flow(gauged(9.0, 7.0, 1.0, 20.0)) == 40.0
  below = gauged(each(8.5, 8.999_999_999), 7.0, 1.0, 20.0)
  expect normalizer.flow(below) fails :below_least_driving_pressure
}

test "that reason comes after no driving pressure, and before the temperature" {
  normalizer = Normalizer.new(with_leasts)
  expect normalizer.flow(gauged(3.0, 3.0, 1.0, 20.0)) fails :no_driving_pressure
  expect normalizer.flow(gauged(8.5, 7.0, 1.0, F64.nan())) fails :not_finite
  hot = Sample { ..gauged(8.5, 7.0, 1.0, 20.0), celsius: 50.0 }
  expect normalizer.flow(hot) fails :below_least_driving_pressure
}

test "exactly a greatest is accepted" {
  sample = each(running(100.0), running(-100.0), gauged(20.0, 12.0, 1.0, 40.0))
  expect Normalizer.new(with_greatests).flow(sample) succeeds
  expect Normalizer.new(with_greatests).flow(gauged(20.0, 20.0, -20.0, 40.0)) succeeds
}

test "what's beyond one is rejected, for a reason that only not being finite comes before" {
  (normalizer, sign) = (Normalizer.new(with_greatests), each(1.0, -1.0))
  wild = each(
    running(sign * 100.1),
    gauged(sign * 20.1, 12.0, 1.0, 40.0),
    gauged(14.0, sign * 20.1, 1.0, 40.0),
    gauged(14.0, 12.0, sign * 20.1, 40.0),
  )

  expect normalizer.flow(Sample { ..wild, celsius: each(25.0, 50.0) }) fails :beyond_greatest
  expect normalizer.flow(Sample { ..wild, celsius: F64.nan() }) fails :not_finite
  expect normalizer.flow(running(sign * F64.infinity())) fails :not_finite
}

test "the table's ends are accepted, and what's past them is rejected" {
  expect normalized(Sample { ..at_reference, celsius: each(0.0, 45.0) }) succeeds
  outside = Sample { ..at_reference, celsius: each(-0.01, 45.01) }
  expect normalized(outside) fails :temperature_outside_table
}

test "a NaN or an infinity is rejected in any field" {
  bad = each(F64.nan(), F64.infinity(), -F64.infinity())
  sample = each(
    Sample { ..at_reference, feed_pressure: bad },
    Sample { ..at_reference, concentrate_pressure: bad },
    Sample { ..at_reference, permeate_pressure: bad },
    Sample { ..at_reference, permeate_flow: bad },
    Sample { ..at_reference, celsius: bad },
  )

  expect normalized(sample) fails :not_finite
}

test "an overflow isn't taken for a very high or a very low flow" {
  huge = F64.max_value()
  sample = each(
    Sample { ..at_reference, permeate_flow: huge, celsius: 0.0 },
    Sample { ..at_reference, feed_pressure: huge, concentrate_pressure: huge },
    Sample { ..at_reference * 0.0, feed_pressure: 0.001, permeate_flow: huge / 100.0 },
  )

  expect normalized(sample) fails :overflow
}

test "a bad setting is named" {
  bad = each(-1.0, F64.nan(), F64.infinity())
  expect Normalizer.new(Settings { ..at_10, reference_pressure: bad }) fails :reference_pressure

  expect Normalizer.new(Settings { ..at_10, reference_pressure: 0.0 }) fails :reference_pressure

  expect Normalizer.new(Settings { ..at_10, reference_celsius: bad }) fails :reference_celsius

  expect Normalizer.new(Settings { ..at_10, osmotic_pressure: bad }) fails :osmotic_pressure
  expect Normalizer.new(Settings {
    ..at_10,
    least_driving_pressure: bad,
  }) fails :least_driving_pressure
}

test "a greatest has to be above 0, and may be infinite" {
  bad = each(0.0, -1.0, F64.nan())
  expect Normalizer.new(Settings { ..at_10, greatest_flow: bad }) fails :greatest_flow
  expect Normalizer.new(Settings { ..at_10, greatest_pressure: bad }) fails :greatest_pressure

  good = each(5e-324, F64.infinity())
  expect Normalizer.new(Settings { ..at_10, greatest_flow: good, greatest_pressure: good }) succeeds
}

expect "{BadSetting.greatest_flow}" == "greatest_flow has to be above 0"
expect "{BadSetting.reference_celsius}" == "reference_celsius has to be from 0 to 45"
