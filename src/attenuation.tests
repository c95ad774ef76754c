fn is_close(value: F64, expected: F64) -> Bool { (value / expected - 1.0).abs() < 0.001 }

test "the fits give the coefficients in table 5 of ITU-R P.838-3" {
  (ghz, k_horizontal, alpha_horizontal, k_vertical, alpha_vertical) = each(
    (1.0, 0.0000259, 0.9691, 0.0000308, 0.8592),
    (4.0, 0.0001071, 1.6009, 0.0002461, 1.2476),
    (10.0, 0.01217, 1.2571, 0.01129, 1.2156),
    (12.0, 0.02386, 1.1825, 0.02455, 1.1216),
    (20.0, 0.09164, 1.0568, 0.09611, 0.9847),
    (30.0, 0.2403, 0.9485, 0.2291, 0.9129),
    (100.0, 1.3671, 0.6815, 1.3680, 0.6765),
    (1000.0, 1.3795, 0.6396, 1.3822, 0.6365),
  )
  horizontal = fitted_law(horizontal_log_k, horizontal_alpha, ghz)
  vertical = fitted_law(vertical_log_k, vertical_alpha, ghz)
  expect is_close(horizontal.k, k_horizontal) and is_close(horizontal.alpha, alpha_horizontal)
  expect is_close(vertical.k, k_vertical) and is_close(vertical.alpha, alpha_vertical)
}

expect Link.new(0.0, 20.0, 30.0).decibels(0.0) == 0.0

// At 20 GHz, k is 0.093875 and alpha is 1.01989. At 30 degrees the path is twice the rain's height.
test "light rain fills the path below the freezing level" {
  (latitude, height) = each((0.0, 4.8), (30.0, 4.8), (50.0, 2.8), (70.0, 0.8), (90.0, 0.8))
  expect is_close(Link.new(latitude, 20.0, 30.0).decibels(5.0), 0.48464 * 2.0 * height)
}

test "heavy rain costs the sum of its losses along the path" {
  degrees = each(5.0, 30.0, 90.0)
  step_km = 5.8 / degrees.to_radians().sin() / 1000.0  // 100 mm/h reaches 1 km above freezing.
  var total = 0.0
  for step in 0..1000 {
    ground_km = (F64(step) + 0.5) * step_km * degrees.to_radians().cos()
    rate = 100.0 * F64(10).pow(-ground_km / 22.0)
    total += 0.093875 * rate.pow(1.01989) * step_km
  }

  expect is_close(Link.new(0.0, 20.0, degrees).decibels(100.0), total)
}

test "there's no jump where light rain turns heavy" {
  link = Link.new(0.0, 20.0, each(5.0, 90.0))
  expect is_close(link.decibels(10.0.nextafter(11.0)), link.decibels(10.0))
}
