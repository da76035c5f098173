test "three stars earn the price and a tip, two earn half the price, and fewer earn nothing" {
  (width, price, half) = each(
    (Width.small, 40, 20),
    (Width.medium, 50, 25),
    (Width.large, 60, 30),
    (Width.giant, 80, 40),
  )
  expect Payment.of(width, 3, 17) is Payment { tip: 17, .. }
  expect [0, 1, 2, 3].map(stars => Payment.of(width, stars, 17).total()) == [0, 0, half, price + 17]
}
