import ./samples

test "front and back, the first row pairs with the second, and the third with the fourth" {
  (front, back) = each(
    ("Aoi", "Hana"),
    ("Daiki", "Itsuki"),
    ("Emi", "Jun"),
    ("Goro", "Ken"),
    ("Mei", "Taro"),
    ("Nao", "Umi"),
    ("Riku", "Wataru"),
    ("Sora", "Yui"),
  )

  expect partner_of(samples.seat_of(front), :front_and_back) == samples.seat_of(back)
  expect partner_of(samples.seat_of(back), :front_and_back) == samples.seat_of(front)
}
