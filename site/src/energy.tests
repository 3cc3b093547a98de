test "effort is height plus the friction so far, whichever way the car rolls" {
  line = [
    Point { x: 0, height: 1000 },
    Point { x: 16_000, height: 5000 },
    Point { x: 16_000, height: 9000 },
    Point { x: 8000, height: 2000 },
  ]
  expect efforts(line) == [1000, 6000, 10_000, 3500]
}

test "a drop of 20 m gives 19.8 m/s, and a crawl is a slow walk" {
  expect speed(20_000) == 19_809
  expect speed(crawl) == 1084
}
