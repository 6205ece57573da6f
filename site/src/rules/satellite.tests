import ./samples { video_booking }

test "a download runs over several nights, and the next starts where it ends" {
  queue = [video_booking("a", 130, 3), video_booking("b", 60, 9)]
  expect shares(queue, 50, 1) == [50, 0]
  expect shares(queue, 50, 3) == [30, 20]
  expect shares(queue, 50, 4) == [0, 40]
  expect shares(queue, 50, 5) == [0, 0]
}

test "a download that exactly fills a night finishes that day" {
  expect finishing_day(100, 50) == 2
  expect finishing_day(101, 50) == 3
  expect finishing_day(1401, 50) is none
  expect finishing_day(1, 0) is none
}

test "an early lesson can't take what a later one needs" {
  queue = [video_booking("a", 470, 10)]
  expect spare_megabytes(queue, 50, 2) == 30
  expect spare_megabytes(queue, 50, 11) == 80
  expect spare_megabytes([], 50, 2) == 100
}
