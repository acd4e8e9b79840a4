fn loss_between(was: [u8], now: [u8]) -> Loss? { loss(measure(was), :present(measure(now))) }

fn progress(size: Size) -> List<u8> { List.filled(size, u8(7)) }

test "a file is named by its SHA-256" {
  expect measure("abc").digest == "ba7816bf8f01cfea414140de5dae2223b00361a396177a9cb410ff61f20015ad"
}

test "a file measures the same wherever its pieces are cut" (first: List<u8>, second: List<u8>) {
  var meter = Meter.new()
  meter.add(first)
  meter.add(second)
  expect meter.contents() == measure(first + second)
}

test "losing a third is sudden shrinkage, and less isn't" {
  expect loss_between(progress(300), progress(200)) == :shrank
  expect loss_between(progress(300), progress(201)) is none
}

test "a file that's empty or all filler is blank" {
  filler: u8 = each(0, 0xff, ' ', '\n')
  expect loss_between(progress(300), List.filled(each(0, 300, 900), filler)) == :blank
}

test "a file that keeps its size and its header can still be partly blank" {
  expect loss_between(progress(300), progress(16) + List.filled(284, u8(0))) == :partly_blank
  expect loss_between([1, 2, 3, 4], [0, 0, 0, 5]) is none
}

test "a file that was always blank has lost nothing" {
  expect loss_between([], []) is none and loss_between([0, 0], [0, 0]) is none
}
