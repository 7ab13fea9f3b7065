import ./routine { Routine }
import ./shift { Booking }
import ./water { Temperature }

fn spent(pleasant: Size, too_cold: Size, too_hot: Size) -> Opinion {
  Opinion { guest: :frog, pleasant, too_cold, too_hot }
}

test "a guest judges each beat of their own tub's day" {
  booking = Booking { guest: :frog, slot: 5, routine: Routine { first: 1, open: 1, shut: 1 } }
  history: List<Temperature> = [27_000, 23_000, 31_000, 22_000, 10_000, 32_000]
  expect Opinion.of(Bather { booking, tub: 32_000, history }) == spent(3, 2, 1)
}

test "the verdict names the main trouble" {
  expect spent(95, 5, 0).verdict() == :delighted
  expect spent(94, 6, 0).verdict() == :content
  expect spent(80, 0, 20).verdict() == :content
  expect spent(79, 14, 7).verdict() == :chilled
  expect spent(79, 7, 14).verdict() == :cooked
  expect spent(79, 13, 8).verdict() == :seesawed
}

test "a delighted guest doesn't make up for a miserable one" {
  expect ducks([spent(100, 0, 0), spent(599, 401, 0)]) == 0
  expect ducks([spent(100, 0, 0), spent(60, 40, 0)]) == 1
  expect ducks([spent(80, 0, 20), spent(95, 5, 0)]) == 2
  expect ducks([spent(95, 0, 5), spent(95, 5, 0)]) == 3
}
