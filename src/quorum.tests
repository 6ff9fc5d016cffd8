fn sizes(size: ReplicaCount) -> (Int, Int) {
  cluster = Cluster { size }
  (cluster.majority(), cluster.large_quorum())
}

test sizes {
  1 => (1, 1)
  3 => (2, 3)
  4 => (3, 3)
  5 => (3, 4)
  7 => (4, 6)
  9 => (5, 7)
}

const five = Cluster { size: 5 }

fn at(place: Place, view: View = 0) -> Filing? { Filing { view, place } }

test "a large quorum that agrees on the place gives a quick receipt" {
  expect five.judge([at(2), at(2), none, at(2), at(2)]) == :quick(0, :same_place(4, 2))
  expect five.judge([at(0), at(0, 6), at(0, 6), at(0, 6), at(0, 6)]) == :quick(6, :same_place(4, 0))
}

test "if the places differ, it takes every replica" {
  expect five.judge([at(0), at(1), at(0), at(1), none]) == :short(:places_differ)
  expect five.judge([at(0), at(1), at(0), at(1), at(2)]) == :quick(0, :every_replica)
}

test "a bare majority isn't enough" {
  expect five.judge([at(0), at(0), at(0), none, none]) == :short(:too_few(3))
  expect five.judge([none, none, none, none, none]) == :short(:too_few(0))
}

test "the leader has to be in the quorum" {
  expect five.judge([none, at(0), at(0), at(0), at(0)]) == :short(:leader_silent)
}

test "filings from different views don't add up" {
  expect five.judge([at(0), at(0, 1), at(0, 1), at(0), at(0)]) == :short(:views_differ)
}
