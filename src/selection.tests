import ./samples { star }

// test/run.sh checks the warnings themselves, which take a large network.
test "only a balanced set that won't be changed is warned of before it's picked" {
  network = star(100)
  balanced = Plan { source: :picked(:balanced, 5, 2) }
  expect balanced.preview(network) == landmarks.pick(network, :random, 5, 2)

  other = each(
    Plan { ..balanced, added: [1] },
    Plan { ..balanced, dropped: [0] },
    Plan { source: :picked(:random, 5, 2) },
    Plan { source: :picked(:hubs, 5, 2) },
    Plan { source: :named([0]) },
  )

  expect other.preview(network) is none
}
