// Two replicas, a cache, and an API that needs the cache and one of the replicas.
fn api_network() -> Network { Network { needs: [[], [], [], [[0, 1], [2]]] } }

fn api_health(first: Health, second: Health, cache: Health) -> Health {
  api_network().health([first, second, cache, :operational])[3]
}

expect api_health(:down, :operational, :operational) == :operational
expect api_health(:down, :slow, :operational) == :slow
expect api_health(:down, :down, :operational) == :down
expect api_health(:operational, :operational, :slow) == :slow
expect api_health(:slow, :slow, :down) == :down

// The share in the API of an incident that takes out the first replica.
fn api_share(second: Health, cache: Health) -> Health {
  network = api_network()
  health = network.health([:down, second, cache, :operational])
  network.share([:down, :operational, :operational, :operational], health)[3]
}

expect api_share(:operational, :operational) == :operational
expect api_share(:slow, :operational) == :slow
expect api_share(:down, :operational) == :down

test "a covered failure isn't blamed for another incident's outage" {
  expect api_share(:operational, :down) == :operational
}
