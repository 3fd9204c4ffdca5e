import ./quota

// The listener gives half of the memory to connections.
test "the 2 GB that README.md asks for has room for a run's subscribers and 20 other clients" {
  expect 2_000_000_000 / 2 / options.memory_per_connection >= quota.per_run.subscribers + 20
}

// The size of a run is limited, but any limit on time would be too short for some machine.
test "no command is stopped for the time that it takes" {
  expect options.limits.for_server().cpu.limit() == forever
}
