test "a listing that's cut short changes no stand-in, and can begin again" {
  config = Config { fields: Map(), reviewers: Map() }
  hosts = List.filled_by(12, i => "x".repeat(60_000) + "{i}.internal")
  var names = Names()
  for host in hosts { names.declare(host) }

  expect names.list(["internal"], 0) is not none
  expect names.domains.is_empty()

  names.declare("late.internal")
  var next: u32? = 0
  while next is some(start) { next = names.list(["internal"], start) }
  for host in hosts + ["late.internal"] {
    expect names.split(:address, host, config) == [:name(host)]
  }

  expect names.split(:address, "new.internal", config) is [:internal(_)]
}
