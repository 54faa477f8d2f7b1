test "each part of a path is one piece" {
  endpoint = Endpoint { address: :v6(0, 1), port: 22 }
  expect split_path(`/..\[::1]:22/0::1`) == [
    :plain(""),
    :plain("/"),
    :plain(".."),
    :plain(`\`),
    :endpoint(endpoint),
    :plain("/"),
    :name("0::1"),
  ]
}
