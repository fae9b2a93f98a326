import ./solver { Model }

fn cut_off(links: Str, setting: [Opening]) -> List<Bool> {
  network = Model.load("reservoir r 50\nnode a 0 0 99\nnode b 0 0 99\n{links}").network()
  find_cut_off(network, setting)
}

test "water passes either way through a pipe, and through a valve that's open at all" {
  links = "valve v {each("r a", "a r")} 100 2 0 100 5 50\npipe p {each("a b", "b a")} 10 100 100"
  expect cut_off(links, [each(1, 100)]) == [false, false]
  expect cut_off(links, [0]) == [true, true]
}

test "water passes only forwards through a pump" {
  expect cut_off("pump p r a 10 30 75\npump q a b 10 30 75", []) == [false, false]
  expect cut_off("pump p r a 10 30 75\npump q b a 10 30 75", []) == [false, true]
  expect cut_off("pump p a r 10 30 75\npump q a b 10 30 75", []) == [true, true]
}

test "pumps in a ring don't supply each other" {
  expect cut_off("valve v r a 100 2 0 100 5 50\npump p a b 10 30 75\npump q b a 10 30 75", [0])
    == [true, true]
}

test "any reservoir will do" {
  links = "reservoir s 9\nvalve v r a 100 2 0 100 5 50\nvalve w s b 100 2 0 100 5 50"
  expect cut_off(links, [0, 50]) == [true, false]
  expect cut_off(links + "\npipe p a b 10 100 100", [0, 50]) == [false, false]
}
