import ./samples { long, short }

test "a box above one that leaves is moved, and one beneath or beside it isn't" {
  stays = [
    short("over", 1, 3),
    short("leaves", 1, 2, 0, 1),
    short("under", 1, 1),
    short("beside", 2, 3),
  ]
  expect extra_at(stays, 1) == ["over"]
  expect extra_at(stays, each(0, 2)) == []
}

test "boxes that leave together cost nothing" {
  expect extra_at([short("a", 1, 1, 0, 1), short("b", 1, 2, 0, 1)], 1) == []
}

test "a box that's loaded at the port goes on after the unloading" {
  expect extra_at([short("leaves", 1, 1, 0, 1), short("new", 1, 2, 1, 2)], 1) == []
}

test "a box that blocks several counts once" {
  leaving = [
    short("a", 1, 1, 0, 1),
    short("b", 1, 2, 0, 1),
    short("c", 2, 1, 0, 1),
    short("d", 2, 2, 0, 1),
  ]
  expect extra_at(leaving + [long("lid", 1, 3)], 1) == ["lid"]
}

test "moving a long box means moving what's on its other end" {
  stays = [
    short("rider", 2, 3),
    long("lid", 1, 2),
    short("leaves", 1, 1, 0, 1),
    short("stays", 2, 1),
  ]
  expect extra_at(stays, 1) == ["rider", "lid"]
}

test "a box counts again at each port where it's in the way" {
  stays = [short("a", 1, 1, 0, 1), short("b", 1, 1, 1, 2), short("lid", 1, 2, 0, 3)]
  expect extra_at(stays, each(1, 2)) == ["lid"]
}
