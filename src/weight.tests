import ./samples { long, short, small_ship }
import ./ship { Kg }

fn weighing(kg: Kg, stay: Stay) -> Stay { Stay { ..stay, kg } }

fn overweight(bay: Int, kg: Int) -> Violation {
  :overweight(Overweight { stack: Place { bay, row: 1 }, kg, max_kg: 50_000 })
}

test "a stack may reach its limit, but not pass it" {
  base = short("base", 1, 1)
  expect violations(small_ship(), [base, weighing(40_000, short("top", 1, 2))], 0) == []
  expect violations(small_ship(), [base, weighing(40_001, short("top", 1, 2))], 0)
    == [overweight(1, 50_001)]
}

test "each stack bears half of a long container, and half a kilogram counts" {
  expect violations(small_ship(), [weighing(100_000, long("a", 1, 1))], 0) == []
  expect violations(small_ship(), [weighing(100_001, long("a", 1, 1))], 0)
    == [overweight(1, 50_001), overweight(2, 50_001)]

  stays = [short("a", 1, 1), weighing(45_000, short("b", 2, 1)), weighing(20_000, long("c", 1, 2))]
  expect violations(small_ship(), stays, 0) == [overweight(2, 55_000)]
}

test "a container weighs only while it's aboard" {
  stays = [short("base", 1, 1, 0, 3), weighing(45_000, short("top", 1, 2, 1, 2))]
  expect violations(small_ship(), stays, each(0, 2)) == []
  expect violations(small_ship(), stays, 1) == [overweight(1, 55_000)]
}
