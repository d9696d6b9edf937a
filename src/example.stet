// A triangle to try the program on: the figures of Taylor and Ashe (1983), given recent years.
import ./money { Money }
import ./triangle { Cell, Triangle }

const first_year = 2016

const payments: List<List<Int>> = [
  [357848, 766940, 610542, 482940, 527326, 574398, 146342, 139950, 227229, 67948],
  [352118, 884021, 933894, 1183289, 445745, 320996, 527804, 266172, 425046],
  [290507, 1001799, 926219, 1016654, 750816, 146923, 495992, 280405],
  [310608, 1108250, 776189, 1562400, 272482, 352053, 206286],
  [443160, 693190, 991983, 769488, 504851, 470639],
  [396132, 937085, 847498, 805037, 705960],
  [440832, 847631, 1131398, 1063269],
  [359480, 1061648, 1443370],
  [376686, 986608],
  [344014],
]

pub fn taylor_ashe() -> Triangle {
  var paid = Triangle.new(first_year, first_year + payments.size - 1)
  for index, row in payments {
    for age, payment in row {
      paid.enter(Cell { year: first_year + index, age }, :yearly, Money(payment))
    }
  }

  paid
}
