import ./examples { leans_of }

test "each floor is drawn where it leaned" {
  expect draw(leans_of("LRLLR"), floor => floor.heading) == [
    `              +`,
    `          \_/=======\_/`,
    `            | :     |         Top`,
    `     \_/=========\_/`,
    `       |      :  |            Fourth`,
    `    \_/===========\_/`,
    `      |       :   |           You`,
    `       \_/=============\_/`,
    `         |    :        |      Second`,
    `  \_/===============\_/`,
    `    |         :     |         Ground`,
    `  ~~~~~~~~~~~~~~~~~~~~~~~~~`,
  ]
}

test "the pillar never moves, and stays indoors" (leans: Leans?) {
  lines = draw(leans, _ => "")
  for row in 2..=10 by 2 {
    expect lines[row].find(':') == pillar_column
    expect lines[row][..pillar_column].has('|') and lines[row][pillar_column..].has('|')
  }
}
