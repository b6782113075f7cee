import ./job_file
import ./job_text { example }
import ./mixing { Pour }

const white = 0
const blue = 1

fn day_pouring(pours: [(Int, Int)], batches: Size = 1) -> Day {
  supplies = pours.map(((stock, milliliters)) => Supply {
    color: 0,
    cells: 1,
    need: 1,
    kept: 0,
    batches,
    pours: [Pour { stock, milliliters }],
    left: batches * milliliters - 1,
  })

  Day { date: none, sections: [], supplies, thrown_out: [] }
}

test "adds up each stock over all the days, and buys none of one that isn't used" {
  days = [day_pouring([(white, 3000), (blue, 100), (white, 400)]), day_pouring([(white, 100)])]
  expect order_paint(job_file.parse(example), days) == [
    Purchase { poured: 3500, with_reserve: 3850, cans: 2 },
    Purchase { poured: 100, with_reserve: 110, cans: 1 },
    Purchase { poured: 0, with_reserve: 0, cans: 0 },
    Purchase { poured: 0, with_reserve: 0, cans: 0 },
  ]
}

test "counts the pours of every batch" {
  days = [day_pouring([(white, 1200)], batches: 3), day_pouring([(white, 100)])]
  expect order_paint(job_file.parse(example), days)[white]
    == Purchase { poured: 3700, with_reserve: 4070, cans: 2 }
}

test "a can that's exactly enough will do, and a fraction of a milliliter more takes another" {
  stock = Stock { name: "white", can_milliliters: 1010 }
  expect purchase_of(stock, 1000, 1).cans == 1
  expect purchase_of(Stock { ..stock, can_milliliters: 1011 }, 1001, 1).cans == 2
}
