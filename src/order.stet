// Works out the cans to buy. It adds up the mixing lists as they're printed, and not the wall's
// area, so the order also covers what rounding adds to each batch.
import ./job { Job, Percent, Stock }
import ./mixing { Day, Supply }

// What's needed of one stock paint. The first two are in milliliters.
pub data Purchase { poured: Size, with_reserve: Int, cans: Int }

spec fn poured_in(days: [Day], stock: Int) -> Int {
  days.sum(day => day.supplies.sum(supply => poured_for(supply, stock)))
}

spec fn poured_for(supply: Supply, stock: Int) -> Int {
  supply.pours.sum(pour => if pour.stock == stock { supply.batches * pour.milliliters } else { 0 })
}

spec fn is_enough(milliliters: Int, poured: Int, reserve: Percent) -> Bool {
  100 * milliliters >= (100 + reserve) * poured
}

// Returns a purchase for each of the job's stocks, in the same order.
pub fn order_paint(job: Job, days: [Day]) -> List<Purchase> {
  claim result.size == job.stocks.size
  claim every i, purchase in result { purchase.poured == poured_in(days, i) }

  // The figure with the reserve is the least whole number of milliliters that's enough.
  claim every purchase in result {
    is_enough(purchase.with_reserve, purchase.poured, job.reserve_percent)
      and not is_enough(purchase.with_reserve - 1, purchase.poured, job.reserve_percent)
  }

  // No stock runs dry, and nobody reads that they need more than the cans on the same line hold.
  claim every i, stock in job.stocks {
    result[i].poured <= result[i].with_reserve <= result[i].cans * stock.can_milliliters
  }

  // The cans cover the mixing lists and the reserve, and one can fewer wouldn't.
  claim every i, stock in job.stocks {
    is_enough(result[i].cans * stock.can_milliliters, poured_in(days, i), job.reserve_percent)
  }

  claim every i, stock in job.stocks {
    not is_enough(
      (result[i].cans - 1) * stock.can_milliliters,
      poured_in(days, i),
      job.reserve_percent,
    )
  }

  totals = poured_by_stock(days, job.stocks.size)
  List.filled_by(job.stocks.size, i => purchase_of(job.stocks[i], totals[i], job.reserve_percent))
}

fn poured_by_stock(days: [Day], stock_count: Size) -> List<Size> {
  claim result.size == stock_count
  claim every stock, poured in result { poured == poured_in(days, stock) }

  var totals = List.filled(stock_count, Size(0))
  for i, day in days {
    for j, supply in day.supplies {
      invariant every stock, poured in totals {
        poured
          == poured_in(days[..i], stock) + day.supplies[..j].sum(done => poured_for(done, stock))
      }

      add_pours(supply, edit totals)
    }
  }

  totals
}

fn add_pours(supply: Supply, edit totals: [Size]) {
  claim every stock, poured in totals { poured == (old totals)[stock] + poured_for(supply, stock) }

  for pour in supply.pours { totals[pour.stock] += supply.batches * pour.milliliters }
}

fn purchase_of(stock: Stock, poured: Size, reserve: Percent) -> Purchase {
  with_reserve = Int((i128(poured) * (100 + reserve) + 99) / 100)
  Purchase { poured, with_reserve, cans: with_reserve.ceil_div(stock.can_milliliters) }
}
