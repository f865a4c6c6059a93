// What fill and the road's layers weigh.
import ./survey { Hundredths }

// In tonnes for each packed cubic meter.
pub type Density = Hundredths where 1 <= it <= 3, "Enter a weight from 1 to 3 tonnes."

// Gravel is sold by weight. This rounds up, so that an order isn't short.
pub fn tonnes(packed: Int, density: Density) -> Int {
  claim (result - 1) * 100 < packed * density.units <= result * 100

  (packed * density.units).ceil_div(100)
}

expect tonnes(1000, 2.1) == 2100
expect tonnes(1, 2.1) == 3
