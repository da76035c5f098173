// What a customer pays in a rush hour, in rupees.
import ./orders { Width }

pub data Payment { bill: Size = 0, tip: Size = 0 }

pub fn Payment.of(width: Width, stars: Size, seconds_left: Size) -> Payment {
  // Nobody pays more than the price, or tips for less than three stars.
  claim result.bill <= width.price and (stars == 3 or result.tip == 0)

  match stars {
    3 => Payment { bill: width.price, tip: seconds_left }
    2 => Payment { bill: width.price / 2 }
    else => Payment {}
  }
}

pub fn Payment.total(self) -> Int { @bill + @tip }
