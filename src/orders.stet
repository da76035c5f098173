// The menu, and who orders what.
import random
import ./ladle { Pressure }

// `pressure` is the one that spreads a ladleful to about this width, and `price` is in rupees.
pub table Width | centimeters: Size | pressure: Pressure | price: Size {
  small         | 24                | :light             | 40
  medium        | 28                | :steady            | 50
  large         | 32                | :firm              | 60
  giant         | 37                | :hard              | 80
}

pub table Crispness | shade: Size | praise: Str {
  soft              | 38          | "Just how my mother makes it."
  golden            | 54          | "Now that's one good spiral."
  crisp             | 70          | "Listen to it crackle!"
}

pub table Dish | title: Str        | width: Width | crispness: Crispness {
  kal          | "Kal dosa"        | :small       | :soft
  benne        | "Benne dosa"      | :small       | :golden
  home         | "Home-style dosa" | :medium      | :soft
  plain        | "Plain dosa"      | :medium      | :golden
  mysore       | "Mysore dosa"     | :medium      | :crisp
  coconut      | "Coconut dosa"    | :large       | :soft
  masala       | "Masala dosa"     | :large       | :golden
  ghee         | "Ghee roast"      | :large       | :crisp
  family       | "Family dosa"     | :giant       | :golden
  paper        | "Paper dosa"      | :giant       | :crisp
}

pub const customers_at_breakfast = 6
pub const customers_in_rush = 10

// In either game, customers are numbered from 0 in order of arrival. That's also the position of
// their order, and their place at the table.
pub type Customer = Int where 0 <= it < customers_in_rush

// `name` is the customer's.
pub data Order { name: Text, dish: Dish }

const customer_names: List<Text> = [
  "Meena", "Ravi", "Lakshmi", "Imran", "Kavya", "Joseph", "Anand", "Farah", "Selvi", "Gopal",
]

// The orders get harder, but not steadily, so the last cool patch seldom fits the next dosa.
const widths: List<Width> = [:medium, :small, :large, :medium, :large, :giant]

// No dish or customer comes twice.
pub fn breakfast(edit rng: random.Rng) -> List<Order> {
  claim result.size == customers_at_breakfast

  var names = copy customer_names, menu = Dish.all.map(dish => dish), orders = List<Order>()
  rng.shuffle(edit names)
  rng.shuffle(edit menu)
  for customer, width in widths {
    choice = menu.find_where(dish => dish.width == width) else panic("the menu is too short")
    orders.push(Order { name: names[customer], dish: menu.remove(choice) })
  }

  orders
}

// Every customer comes once, and every dish is ordered once.
pub fn rush_hour(edit rng: random.Rng) -> List<Order> {
  claim result.size == customers_in_rush

  var names = copy customer_names, menu = Dish.all.map(dish => dish)
  rng.shuffle(edit names)
  rng.shuffle(edit menu)
  List.filled_by(customers_in_rush, customer => Order {
    name: names[customer],
    dish: menu[customer],
  })
}
