// All that the program remembers.
import random
import ./kitchen { Kitchen }

pub type App { pub kitchen: Kitchen }

pub fn App.new(seed: Int) -> App {
  var rng = random.new(seed)
  App { kitchen: Kitchen.new(edit rng) }
}
