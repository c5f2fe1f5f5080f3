// Invents a lighthouse keeper's final year, for when there's no log.
import random
import time { Date }
import ./logbook { Logbook, Mention }

// A stretch of the year, in days from the 1st of January, when a habit came round about every
// `rest` days.
data Spell { name: Text, from: Int, to: Int, rest: Int }

const last_day = 364

const spells: List<Spell> = [
  spell("Letters to Ada", 0, 66, rest: 2),
  spell("The lamp", 0, last_day, rest: 5),
  spell("The fiddle", 0, 40, rest: 6),
  spell("The fiddle", 85, 135, rest: 7),
  spell("Prayers", 0, 105, rest: 7),
  spell("Prayers", 300, last_day, rest: 4),
  spell("Shaving", 0, 170, rest: 5),
  spell("Shaving", 205, 225, rest: 8),
  spell("Shaving", 262, 275, rest: 8),
  spell("The cat", 0, 185, rest: 6),
  spell("The cat", 240, last_day, rest: 6),
  spell("The supply boat", 14, 318, rest: 9),
  spell("Chess with Tom", 20, 60, rest: 8),
  spell("Chess with Tom", 150, 208, rest: 2),
  spell("The garden", 68, 148, rest: 2),
  spell("The garden", 148, 180, rest: 7),
  spell("Whisky", 120, 135, rest: 7),
  spell("Whisky", 212, 270, rest: 2),
  spell("Voice in the fog", 235, 272, rest: 7),
  spell("Voice in the fog", 272, last_day, rest: 1),
]

fn spell(name: Str, from: Int, to: Int, rest: Int) -> Spell { Spell { name, from, to, rest } }

// The seed chooses the year and the exact days. The story stays the same.
pub fn final_year(seed: Int) -> Logbook {
  var rng = random.new(seed), mentions = List<Mention>()
  new_year = Date.of(rng.between(1880, 1935), 1, 1) else panic("every year has a 1st of January")
  for habit in spells {
    var day = drift(habit.from, edit rng)
    stop = drift(habit.to, edit rng)
    while day <= stop {
      mentions.push(Mention { day: new_year.day_number() + day, name: habit.name })
      day += rng.between(habit.rest - habit.rest / 2, habit.rest + habit.rest / 2)
    }
  }

  logbook.gather(mentions) catch _ { panic("the keeper wrote something") }
}

// Moves a day a little, unless it's at an end of the year.
fn drift(day: Int, edit rng: random.Rng) -> Int {
  if day == 0 or day == last_day { day } else { day + rng.between(-5, 5) }
}
