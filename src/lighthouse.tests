import ./baths
import ./cracks { Crack }
import ./lineup { Lineup }
import ./log_text

fn cracks_of(log: Logbook, name: Str) -> List<Crack> {
  subject = log.subjects.first_where(other => other.name == name) else panic("no such name")
  cracks.find(subject.days, log.first_day(), log.last_day(), 14)
}

test "every seed tells the story, within one year" (seed: Int) {
  log = final_year(seed)
  expect log.subjects.size == 11
  expect Date.from_day_number(log.first_day()).year == Date.from_day_number(log.last_day()).year
  expect cracks_of(log, "The lamp") == []
  expect cracks_of(log, "The cat").map(crack => crack.is_sealed) == [true]
  expect cracks_of(log, "Letters to Ada").map(crack => crack.is_sealed) == [false]

  dyes = baths.prepare(Lineup(log)).map(bath => log.subjects[bath.dye].name)
  expect dyes.size == 12
  expect dyes[0] == "Letters to Ada" and dyes[11] == "Voice in the fog"
}

test "the invented log reads back as itself" (seed: Int) {
  expect log_text.parse(log_text.write(final_year(seed))) == final_year(seed)
}

expect final_year(1) != final_year(2)
