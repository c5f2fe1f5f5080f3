// A printed log reads back as the same mentions.
import /src/log_text { parse, write }
import /src/logbook { Mention, gather }
import ./helpers { names_of_up_to, reread }

test "a name that looks like a time or a separator is kept by its quotes" {
  line = each(`2026-01-02 "10:15 train"`, `2026-01-02 ", and so on"`, `2026-01-02 """Bo"""`)
  expect reread(line) == "{line}\n"
}

test "a printed log reads back as itself" (name: Text) {
  log = parse("2026-01-02 {name}") catch _ { return }
  expect parse(write(log)) == log
}

test "a printed log reads back as the same mentions, however like a time a name is" {
  for name in names_of_up_to(5) {
    log = gather([Mention { day: 0, name }])
    expect parse(write(log)) == log
  }
}
