// Turns the log's months into dye baths.
import time { Date, DayNumber }
import ./logbook { Logbook }

// One calendar month. Its dye is the position, in the logbook, of the name that dominated it.
pub data Bath { first: DayNumber, last: DayNumber, dye: Size } where first <= last

// Baths follow one another. A month with no mentions is clear water, and isn't listed.
pub type Baths = List<Bath> where every i in 1..it.size { it[i - 1].last < it[i].first }

pub fn prepare(log: Logbook) -> Baths {
  var mentions = List<(DayNumber, Size)>()
  for subject, each_subject in log.subjects {
    for day in each_subject.days { mentions.push((day, subject)) }
  }

  mentions.sort()
  mentions.chunks_by(((day, _)) => Date.from_day_number(day).year_month()).map(run => {
    month = Date.from_day_number(run[0].0).year_month()
    Bath {
      first: month.first_day().day_number(),
      last: month.last_day().day_number(),
      dye: dominant(run.map(((_, subject)) => subject)),
    }
  })
}

// Returns the subject that's listed most often. Of several, it's the one that's listed last.
fn dominant(mentioned: [Size]) -> Size {
  require mentioned.size > 0

  claim mentioned.has(result)
  claim every rival: Size { times(mentioned, rival) <= times(mentioned, result) }

  var counts = Map<Size, Int>(), leader = mentioned[0], most = 0
  for at, subject in mentioned {
    invariant every rival: Size { (counts.get(rival) else 0) == times(mentioned[..at], rival) }
    invariant every rival: Size { times(mentioned[..at], rival) <= most }
    invariant most == times(mentioned[..at], leader) and mentioned.has(leader)

    count = (counts.get(subject) else 0) + 1
    counts[subject] = count
    if count >= most {
      leader = subject
      most = count
    }
  }

  leader
}

spec fn times(mentioned: [Size], subject: Size) -> Int {
  mentioned.count(other => other == subject)
}
