// Reads a journal, which has one JSON object on each line, and replays it into a Book.
import format
import json { Json }
import time { Date }
import ./book { Book }
import ./event { Event, Grant }
import ./territory { Name, Territory }

data Entry { date: Date, right: Name, event: format.Flat<Event> }

Entry is Json

data Line { number: Int, entry: Entry }

// The line that stopped a replay, counted from 1, and what's wrong with it.
pub data BadLine { number: Int, message: Text }

pub data LaterGrant { date: Date, right: Name, grant: Grant }

// The book as it stood after a day's entries, and the grants that come after them, in date order.
pub data Snapshot { book: Book, later_grants: List<LaterGrant> }

pub fn Snapshot.next_grant(self, territory: Territory) -> LaterGrant? {
  @later_grants.first_where(later => {
    Territory(later.grant.country, later.grant.product_line) == territory
  })
}

pub fn replay(journal: Str, day: Date) -> Book { snapshot(journal, day).book }

// Entries are taken by date, and those of one date in the order of their lines, so one that was
// forgotten can be added at the end. Those after `day` don't affect the book, but they still have
// to be valid.
pub fn snapshot(journal: Str, day: Date) -> Snapshot {
  var lines = parse(journal)
  lines.sort_by(line => line.entry.date)
  first_later = lines.partition_point(line => line.entry.date <= day)

  var book = Book.new(min(day, lines.first()?.entry.date else day))
  record_all(edit book, lines[..first_later])
  book.advance_to(day)

  var later = copy book
  record_all(edit later, lines[first_later..])

  later_grants = lines[first_later..].filter_map(line => {
    :grant(grant) = line.entry.event.value else return none
    LaterGrant { date: line.entry.date, right: line.entry.right, grant }
  })

  Snapshot { book, later_grants }
}

fn parse(journal: Str) -> List<Line> {
  var lines = List<Line>()
  for index, text in journal.lines() {
    if text.is_blank() { continue }
    number = index + 1
    entry = json.decode_strict<Entry>(text) catch e {
      // The decoder sees one line at a time, so a line number of its own would be wrong.
      fail BadLine { number, message: "{e}".trim_prefix("line 1: ") }
    }

    lines.push(Line { number, entry })
  }

  lines
}

fn record_all(edit book: Book, lines: [Line]) {
  for line in lines {
    if book.today < line.entry.date { book.advance_to(line.entry.date) }
    book.record(line.entry.right, line.entry.event.value) catch refusal {
      fail BadLine { number: line.number, message: refusal.message() }
    }
  }
}
