// Times a review tool's and a list view's work. Only the package's calls are timed, and not making
// their input. Each line ends with a checksum of the answers, to compare one build with another.
import myers
import random

// Lines that a source file has many times. Half of them are blank.
const repeated: List<Text> = [
  "",
  "",
  "",
  "",
  "",
  "",
  "}",
  "  }",
  "    }",
  `  } else {`,
  "    return none",
  "      continue",
]

const words: List<Text> = [
  "count", "items", "result", "if", "for", "self.", "(", ")", " = ", ", ", "name", "index", " + ",
  "value", "buffer", "size", "_at", "next", " ", "error", "node", "[i]", "total", "path",
]

fn any_line(edit rng: random.Rng) -> Text {
  if rng.below(5) == 0 { return repeated[rng.below(repeated.size)] }
  var line = "  ".repeat(rng.below(4))
  size = 18 + rng.below(45)
  while line.size < size { line.add(words[rng.below(words.size)]) }
  line
}

fn any_lines(edit rng: random.Rng, count: Size) -> Text {
  var text = ""
  for _ in 0..count { text.add("{any_line(edit rng)}\n") }
  text
}

// Inserts, deletes or replaces blocks of 1 to 20 lines.
fn with_blocks(edit rng: random.Rng, lines: [Str], blocks: Size) -> Text {
  starts = List.filled_by(blocks, _ => rng.below(lines.size)).sorted()
  var text = "", at = 0
  for start in starts {
    for line in lines[at..max(at, start)] { text.add("{line}\n") }
    at = max(at, start)
    kind = rng.below(3)
    if kind != 0 { at = min(lines.size, at + 1 + rng.below(20)) }
    if kind != 1 { text.add(any_lines(edit rng, 1 + rng.below(20))) }
  }

  for line in lines[at..] { text.add("{line}\n") }
  text
}

type Tally { time: Duration = 0s, edits: Int = 0, checksum: u64 = 0 }

fn Tally.add_runs<T>(edit self, runs: [myers.Run<T>]) {
  for run in runs {
    if run.action is not :keep { @edits += run.items.size }
    for number in [Int(run.action), run.before_at, run.after_at, run.items.size] {
      @checksum = @checksum *% 1_000_003 +% u64(number)
    }
  }
}

fn Tally.print(self, title: Str) {
  Console.print("{title}: {@time.ms()} ms, {@edits} edits, checksum {@checksum}")
}

fn review(edit tally: Tally, before: [Str], after: [Str]) {
  start = Clock.monotonic()
  hunks = myers.diff(before, after, (a, b) => a == b).hunks(3)
  tally.time += Clock.monotonic() - start
  for hunk in hunks { tally.add_runs(hunk.runs) }
}

fn review_edited(edit tally: Tally, edit rng: random.Rng, size: Size, blocks: Size) {
  text = any_lines(edit rng, size)
  before = text.lines()
  review(edit tally, before, with_blocks(edit rng, before, blocks).lines())
}

data Row { id: Int, title: Text, score: Int }

fn new_row(id: Int) -> Row { Row { id, title: "The title of row {id}", score: id % 100 } }

// Inserts, removes or moves 1% of the rows.
fn with_updates(edit rng: random.Rng, rows: [Row], edit next_id: Int) -> List<Row> {
  var order = List.filled_by(rows.size, i => rows[i].id)
  for _ in 0..rows.size / 100 {
    kind = rng.below(3)
    next_id += 1
    id = if kind == 0 { next_id } else { order.remove(rng.below(order.size)) }
    if kind != 1 { order.insert(rng.below(order.size + 1), id) }
  }

  order.map(id => new_row(id))
}

fn refresh_list(edit tally: Tally, edit rng: random.Rng) {
  var shown = List.filled_by(50_000, id => new_row(id)), next_id = 50_000
  for _ in 0..100 {
    wanted = with_updates(edit rng, shown, edit next_id)
    start = Clock.monotonic()
    script = myers.diff(shown, wanted, (a, b) => a.id == b.id)
    applied = script.apply(shown)
    tally.time += Clock.monotonic() - start
    tally.add_runs(script.runs)
    if applied != wanted { panic("the diff doesn't give the second list") }
    shown = applied
  }
}

// The one argument, if there is one, is how many times to repeat the work.
fn main() {
  rounds = Env.args().first()?.to_int() else 1
  var rng = random.new(1)
  var files = Tally {}, long = Tally {}, rewritten = Tally {}, list = Tally {}
  for _ in 0..rounds {
    for _ in 0..2000 {
      size = 100 + rng.below(4901)
      blocks = 1 + rng.below(50)
      review_edited(edit files, edit rng, size, blocks)
    }

    for _ in 0..2 { review_edited(edit long, edit rng, 100_000, 2000) }
    old_text = any_lines(edit rng, 10_000)
    review(edit rewritten, old_text.lines(), any_lines(edit rng, 10_000).lines())
    refresh_list(edit list, edit rng)
  }

  files.print("2,000 files")
  long.print("2 long files")
  rewritten.print("a rewritten file")
  list.print("100 refreshes")
  Console.print("in all: {(files.time + long.time + rewritten.time + list.time).ms()} ms")
}
