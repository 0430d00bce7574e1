// Two programs that use the package: a review tool that prints changed lines, and a list view that
// works out which rows to update.
import myers

const old_recipe = """
  Pancakes
  2 eggs
  200 g flour
  300 ml milk
  Whisk everything.
  Rest for an hour.
  Heat the pan.
  Fry both sides.
  """

const new_recipe = """
  PANCAKES
  3 eggs
  200 g flour
  300 ml milk
  Whisk everything.
  Rest for an hour.
  Heat the pan.
  Fry both sides.
  Serve with lemon.
  """

table mark(action: myers.Action) -> Str {
  :keep   => " "
  :delete => "-"
  :insert => "+"
}

// Prints the lines that differ in more than their case, with one line of context.
fn print_review(before: Str, after: Str) {
  script = myers.diff(before.lines(), after.lines(), (a, b) => a.equals_no_case_ascii(b))
  for hunk in script.hunks(1) {
    Console.print("@@ old line {hunk.before_at + 1}, new line {hunk.after_at + 1} @@")
    for run in hunk.runs {
      for line in run.items { Console.print("{mark(run.action)}{line}") }
    }
  }
}

data Task { id: Int, title: Text }

// Prints the updates that take a view from one list to another. When the runs are taken in order,
// the rows above each are already up to date, so `after_at` is its position in the view.
fn print_updates(shown: [Task], wanted: [Task]) {
  for run in myers.diff(shown, wanted, (a, b) => a.id == b.id).runs {
    for offset, task in run.items {
      row = run.after_at + offset
      match run.action {
        :delete => Console.print("remove row {run.after_at}: {task.title}")
        :insert => Console.print("insert row {row}: {task.title}")
        :keep => if task != wanted[row] { Console.print("redraw row {row}: {wanted[row].title}") }
      }
    }
  }
}

fn main() {
  print_review(old_recipe, new_recipe)
  Console.print("")
  print_updates(
    [Task { id: 1, title: "Shop" }, Task { id: 2, title: "Cook" }, Task { id: 3, title: "Eat" }],
    [Task { id: 2, title: "Cook" }, Task { id: 3, title: "Feast" }, Task { id: 4, title: "Nap" }],
  )
}
