// The text that commands print.
import printf
import ./forecast { Forecast, Plan }
import ./layout { Layout }
import ./records { Findings, Records }

pub fn shape(layout: Layout) -> Text {
  pages = layout.geometry.page_count()
  "card: {pages} pages of {layout.geometry.page_size} bytes in {layout.group_count()} groups\n"
    + "journal: groups 0-{layout.journal_groups - 1}\n"
    + "largest record: {layout.sure_pages} pages\n"
}

// One line for each record, so a byte that could break the line is replaced.
pub fn listing(stored: Records) -> Text {
  var text = ""
  for key in stored.keys() {
    value = stored.get(key) else panic("a listed key has a value")
    text.add("{key} {printf.replace_control_chars(value.utf8_lossy())}\n")
  }

  text
}

pub fn findings(found: Findings) -> Text {
  var text = ""
  if found.is_cut_short { text.add("file cut short\n") }
  if found.losses.is_journal_damaged { text.add("journal damaged: recent commits may be lost\n") }
  for group, count in found.losses.unreadable {
    if count > 0 { text.add("unreadable pages in group {group}: {count}\n") }
  }

  for key in found.broken { text.add("broken: {key}\n") }
  text + "whole records: {found.whole.size}\n"
}

// One line for each group that's in use, with its pages' write counts and a dot for a free page.
pub fn write_counts(now: Forecast) -> Text {
  var text = ""
  for group, counts in now.counts {
    if now.pages_in(group) == 0 { continue }
    cells = counts.map(count => if count?.writes is some(writes) { "{writes}" } else { "." })
    text.add("group {group}: {cells.join(" ")}\n")
  }

  text
}

pub fn regrouping(plan: Plan, is_dry_run: Bool) -> Text {
  if plan.steps.is_empty() {
    return "nothing to move: no regrouping was found that saves more copies than it costs\n"
  }

  count = plan.steps.sum(step => step.size)
  swaps = if count == 1 { "1 swap" } else { "{count} swaps" }
  "{if is_dry_run { "would make" } else { "made" }} {swaps}, for at most {plan.cost} page copies\n"
    + "bystander copies if the recorded writes are repeated: "
    + "{plan.copies_before} before, {plan.copies_after} after\n"
    + "predicted saving: {plan.copies_before - plan.copies_after - plan.cost} copies\n"
}

pub fn stats(stored: Records) -> Text {
  totals = stored.pager.totals
  free = stored.free_page_count()
  if_unmoved = stored.pager.copies_if_unmoved()
  saved = if_unmoved - totals.bystander_copies - totals.moved_pages
  shape(stored.pager.layout)
    + "records: {stored.count()}\n"
    + "pages in use: {stored.pager.places.size - free}\n"
    + "pages free: {free}\n"
    + "pages in the journal: {stored.pager.journaled_count()}\n"
    + "commits: {totals.commits}\n"
    + "bystander copies: {totals.bystander_copies}\n"
    + "bystander copies had no page moved: {if_unmoved}\n"
    + "pages moved: {totals.moved_pages}\n"
    + "copies saved by regrouping: {saved}\n"
}
