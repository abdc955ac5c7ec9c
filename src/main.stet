// The command that drives the engine. Each run opens the card, does one thing, and exits.
import cli
import io
import system
import ./backlog
import ./card { Card }
import ./card_file { Access }
import ./geometry
import ./journal
import ./label { Label }
import ./layout
import ./pager
import ./permissions
import ./power
import ./records { Change, Findings, Key, Records }
import ./report
import ./script
import ./wear

// The claims on these functions cover every write and every move, since nothing else makes one.
claim never uses card.write except [
  pager.format,
  journal.Journal.append,
  journal.Journal.restart,
  journal.Journal.wipe,
  pager.Pager.write_home,
]

claim never uses Card.write except [card.write]
claim never uses backlog.Backlog.add except [pager.recover, pager.Pager.save]
claim never uses journal.Journal.append except [pager.Pager.save]
claim never uses journal.Journal.restart except [pager.format, pager.Pager.checkpoint]
claim never uses journal.Journal.wipe except [pager.Pager.wipe]

claim never uses pager.Pager.save except [
  pager.Pager.commit,
  pager.Pager.save_bystanders,
  pager.Pager.move_pages,
]

claim never uses pager.Pager.write_home except [pager.Pager.checkpoint]
claim never uses pager.Pager.move_pages except [pager.Pager.regroup]

// Keeps records on a simulated memory card, where a power cut can scramble a whole group of pages.
data Options {
  card: cli.File,
  cut_power_at: power.WriteNumber?,  // scramble the whole group of this run's Nth write, and stop
  bad_groups: List<Int>,             // read group G of CARD as scrambled, without changing it
  command: Command,
}
  where bad_groups.is_empty() or command.access() is :read_only,
    "--bad-group can't be used with a command that writes to CARD"

type Command =
  | format(groups: cli.File, FormatOptions)  // make a new card from a description of its groups
  | put(key: Key, value: cli.AnyText)  // add or replace a record
  | get(key: Key)  // print a record's value
  | delete(key: Key)  // remove a record
  | list  // print every record
  | apply(script: cli.File?)  // make the changes in a script, or in standard input
  | checkpoint  // write the journal's pages home, and empty it
  | regroup(RegroupOptions)  // move often-written pages together, if that saves copying
  | map  // print each group's write counts
  | stats  // print the copying that was done, and what regrouping has saved
  | check  // print what's damaged, and how many records are whole
  | copy(new: cli.File, groups: cli.File?, CopyOptions)  // make a new card with the same records
  | wipe  // remove every trace of deleted records and replaced values from the card's file

data FormatOptions {
  journal: Int?,  // how many groups the journal gets (by default an eighth, from 6 to 128)
}

data CopyOptions {
  journal: Int?,  // how many groups the journal gets (without GROUPS, by default as many as CARD's)
  rescue: Bool,   // if CARD is damaged, copy just its whole records
}

data RegroupOptions {
  dry_run: Bool,  // only say what it would save
}

Options is cli.Cli {
  card as "CARD",
  cut_power_at as "--cut-power-at N",
  bad_groups as "--bad-group G",
  command as "COMMAND"
}

FormatOptions is cli.Cli { journal as "--journal N" }
CopyOptions is cli.Cli { journal as "--journal N" }
RegroupOptions is cli.Cli

// What a command does to CARD. A copy writes only to its new card.
fn Command.access(self) -> Access {
  match self {
    :get(_) | :list | :map | :stats | :check | :copy(_, _, _) => :read_only
    :regroup(chosen) => if chosen.dry_run { :read_only } else { :read_write }
    :format(_, _) | :put(_, _) | :delete(_) | :apply(_) | :checkpoint | :wipe => :read_write
  }
}

data NoSuchRecord { key: Text }
data NeedsRescue {}
data CutShort {}

fn apply(edit stored: Records, commits: [script.Commit]) {
  for commit in commits {
    stored.commit(commit.changes) catch failure {
      io.print_error("neighbors: stopped at line {commit.line}, with all before it committed")
      fail failure
    }
  }
}

fn read_script(file: cli.File?) -> List<script.Commit> {
  script.parse(io.reader_or_stdin(file?.path()).read_all())
}

// Returns what to print. `commits` is the script of an `apply`.
fn answer(edit stored: Records, command: Command, commits: [script.Commit]) -> List<u8> {
  claim if command.access() is :read_only { card.write never called }

  match command {
    :put(key, value) => stored.commit([Change { key, value: system.raw_name_bytes(value.text()) }])
    :get(key) => return concat([stored.get(key) else fail NoSuchRecord { key }, "\n"])
    :delete(key) => {
      if not stored.has(key) { fail NoSuchRecord { key } }
      stored.commit([Change { key, value: none }])
    }
    :list => return report.listing(stored).into_bytes()
    :apply(_) => apply(edit stored, commits)
    :checkpoint => stored.checkpoint()
    :regroup(chosen) => {
      plan = if chosen.dry_run { stored.plan_regrouping() } else { stored.regroup() }
      return report.regrouping(plan, chosen.dry_run).into_bytes()
    }
    :map => return report.write_counts(stored.forecast()).into_bytes()
    :stats => return report.stats(stored).into_bytes()
    :wipe => stored.wipe()
    :format(_, _) | :check | :copy(_, _, _) => panic("`run` doesn't open the records for these")
  }

  []
}

// Runs a command that needs the records of a sound card, and returns what to print.
fn serve(options: Options) -> List<u8> {
  // Opening the card doesn't write either, whether through the engine or straight to its file.
  claim if options.command.access() is :read_only {
    card.write never called and io.File.write_at never called
  }

  // A file that's cut short is refused, and left as it is.
  claim before records.open(_) {
    any card_file.open(_, _) returned opened { not opened.is_cut_short() }
  }

  claim if fails CutShort(_) { io.File.write_at never called }

  // The whole script is read first, so that a mistake in it changes nothing, and so that no other
  // run has to wait while it arrives.
  commits = if options.command is :apply(source) { read_script(source) } else { [] }

  var file = card_file.open(options.card.path(), options.command.access())
  described = copy file.label.layout
  worn = wear.Worn.new(described.geometry, options.bad_groups)
  if file.is_cut_short() { fail CutShort {} }
  supply = power.Supply.new(described.geometry, options.cut_power_at)
  with Card = edit file, Card = worn, Card = take supply {
    var stored = records.open(described)
    answer(edit stored, options.command, commits)
  }
}

data Examined { description: Text, journal_groups: Int, found: Findings, file: io.File }

// Reads all that a card has, even if it's damaged.
fn examine(path: Path, bad_groups: [Int]) -> Examined {
  claim card.write never called and io.File.write_at never called

  var file = card_file.open(path, :read_only)
  description = copy file.label.description
  described = copy file.label.layout
  is_cut_short = file.is_cut_short()
  found = with Card = edit file, Card = wear.Worn.new(described.geometry, bad_groups) {
    records.examine(described, is_cut_short)
  }

  Examined { description, journal_groups: described.journal_groups, found, file: file.end_turn() }
}

fn print(bytes: [u8]) { io.with_stdout(add => add(bytes)) }

// Returns the exit code.
fn check(path: Path, bad_groups: [Int]) -> u8 {
  Examined { found, .. } = examine(path, bad_groups)
  print(report.findings(found))
  if found.is_sound { 0 } else { Exit.damaged.code }
}

// Makes a card whose first pages have these contents, and prints its shape. A copy also gets the
// permissions of its `source`, and prints what was found there.
fn make_card(
  path: Path,
  new_label: Label,
  cut_at: power.WriteNumber?,
  contents: [List<u8>] = [],
  source: read Examined? = none,
) {
  chosen = new_label.layout
  card_file.create(path, new_label, source?.file, (edit file) => {
    with Card = edit file, Card = power.Supply.new(chosen.geometry, cut_at) {
      pager.format(chosen, contents)
    }

    findings = if source is some(examined) { report.findings(examined.found) } else { "" }
    io.write_stdout(report.shape(chosen) + findings)
  })
}

fn copy_card(options: Options, new: Path, groups: Path?, wanted: CopyOptions) {
  // The old card is only examined, and `create` never opens a file that exists.
  claim never uses files except [examine, io.read_text, card_file.create, Card]
  claim before card_file.create(_, _, _, _) {
    wanted.rescue or any examine(_, _) returned source { source.found.is_sound }
  }

  given: Text? = if groups is some(path) { io.read_text(path) } else { none }
  source = examine(options.card.path(), options.bad_groups)
  default_journal: Int? = if given is none { source.journal_groups } else { none }
  new_label = Label.new(given else source.description, wanted.journal else default_journal)
  if not source.found.is_sound and not wanted.rescue { fail NeedsRescue {} }

  contents = records.pack(new_label.layout, source.found.whole)
  make_card(new, new_label, options.cut_power_at, contents, source)
}

// Returns the exit code.
fn run(options: Options) -> u8 {
  // Nothing can fail once a new card has been kept, so its report is printed inside `create`.
  claim if card_file.create returned _ { succeeds and result == 0 }

  path = options.card.path()
  match options.command {
    :format(groups, wanted) =>
      make_card(path, Label.new(io.read_text(groups.path()), wanted.journal), options.cut_power_at)
    :check => return check(path, options.bad_groups)
    :copy(new, groups, wanted) => copy_card(options, new.path(), groups?.path(), wanted)
    else => print(serve(options))
  }

  0
}

table Exit  | code: u8 {
  refused   | 1
  unusable  | 2
  power_cut | 3
  damaged   | 4
}

fn stop(exit: Exit, message: LogLine) -> u8 { io.report(exit.code, "neighbors: {message}") }

fn main() -> u8 {
  options = cli.read<Options>("neighbors") catch e { return cli.report(e) }
  run(options) catch failure {
    return match failure {
      NoSuchRecord(e) => stop(:refused, "there's no record {e.key}")
      records.Refusal(e) => stop(:refused, "{e}")
      records.Unfit(e) => stop(
        :refused,
        "the record {system.unquoted_line(e.key)} doesn't fit the new card: {e.refusal}",
      )
      pager.TooLarge(_) => stop(:refused, "the commit and its bystanders don't fit in the journal")
      geometry.Mistake(e) => stop(:unusable, "{e}")
      script.Mistake(e) => stop(:unusable, "line {e.line}: {e.problem.message}")
      script.NotText(_) => stop(:unusable, "the script isn't UTF-8")
      layout.Misfit(e) => stop(:unusable, "{e} (see --journal)")
      wear.NoSuchGroup(e) => stop(:unusable, "the card has no group {e.group}")
      io.Error(e) => stop(:unusable, "{e}")
      permissions.TooOpen(_) =>
        stop(:unusable, "the new card's disk would let in users whom {options.card} keeps out")
      label.NotACard(_) => stop(:unusable, "{options.card} isn't a whole card")
      card.Fault(:broken(reason)) => stop(:unusable, "{system.unquoted_line(reason)}")
      card.Fault(:power_cut(group)) =>
        stop(:power_cut, "the power was cut, and group {group} is scrambled")
      NeedsRescue(_) => stop(:damaged, "the card is damaged: see `check`, or use --rescue")
      CutShort(_) => stop(:damaged, "the card is damaged: its file is cut short")
      journal.Damage(e) => stop(:damaged, "the card is damaged: {e}")
      pager.Damage(e) => stop(:damaged, "the card is damaged: {e}")
      records.Damage(_) => stop(:damaged, "the card is damaged: some pages aren't a whole record")
    }
  }
}
