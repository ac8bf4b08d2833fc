// Makes a run's one plan, from what the command line names. It prints and changes nothing.
import ./accounts { Accounts }
import ./command_line { Options }
import ./inputs { Source, read_directory, read_source, read_wanted }
import ./journal { Reading }
import ./planner { Scope, Step, limit, plan }
import ./refusals { choose_scope, is_scope_of, no_directory }

// The steps that a run proposes, and all that they were made from.
pub type Proposal {
  pub readonly source: Source,
  pub readonly wanted: Accounts,
  pub readonly folder: Path,
  pub readonly has_directory: Bool,
  pub readonly reading: Reading,  // This is empty if the folder has no directory.
  pub readonly scope: Scope,
  pub readonly steps: List<Step>,
  pub readonly left_out: Int,  // How many of the full plan's steps are outside the scope.
}
  claim plan(@reading.snapshot, @wanted) returns _
  claim @steps == limit(plan(@reading.snapshot, @wanted), @scope, @wanted)
  claim if @scope is :only(user) {
    @wanted.users.has(user) or @reading.snapshot.accounts.users.has(user)
  }

pub fn propose(options: Options) -> Proposal {
  // The wanted accounts come from the file and the day that the options name.
  claim if succeeds {
    read_source(options.file.path(), options.today) returned result.source
      and any read_wanted(source) returned wanted {
        identical(source, result.source) and identical(wanted, result.wanted)
      }
  }

  // The directory is the one that they name.
  claim if succeeds {
    result.folder == options.directory.path() and any read_directory(folder) returned found {
      folder == result.folder and identical(found else Reading.empty(), result.reading)
    }
  }

  // It's limited to the user whom --only names, and then there has to be a directory.
  claim if succeeds { is_scope_of(options.only, result.scope) }
  claim if succeeds { result.scope is :everyone or journal.read returned some(_) }

  source = read_source(options.file.path(), options.today)
  wanted = read_wanted(source)

  folder = options.directory.path()
  found = read_directory(folder)
  has_directory = found is not none
  if not has_directory and options.only is not none { fail no_directory(folder) }
  reading = take found else Reading.empty()

  scope = choose_scope(options.only, reading.snapshot.accounts, wanted)
  full_plan = plan(reading.snapshot, wanted)
  full_size = full_plan.size
  steps = limit(full_plan, scope, wanted)
  left_out = full_size - steps.size
  Proposal { source, wanted, folder, has_directory, reading, scope, steps, left_out }
}
