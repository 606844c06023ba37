// These tests run the real main on a simulated machine.
import sim
import server/scenarios {
  CommandResult, check_all_or_nothing, check_concurrent, main_host, read_file, read_file_bytes,
  run_command, write_file,
}
import ./samples { standard_table }
import ./tests/commands {
  BadInput, atg_start_table, command, flanks_option, genes, has_plain_results, hidden,
  last_operation, last_replacing_operation, other_proteins, out_is_taken, proteins, refused,
  replacing, run_earlier, saved, summary, transcripts, write_inputs,
}
import ./tests/drawn { any_sample, untidy_fasta }
import ./tests/machine {
  all_files, files_in, lab, link_out_to, make_folder, make_lab_folder, metadata_of, names_in,
  paths_holding, set_mode,
}

// Treats small files as it would large ones, which are read from disk and cut into many parts.
pub fn main_in_pieces() -> u8 {
  run_command_line(Sizes { min_streamed: 1, window: 200, part: 150, batch: 500, piece: 64 })
}

// With so narrow an alignment, each gene is a batch of its own.
pub fn main_in_batches() -> u8 {
  run_command_line(Sizes { min_streamed: 1, part: 16, batch: 1 })
}

pub fn with_program(program: concurrent fn() -> u8, scene: fn()) {
  scenarios.run(
    program,
    autostart: false,
    files: [("proteins", proteins), ("genes", genes)],
    () => {
      write_file("table", standard_table)
      scene()
    },
  )
}

pub fn with_tool(scene: fn()) { with_program(main, scene) }

// Plays the scene once with the real main, and once with its inputs in pieces.
pub fn with_either_program(scene: fn()) {
  if each(false, true) { with_program(main_in_pieces, scene) } else { with_tool(scene) }
}

test "an input or an earlier result is never overwritten" with scenarios {
  with_tool(() => {
    write_file("out/codons.fasta", "mine")
    expect run_command(command) == out_is_taken
    expect run_command("proteins genes -t table -o genes")
      == refused(3, "can't save genes: it exists, and isn't an empty folder")
    expect read_file("out/codons.fasta") == "mine"
    expect read_file("genes") == genes
  })
}

const changes_hands = "can't save out: replacing it could change its group or access list, so name a new folder inside it"

fn check_lab_folder(program: concurrent fn() -> u8) {
  with_program(program, () => {
    make_lab_folder("out")
    before = metadata_of("out")
    expect run_command(command) == refused(3, changes_hands)
    after = metadata_of("out")
    expect after.is_same_file(before) and after.group == lab and after.mode == 0o2750
    expect names_in("out").is_empty()

    expect run_command("proteins genes -t table -o out/new").exit_code == 0
    expect has_plain_results(proteins, genes, "out/new")
  })
}

test "an empty folder that would lose its group is refused, and a new one inside it isn't"
    with scenarios {
  check_lab_folder(main)
}

test "a folder that would lose its group is refused when the cores write at once" with scenarios {
  check_lab_folder(main_in_batches)
}

test "a folder that's closed to others while the files are written stays closed" with scenarios {
  is_by_mode = each(true, false)
  with_program(main_in_batches, () => {
    make_folder("out")
    operation = 5 * each(1..=last_operation / 5)
    (ran, was_in_time) = sim.pause_at_file_operation(
      operation,
      1m,
      () => run_command(command),
      _ => {
        main_host().run_function(() => {
          if is_by_mode {
            file_details.chmod("out", 0o700)
          } else {
            file_details.chown("out", none, lab)
          }
        })

        main_host()
          .edit_disk(disk => not disk.files.any((path, _) => path.ends_with("set-aside.tsv")))
      },
    )

    if was_in_time == true {
      expect ran == refused(3, changes_hands) or (ran.exit_code == 0 and is_by_mode)
      after = metadata_of("out")
      expect if is_by_mode { after.mode == 0o700 } else { after.group == lab }
    }
  })
}

test "a folder that's named by a dot is refused, with advice to name one inside it" with scenarios {
  out = each(".", "./", "..", "far/.")
  with_tool(() => {
    make_folder("far")
    expect run_command("proteins genes -t table -o {out}")
      == refused(3, "can't save {out}: it can't be replaced, so name a new folder inside it")
  })
}

test "whatever fails, the results are all there or none are" with scenarios {
  with_tool(() => check_all_or_nothing(command))
}

test "whatever fails while the cores write at once, the results are all there or none are"
    with scenarios {
  set_time_limit(120s)
  with_program(main_in_batches, () => check_all_or_nothing(command))
}

fn check_all_seven() {
  write_file("genes", transcripts)
  check_all_or_nothing("{command} --flanks")
}

test "whatever fails, flanks.tsv appears with the other files or not at all" with scenarios {
  set_time_limit(120s)
  with_tool(check_all_seven)
}

test "whatever fails while the cores write at once, flanks.tsv appears with the rest or not at all"
    with scenarios {
  set_time_limit(120s)
  with_program(main_in_batches, check_all_seven)
}

fn check_links(program: concurrent fn() -> u8) {
  out = each("out", "out/", "././out")
  target: Path = each("far/empty", "near", "far/new", "/tmp/on-another-disk")
  folder = target.display().replace("near", "far/empty")
  with_program(program, () => {
    link_out_to(target)
    expect run_command("proteins genes -t table -o {out}")
      == CommandResult { stderr: "4 genes threaded, 0 set aside, 3 of 4 codon columns kept\n" }
    expect has_plain_results(proteins, genes, folder)
    expect main_host().run_function(() => file_details.link_target("out")) == target.display().bytes
  })
}

test "the results go where a link leads" with scenarios { check_links(main) }

test "the results go where a link leads when the cores write at once" with scenarios {
  check_links(main_in_batches)
}

test "nothing is overwritten through a link" with scenarios {
  target: Path = each("genes", "far")
  with_tool(() => {
    link_out_to(target)
    write_file("far/codons.fasta", "mine")
    expect run_command(command) == out_is_taken
    expect read_file("far/codons.fasta") == "mine"
    expect read_file("genes") == genes
  })
}

test "whatever fails, the results are all there or none are, through a link" with scenarios {
  set_time_limit(120s)
  with_tool(() => {
    link_out_to("far/empty")
    check_all_or_nothing(command)
  })
}

test "a folder isn't given away through a link" with scenarios {
  with_tool(() => {
    link_out_to("near")
    make_lab_folder("far/empty")
    expect run_command(command) == refused(3, changes_hands)
  })
}

test "a disk that fills up is reported, and nothing is left" with scenarios {
  with_program(main_in_batches, () => {
    main_host().edit_disk((edit disk) => { disk.free_bytes = 100 })
    expect run_command(command) == refused(3, "can't save out: the disk is full")
    expect read_file("out/codons.fasta") is none
  })
}

test "two runs that write on several cores don't mix their results" with scenarios {
  with_program(main_in_batches, () => {
    write_file("others", other_proteins)
    check_concurrent(command, "others genes --table table --out out", busy: ["busy"])
  })
}

test "two runs into one folder don't mix their results" with scenarios {
  with_tool(() => {
    write_file("others", other_proteins)
    check_concurrent(command, "others genes --table table --out out", busy: ["busy"])
  })
}

const two_proteins = ">a\nMK-W\n>b\nMKAW\n"
const two_genes = ">a\nATGAAATGGTAA\n>b\nATGAAGGCTTGG\n"

test "with --replace, each run's results take the place of the last" with scenarios {
  with_tool(() => {
    write_inputs(two_proteins, two_genes, atg_start_table)
    beside = names_in(".")
    expect run_command("{command} --min-occupancy 0") == summary(2, 5, 5)
    expect run_command("{replacing} --min-occupancy 1") == summary(2, 3, 5)
    expect read_file("out/codons.fasta") == ">a\nATGAAATGG\n>b\nATGAAGTGG\n"

    before = files_in("out")
    expect run_command(command) == out_is_taken
    write_file("table", "ATG M start\nAA K\n")
    expect run_command(replacing)
      == refused(2, "table:2: a codon has to be three of A, C, G, T and U")
    expect files_in("out") == before

    write_inputs(two_proteins, ">a\nccATGAAATGGTAAt\n>b\nATGAAGGCTTTT\n", atg_start_table)
    expect run_command("{replacing} --flanks") == CommandResult {
      exit_code: 1,
      stderr: """
        set aside b: residue 4 is W, but TTT at bases 10-12 encodes F
        flanks cut from 1 gene: 2 bases before, 1 after
        1 gene threaded, 1 set aside, 4 of 5 codon columns kept

        """,
    }

    expect names_in("out").size == 7
    write_file("genes", ">a\nATGAAATGG\n>b\nATGAAGGCTTGG\n")
    expect run_command(replacing) == summary(2, 4, 4)
    expect names_in("out").size == 6
    expect names_in(".").filter(name => name != "out") == beside
  })
}

test "with a new or empty folder, --replace changes nothing" with scenarios {
  is_new = each(true, false)
  with_tool(() => {
    write_inputs(two_proteins, two_genes, atg_start_table)
    if not is_new { make_folder("out") }
    expect run_command(replacing) == summary(2, 5, 5)
    expect run_command("proteins genes -t table -o new") == summary(2, 5, 5)
    expect files_in("out") == files_in("new")

    make_lab_folder("lab/out")
    expect run_command("proteins genes -t table -o lab/out --replace")
      == run_command("proteins genes -t table -o lab/out")
  })
}

test "an input or an option that can't be used leaves the earlier results" with scenarios {
  bad = each(BadInput.all)
  with_tool(() => {
    run_earlier()
    before = files_in("out")
    expect run_command("{replacing} -m 2").exit_code == 2
    write_file(bad.file, bad.contents)
    expect run_command(replacing) == refused(2, bad.message)
    expect files_in("out") == before
  })
}

fn holds_mine(name: Str) -> CommandResult {
  refused(3, "can't save out: it holds {name}, which isn't an earlier run's result")
}

test "--replace never removes a file of the user's" with scenarios {
  has_results = each(true, false)
  mine = each("notes.txt", "trees/best.nwk", "flanks.tsv")
  with_tool(() => {
    if has_results { run_earlier() }
    write_file("out/{mine}", "mine")
    before = files_in("out")
    expect run_command(replacing) == holds_mine(mine.cut('/').0)
    expect files_in("out") == before and read_file("out/{mine}") == "mine"
  })
}

test "--replace never removes a lone alignment of the user's, or a file that's named as --out"
    with scenarios {
  with_tool(() => {
    write_file("out/codons.fasta", genes)
    expect run_command(replacing) == holds_mine("codons.fasta")
    expect run_command("proteins genes -t table -o genes --replace")
      == refused(3, "can't save genes: it exists, and isn't an empty folder")
    expect read_file("out/codons.fasta") == genes and read_file("genes") == genes
  })
}

test "--replace never removes an earlier result that's one of its inputs" with scenarios {
  (inputs, name) = each(
    ("proteins out/codons.fasta", "codons.fasta"),
    ("out/position1.fasta genes", "position1.fasta"),
  )

  with_tool(() => {
    run_earlier()
    before = files_in("out")
    expect run_command("{inputs} -t table -o out --replace")
      == refused(3, "can't save out: it holds {name}, which is an input")
    expect files_in("out") == before
  })
}

test "results that would lose their group are refused" with scenarios {
  mode = each(0o2750, 0o755, 0o700)
  with_tool(() => {
    run_earlier()
    make_lab_folder("out")
    set_mode("out", mode)
    before = files_in("out")
    expect run_command(replacing) == refused(3, changes_hands)
    expect files_in("out") == before and metadata_of("out").group == lab
  })
}

// Returns the mode that `out` has after a run that saves.
fn mode_after(has_results: Bool, umask: Int, mode: Int) -> Int {
  if has_results { run_earlier() } else { make_folder("out") }
  set_mode("out", mode)
  main_host().edit_disk((edit disk) => { disk.default_umask = umask })
  expect run_command(if has_results { replacing } else { command }) == saved
  metadata_of("out").mode
}

test "a shared folder keeps its mode" with scenarios {
  (umask, mode) = each((0o022, 0o775), (0o022, 0o2770), (0o002, 0o1775))
  with_tool(() => { expect mode_after(each(true, false), umask, mode) == mode })
}

test "any folder keeps its whole mode, under any umask" (bits: u16, umask: u8) with scenarios {
  mode = (Int(bits) & 0o7777) | 0o700
  with_tool(() => {
    if each(true, false) { set_mode(".", 0o2755) }
    expect mode_after(each(true, false), Int(umask) & 0o077, mode) == mode
  })
}

test "a folder that can't keep its mode is refused, and nothing is left" with scenarios {
  has_results = each(true, false)
  with_tool(() => {
    if has_results { run_earlier() } else { make_folder("out") }

    // Only root can move a folder that its owner can't write.
    set_mode("out", 0o555)
    before = all_files()
    expect run_command(replacing) == refused(3, "can't save out: access is denied")
    expect metadata_of("out").mode == 0o555
    expect all_files() == before and not names_in(".").has(hidden)
  })
}

fn check_closed_results(program: concurrent fn() -> u8) {
  with_program(program, () => {
    expect run_command(command).exit_code == 0
    set_mode("out", 0o750)
    set_mode("out/codons.fasta", 0o600)
    set_mode("out/position1.fasta", 0o440)
    set_mode("out/position3.fasta", 0o3640)
    main_host().run_function(() => file_details.chown("out/position1.fasta", none, lab))
    expect run_command("{replacing} --flanks").exit_code == 0
    expect metadata_of("out").mode == 0o750
    expect metadata_of("out/position1.fasta").group == lab
    for (name, mode) in [
      ("codons.fasta", 0o600),
      ("position1.fasta", 0o440),
      ("position2.fasta", 0o644),
      ("position3.fasta", 0o3640),
      ("flanks.tsv", 0o600),
    ] {
      expect metadata_of("out/{name}").mode == mode
    }
  })
}

test "new results are as closed as those that they replace" with scenarios {
  check_closed_results(main)
}

test "new results are as closed as the earlier ones when the cores write at once" with scenarios {
  check_closed_results(main_in_batches)
}

test "results are replaced where a link leads, and the link stays" with scenarios {
  with_program(main_in_batches, () => {
    link_out_to("near")
    run_earlier()
    expect run_command(replacing).exit_code == 0
    expect has_plain_results(proteins, genes, "far/empty") and names_in("far/empty").size == 6
    expect main_host().run_function(() => file_details.link_target("out")) == "near".bytes
  })
}

fn check_all_replaced() {
  run_earlier()
  check_all_or_nothing(replacing)
}

test "whatever fails, the folder has all of the earlier results or all of the new" with scenarios {
  set_time_limit(120s)
  with_tool(check_all_replaced)
}

test "whatever fails while the cores write at once, the results are all earlier or all new"
    with scenarios {
  set_time_limit(120s)
  with_program(main_in_batches, check_all_replaced)
}

test "a disk that fills up leaves the earlier results" with scenarios {
  with_program(main_in_batches, () => {
    run_earlier()
    before = files_in("out")
    main_host().edit_disk((edit disk) => { disk.free_bytes = 100 })
    expect run_command(replacing) == refused(3, "can't save out: the disk is full")
    expect files_in("out") == before
  })
}

test "results are replaced on a disk that can't swap two folders" with scenarios {
  with_tool(() => {
    main_host().edit_disk((edit disk) => { disk.supports_swaps = false })
    run_earlier()
    expect run_command(replacing).exit_code == 0
    expect has_plain_results(proteins, genes) and names_in("out").size == 6
  })
}

test "two runs with --replace don't mix their results" with scenarios {
  set_time_limit(120s)
  has_results = each(true, false)
  with_tool(() => {
    if has_results { run_earlier() }
    write_file("others", other_proteins)
    check_concurrent(replacing, "others genes -t table -o out --replace --flanks", busy: ["busy"])
  })
}

test "a file that's put among the results while new ones are written is kept" with scenarios {
  set_time_limit(120s)
  operation = 5 * each(1..=last_replacing_operation / 5)
  with_program(main_in_batches, () => {
    run_earlier()
    before = files_in("out")
    (ran, was_in_time) = sim.pause_at_file_operation(
      operation,
      1m,
      () => run_command(replacing),
      _ => {
        write_file("out/notes.txt", "mine")

        // The earlier run's flanks.tsv is still there, and the new run's last file isn't yet.
        main_host().edit_disk(disk => {
          disk.files.has("out/flanks.tsv")
            and disk.files.count((path, _) => path.ends_with("set-aside.tsv")) == 1
        })
      },
    )

    if operation == 5 { expect was_in_time == true }
    if operation == last_replacing_operation { expect was_in_time != true }
    if was_in_time == true {
      expect ran == holds_mine("notes.txt") and read_file("out/notes.txt") == "mine"
      expect before.all((name, contents) => read_file_bytes("out/{name}") == contents)
    }
  })
}

// Sets up a disk and the earlier results, and returns their map, which no later run has.
fn start_on_disk(can_swap: Bool) -> List<u8> {
  main_host().edit_disk((edit disk) => {
    disk.supports_swaps = can_swap
    disk.supports_new_renames = can_swap
  })

  run_earlier()
  read_file_bytes("out/columns.tsv") else panic("it was written")
}

fn is_named(path: Str, ran: CommandResult) -> Bool {
  ran.stderr.words().any(word => word.starts_with("{hidden}/") and path.starts_with("{word}/"))
}

// The file follows the earlier results wherever they're moved, as one does that a shell in `out`
// saves. If `is_killed`, the run ends just then.
fn check_late_file(name: Str, can_swap: Bool, is_killed: Bool) {
  operation = 3 * each(1..=last_replacing_operation / 3) - Int(can_swap) - Int(is_killed)
  with_tool(() => {
    map = start_on_disk(can_swap)
    (ran, was_saved) = sim.pause_at_file_operation(
      operation,
      1m,
      () => run_command(replacing),
      caller => {
        beside = paths_holding(map).first() else return false
        write_file("{beside.cut_last('/').0}/{name}", "mine")
        if is_killed { sim.kill(caller) }
        true
      },
    )

    if operation > last_replacing_operation - 5 { expect was_saved is none }
    if was_saved != true { return }
    [path] = paths_holding("mine") else panic("the file was lost")
    if not is_killed {
      expect ran.exit_code == 3 or has_plain_results(proteins, genes)
      expect path == "out/{name}" or (ran.exit_code == 0 and is_named(path, ran))
    }

    for later in [replacing, command] {
      again = run_command(later)
      [now] = paths_holding("mine") else panic("a later run removed the file")
      expect now == "out/{name}" or is_named(now, again)
    }
  })
}

test "a file of the user's is kept, whenever it arrives and whenever the run is killed"
    with scenarios {
  set_time_limit(120s)
  check_late_file("trees/best.nwk", each(true, false), each(true, false))
}

test "a file of the user's that has a result's name is kept, whenever it arrives" with scenarios {
  set_time_limit(120s)
  check_late_file("set-aside.tsv", each(true, false), each(true, false))
}

fn kill_at(operation: Int) {
  (_, killed) = sim.pause_at_file_operation(
    operation,
    1m,
    () => run_command(replacing),
    caller => sim.kill(caller),
  )

  if operation == last_replacing_operation { expect killed is none }
}

fn close_results() {
  for name in names_in("out") { set_mode("out/{name}", 0o440) }
}

fn has_results_at(mode: Int) -> Bool {
  has_plain_results(proteins, genes)
    and names_in("out").all(name => metadata_of("out/{name}").mode == mode)
}

// Does what `chmod -R go+rX` does.
fn open_to_others(path: Path) {
  found = metadata_of(path)
  set_mode(path, found.mode | if found.kind is :folder { 0o055 } else { 0o044 })
  if found.kind is :folder {
    for name in names_in(path) { open_to_others("{path}/{name}") }
  }
}

test "whenever a run is killed, the next saves as if it had left nothing" with scenarios {
  set_time_limit(120s)
  can_swap = each(true, false)
  is_opened = each(true, false)
  operation = 2 * each(1..=last_replacing_operation / 2) - Int(is_opened)
  with_tool(() => {
    _ = start_on_disk(can_swap)
    close_results()
    beside = names_in(".")
    kill_at(operation)
    if not names_in(".").has(hidden) { return }
    if is_opened { open_to_others(".partial-tree-of-out") }
    has_folder = names_in(".").has("out")
    expect run_command(replacing) == saved and names_in(".") == beside
    expect has_results_at(if is_opened and not has_folder { 0o444 } else { 0o440 })
  })
}

test "a legacy run's hidden folder is cleared and changes no mode, though it's open to others"
    with scenarios {
  with_tool(() => {
    run_earlier()
    close_results()
    write_file("{hidden}/.partial-tree-lock", "")
    write_file("{hidden}/.partial-tree-9978067/codons.fasta", each(">a\nATG", ""))
    expect run_command(replacing) == saved and not names_in(".").has(hidden)
    expect has_results_at(0o440)
  })
}

test "an input in the hidden folder stays, and is named" with scenarios {
  path = "{hidden}/{each("run-1", "run-1-old")}/codons.fasta"
  with_tool(() => {
    write_file(path, genes)
    ran = run_command("proteins {path} -t table -o out --replace")
    expect ran.exit_code == 0 and is_named(path, ran) and read_file(path) == genes
  })
}

test "what's in the hidden folder that no run put there stays, and is named" with scenarios {
  (mine, place) = each(
    ("notes", "notes"),
    ("run-7/notes", "run-7"),
    (".partial-tree-7/notes", ".partial-tree-7"),
    (".partial-tree-7/codons.fasta", ".partial-tree-7"),
  )

  with_tool(() => {
    run_earlier()
    close_results()
    write_file("{hidden}/{mine}", "mine")
    warning = "what may be yours, or couldn't be removed, is left in {hidden}/{place}\n"
    expect run_command(replacing) == CommandResult { stderr: warning + saved.stderr }
    expect has_results_at(0o440) and read_file("{hidden}/{mine}") == "mine"
  })
}

// Kills a run on a disk that can't swap folders, at each moment that the earlier results are in the
// hidden folder. `scene` is given their map.
fn with_results_moved(scene: fn([u8])) {
  operation = each(1..=last_replacing_operation)
  with_tool(() => {
    map = start_on_disk(false)
    close_results()
    kill_at(operation)
    if paths_holding(map).any(path => path.starts_with(hidden)) { scene(map) }
  })
}

fn remove_out() { main_host().run_function(() => io.remove_tree("out")) }

test "after a kill, results come back if they were never replaced, and only then" with scenarios {
  set_time_limit(120s)
  with_results_moved(map => {
    was_replaced = names_in(".").has("out")
    remove_out()
    if each(true, false) { open_to_others(".partial-tree-of-out") }
    ran = run_command(command)
    if was_replaced {
      expect ran == saved and has_results_at(0o644)
    } else {
      expect ran == out_is_taken
      expect read_file_bytes("out/columns.tsv") == map and names_in("out").size == 7
    }

    expect not names_in(".").has(hidden)
  })
}

test "results that are saved in a folder which was made after a kill take their place for good"
    with scenarios {
  set_time_limit(120s)
  with_results_moved(map => {
    if names_in(".").has("out") { return }
    make_folder("out")
    is_replacing = each(true, false)
    ran = run_command(if is_replacing { replacing } else { command })
    expect ran.exit_code == 0 and has_results_at(0o440)

    // Only --replace removes them.
    expect paths_holding(map).size == Int(not is_replacing)
    expect paths_holding(map).all(path => is_named(path, ran))

    remove_out()
    if each(true, false) { make_folder("out") }
    expect run_command(command).exit_code == 0 and has_results_at(0o644)
    expect run_command(replacing) == saved and not names_in(".").has(hidden)
  })
}

test "an input among the results that a kill left is kept, wherever they go" with scenarios {
  path = "{hidden}/run-1-old/codons.fasta"
  has_folder = each(true, false)
  with_tool(() => {
    write_file(path, genes)
    write_file("{hidden}/run-1/codons.fasta", "")
    if has_folder { make_folder("out") }
    ran = run_command("proteins {path} -t table -o out --replace")
    if has_folder {
      expect ran.exit_code == 0 and paths_holding(genes).any(kept => is_named(kept, ran))
    } else {
      expect ran == refused(3, "can't save out: it holds codons.fasta, which is an input")
      expect read_file("out/codons.fasta") == genes
    }
  })
}

test "a run that can't tell whether results were replaced changes nothing" with scenarios {
  with_tool(() => {
    // An earlier version left this after a kill, whether or not it saved again.
    write_file("{hidden}/.partial-tree-7/codons.fasta", ">new\n")
    write_file("{hidden}/.partial-tree-7-old/codons.fasta", ">old\n")
    if each(true, false) { write_file("{hidden}/.partial-tree-lock", "") }
    before = all_files()
    reason =
      "a stopped run left results in {hidden}, and it can't be told whether they were replaced"
    expect run_command(each(command, replacing))
      == refused(3, "can't save out: {reason}, so move or remove that folder")
    expect all_files() == before
  })
}

test "a run that can't get past the hidden folder changes nothing" with scenarios {
  with_tool(() => {
    run_earlier()
    obstacle = each("file", "link", "read-only", "another user's")
    main_host().run_function(() => match obstacle {
      "file" => io.save(".partial-tree-of-out", "mine")
      "link" => file_details.make_symlink("out", ".partial-tree-of-out")
      "read-only" => file_details.make_folder(".partial-tree-of-out", 0o500)
      else => {
        io.make_folders(".partial-tree-of-out")
        file_details.chown(".partial-tree-of-out", 1234, none)
      }
    })

    before = all_files()
    expect run_command(replacing)
      == refused(3, "can't save out: {hidden} is in the way, so move or remove it")
    expect all_files() == before and names_in(".").has(hidden)
  })
}

test "whatever fails on a disk that can't swap, the next run finds one whole set of results"
    with scenarios {
  set_time_limit(120s)
  with_tool(() => {
    _ = start_on_disk(false)
    before = files_in("out")
    _ = simulate(() => run_command(replacing))
    expect run_command(command).exit_code == 3
    expect files_in("out") == before
      or (has_plain_results(proteins, genes) and names_in("out").size == 6)
  })
}

fn check_runs_again(count: Int, size: Int) {
  run_earlier()
  for turn in 0..3 {
    drawn = List.filled_by(1 + Sim.below(count), n => any_sample("gene{n}", 1 + Sim.below(size)))
    write_file("proteins", untidy_fasta(drawn, sample => sample.protein()))
    write_file("genes", untidy_fasta(drawn, sample => sim.one_of([
      sample.gene(),
      sample.transcript(),
    ])))

    options = "-m {sim.one_of(["0", "0.5", "1"])}{flanks_option(Sim.below(2) == 0)}"
    before = files_in("out")
    expected = run_command("proteins genes -t table -o new{turn} {options}")
    expect run_command("{replacing} {options}") == expected
    expect files_in("out") == if expected.exit_code == 2 { before } else { files_in("new{turn}") }
  }
}

test "replacing results is just like writing to a new folder" (count: u8, size: u8) with scenarios {
  most_genes = 1 + Int(count % 6)
  with_either_program(() => check_runs_again(most_genes, 1 + Int(size)))
}
