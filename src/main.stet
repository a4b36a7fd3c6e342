// The command line, and all reading and writing of files.
import cli
import io
import system
import ./binary
import ./chunk_paths { ChunkPath, Names }
import ./chunks { Chunk, Tag, is_nested, join_tags }
import ./editor { Job, Notice, Step }
import ./edits { Edit, Place, Relation }
import ./job_errors { JobError }
import ./listing
import ./outline
import ./script

// The only way that we write is one that refuses a name that's taken.
claim never uses files except [files.read, io.save_new]

// Builds, prints and edits files of nested, tagged chunks.
// An edit takes -o NEW, or --dry-run to print what it would drop and write nothing.
type Command =
  // make a file from a text outline
  | build(outline: cli.FileOrDash, SaveOptions)
  // print a file's tree
  | tree(file: cli.File, TreeOptions)
  // print a file as an outline, with all its bytes
  | outline(file: cli.File)
  // check a file, and save it with no edits
  | save(file: cli.File, SaveOptions)
  // add an outline's chunks before, after or into a chunk
  | insert(file: cli.File, outline: cli.FileOrDash, place: Relation, target: ChunkPath, EditOptions)
  // move a chunk before, after or into another
  | move(file: cli.File, path: ChunkPath, place: Relation, target: ChunkPath, EditOptions)
  // put an outline's chunks in place of a chunk
  | replace(file: cli.File, path: ChunkPath, outline: cli.FileOrDash, EditOptions)
  // remove a chunk
  | remove(file: cli.File, path: ChunkPath, EditOptions)
  // save a chunk as a file of its own
  | extract(file: cli.File, path: ChunkPath, EditOptions)
  // make a script's edits, all or none. Its paths name FILE's chunks, and its steps are:
  // remove PATH
  // move PATH PLACE TARGET
  // insert PLACE TARGET, with an outline indented below
  // replace PATH, with an outline indented below
  | apply(file: cli.File, script: cli.FileOrDash, EditOptions)

data SaveOptions {
  out: cli.File,  // the new file, which mustn't exist yet
}

data TreeOptions {
  known: List<TagList>,  // mark the chunks that have any other tag as unfamiliar
}

data EditOptions {
  known: List<TagList>,  // the familiar tags
  out: cli.File?,        // the new file, which mustn't exist yet
  dry_run: Bool,         // in place of --out: print what the edit would, and write nothing
} where dry_run == (out is none), "give either --out or --dry-run, and not both"

Command is cli.Cli
EditOptions is cli.Cli { known as "-k --known TAG,...", out as "-o --out NEW" }
TreeOptions is cli.Cli { known as "-k --known TAG,..." }
SaveOptions is cli.Cli { out as "-o --out NEW" }

type TagList { tags: List<Tag> }

TagList is Shown {
  fn text(self) -> Text { join_tags(@tags) }
}

TagList is FromText {
  misfit = "must be tags of four characters with commas between them, such as HEAD,MESH"

  fn read(text: Str) -> TagList? {
    var tags = List<Tag>()
    for name in text.split(',') { tags.push(try Tag.from_bytes(name.trim())) }
    TagList { tags }
  }
}

fn tag_set(lists: [TagList]) -> Set<Tag> {
  claim every tag: Tag {
    result.has(tag) == any list in lists { list.tags.has(tag) }
  }

  Set.of(lists.flat_map(list => list.tags))
}

// Why a run stopped. Each case holds the message for the user.
type Failure = refused(Text) | bad_input(Text) | write_failed(Text)

fn load(file: cli.File) -> List<Chunk> {
  claim if succeeds { is_nested(result) }
  claim if succeeds {
    last io.read returned bytes and result == binary.decode(bytes)
  }

  contents = io.read(file.path()) catch e { fail Failure.bad_input("{e.unquoted()}") }
  binary.decode(contents) catch e {
    fail Failure.bad_input("{file.text()}: byte {e.offset}: {e.damage.message}")
  }
}

// `kind` is what the text should be, for a message.
fn read_text(source: cli.FileOrDash, kind: Str) -> Text {
  contents = io.reader_or_stdin(source.path()).read_all() catch e {
    fail Failure.bad_input("{e.unquoted()}")
  }

  contents.into_text() else fail Failure.bad_input("{source.text()}: the {kind} isn't UTF-8")
}

fn bad_line(source: cli.FileOrDash, line: Int, message: Str) -> Failure {
  :bad_input("{source.text()}: line {line}: {message}")
}

fn read_outline(source: cli.FileOrDash) -> List<Chunk> {
  claim if succeeds { is_nested(result) }

  text = read_text(source, "outline")
  outline.parse(text) catch e { fail bad_line(source, e.line, e.mistake.message) }
}

// An empty outline is likelier to come from a broken pipe than to be meant.
fn read_new_chunks(source: cli.FileOrDash) -> List<Chunk> {
  added = read_outline(source)
  if added.is_empty() {
    fail Failure.bad_input("{source.text()}: the outline has no chunks")
  }

  added
}

fn read_script(source: cli.FileOrDash) -> List<Step> {
  claim if succeeds { editor.add_only_trees(result) }

  text = read_text(source, "script")
  steps = script.parse(text) catch e {
    fail match e {
      script.BadStep(bad) => bad_line(source, bad.line, bad.mistake.message)
      outline.BadLine(bad) => bad_line(source, bad.line, bad.mistake.message)
    }
  }

  if steps.is_empty() {
    fail Failure.bad_input("{source.text()}: the script has no steps")
  }

  steps
}

fn print(write: fn(fn([u8]) fails io.Error) fails io.Error) {
  io.with_stdout(write) catch e { fail Failure.write_failed("the output is incomplete: {e}") }
}

fn print_notices(names: Names, notices: [Notice]) {
  claim if succeeds {
    io.printed() == notices.flat_map(notice => listing.notice_line(names, notice).bytes)
  }

  print(add => for notice in notices { add(listing.notice_line(names, notice)) })
}

fn save(out: Path, tree: [Chunk]) {
  proved require is_nested(tree)
  claim before io.save_new(_, bytes, _) { bytes == binary.encode(tree) }

  io.save_new(out, binary.encode(tree)) catch e { fail Failure.write_failed("{e.unquoted()}") }
}

fn line_prefix(line: Int?) -> Text { line.map(number => "line {number}: ") else "" }

fn failure_for(error: JobError) -> Failure {
  match error {
    :refused(refusal, line) => :refused("{line_prefix(line)}{refusal}")
    :bad_path(bad, line) => :bad_input("{line_prefix(line)}{bad.path}: {bad.mismatch.message}")
  }
}

fn edit_file(file: cli.File, job: Job, options: EditOptions) {
  proved require job.adds_only_trees()

  // Nothing is saved if the file has an unfamiliar required chunk.
  claim before io.save_new(_, _, _) {
    last load returned original and not editor.is_locked(original, tag_set(options.known))
  }

  // What's saved is the result of this job on the file that was read, with nothing stale in it.
  claim before save(_, saved) {
    last load returned original
      and last editor.carry_out(given, known, asked) returned edited
      and given == original
      and identical(known, tag_set(options.known))
      and asked == job
      and saved == edited.tree
      and editor.has_nothing_stale(original, saved, known)
  }

  claim if options.dry_run { io.save_new never called }

  // An edit that succeeds has saved its file, unless it's a dry run. Either way it has printed its
  // list and nothing else.
  claim if succeeds {
    (options.dry_run or save returned _)
      and last load returned original
      and last editor.carry_out returned edited
      and last print_notices(names, notices) returned _
      and names.tree == original
      and notices == edited.notices
      and io.printed() == notices.flat_map(notice => listing.notice_line(names, notice).bytes)
  }

  tree = load(file)
  outcome = editor.carry_out(tree, tag_set(options.known), job) catch e { fail failure_for(e) }
  if options.out.map(out => out.path()) is some(out) { save(out, outcome.tree) }
  print_notices(Names(tree), outcome.notices)
}

// Each step's own command is a script of one step.
fn edit_once(file: cli.File, request: Edit, options: EditOptions) {
  proved require is_nested(request.new_chunks())

  edit_file(file, :steps([Step { request }]), options)
}

fn run(command: Command) {
  // All that's ever saved is what the editor allowed, an outline, or the very bytes that were read.
  claim before io.save_new(_, bytes, _) {
    (last editor.carry_out returned edited and bytes == binary.encode(edited.tree))
      or (command is :build(_, _)
        and last read_outline returned tree
        and bytes == binary.encode(tree))
      or (command is :save(_, _) and last io.read returned contents and bytes == contents)
  }

  claim io.save_new.calls.size <= 1

  // `save` is never an edit, and if it succeeds, it has written its file.
  claim if command is :save(_, _) { editor.carry_out never called }
  claim if command is :save(_, _) and succeeds { io.save_new returned _ }

  match command {
    :build(source, options) => save(options.out.path(), read_outline(source))
    :tree(file, options) => {
      tree = load(file)
      names = Names(tree)
      print(add => listing.write_tree(tree, names, tag_set(options.known), add))
    }
    :outline(file) => {
      tree = load(file)
      print(add => for chunk in tree { add(outline.line_for(chunk)) })
    }
    :save(file, options) => save(options.out.path(), load(file))
    :insert(file, source, relation, target, options) => {
      edit_once(file, :insert(read_new_chunks(source), Place { relation, target }), options)
    }
    :move(file, path, relation, target, options) => {
      edit_once(file, :move(path, Place { relation, target }), options)
    }
    :replace(file, path, source, options) => {
      edit_once(file, :replace(path, read_new_chunks(source)), options)
    }
    :remove(file, path, options) => edit_once(file, :remove(path), options)
    :extract(file, path, options) => edit_file(file, :extraction(path), options)
    :apply(file, source, options) => edit_file(file, :steps(read_script(source)), options)
  }
}

fn report_error(exit_code: u8, message: Str) -> u8 {
  io.report(exit_code, "chunks: {system.unquoted_line(message)}")
}

fn main() -> u8 {
  command = cli.read<Command>("chunks") catch e { return cli.report(e) }
  run(command) catch failure {
    return match failure {
      :refused(message) => report_error(1, message)
      :bad_input(message) => report_error(2, message)
      :write_failed(message) => report_error(3, message)
    }
  }

  0
}
