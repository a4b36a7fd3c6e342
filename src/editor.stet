// Carries out a job on a tree. Each kind of job first makes a draft, which has the change that was
// asked for and no other. Then `settle` drops what has gone stale, and makes the list.
part editor/outcome, editor/outcome_rules, editor/settling
part editor/single_edit, editor/several_edits, editor/extraction
part proofs/editor, proofs/extraction, proofs/freshness, proofs/notices

import ./chunk_paths { BadPath, ChunkPath, Names }
import ./chunks {
  Chunk, Tag, depth_limit, has_each, home_after, homes, is_nested, is_parent, parent_from,
  subtree_end, tagged,
}
import ./edits { Draft, Edit }
import ./job_errors { JobError, Loss, Refusal, at_line, refused }
import ./staleness { Effect }
import ./workbench { Workbench }

// `line` is where the step is in its script, if it has one.
pub data Step { request: Edit, line: Int? = none }

pub spec fn add_only_trees(steps: [Step]) -> Bool {
  every step in steps { is_nested(step.request.new_chunks()) }
}

spec fn new_chunks_of(steps: [Step]) -> List<Chunk> {
  steps.flat_map(step => step.request.new_chunks())
}

// All that one run does to a file.
pub type Job = steps(List<Step>) | extraction(ChunkPath)

pub spec fn Job.adds_only_trees(self) -> Bool {
  if self is :steps(steps) { add_only_trees(steps) }
}

pub fn carry_out(tree: [Chunk], known: Set<Tag>, job: Job) -> Outcome {
  proved require is_nested(tree) and job.adds_only_trees()
  claim if succeeds { is_sound(result, tree, known) and not is_locked(tree, known) }
  claim if job is :steps(steps) {
    succeeds == (run_script(tree, known, steps) succeeds)
      and if succeeds { result == run_script(tree, known, steps) }
  }

  claim if job is :extraction(path) {
    succeeds == (extract(tree, known, path) succeeds)
      and if succeeds { result == extract(tree, known, path) }
  }

  match job {
    :steps(steps) => run_script(tree, known, steps)
    :extraction(path) => at_line(none, () => extract(tree, known, path))
  }
}

// One step is made just as its command makes it. That's faster, and where a chunk is stale for
// several reasons, it picks the same one.
fn run_script(tree: [Chunk], known: Set<Tag>, steps: [Step]) -> Outcome {
  proved require is_nested(tree) and add_only_trees(steps)
  claim if succeeds { is_sound(result, tree, known) and not is_locked(tree, known) }
  claim if succeeds { has_each(result.tree, new_chunks_of(steps)) }

  // A script of one step gives just what that step's own command does.
  claim if steps is [only] {
    succeeds == (make_edit(tree, known, only.request) succeeds)
      and if succeeds { result == make_edit(tree, known, only.request) }
  } else {
    succeeds == (make_edits_together(tree, known, steps) succeeds)
      and if succeeds { result == make_edits_together(tree, known, steps) }
  }

  [only] = steps else return make_edits_together(tree, known, steps)
  at_line(only.line, () => make_edit(tree, known, only.request))
}

fn check_unlocked(tree: [Chunk], known: Set<Tag>) {
  proved require is_nested(tree)

  if tree.find_where(chunk => chunk.is_required and not known.has(chunk.tag)) is some(at) {
    fail Refusal.locked(Names(tree).path(at))
  }
}

// Nothing could tell us whether a new unfamiliar chunk fits this file.
fn check_additions(request: Edit, known: Set<Tag>) {
  if request.new_chunks().first_where(chunk => not known.has(chunk.tag)) is some(chunk) {
    fail Refusal.unfamiliar_addition(chunk.tag)
  }
}
