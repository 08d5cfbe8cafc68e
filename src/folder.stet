// Goes through a folder, and merges each of its files or says why not.
import io
import system { FsError, unquoted_line }
import ./batch { Batch, decodes_to, has_fault, is_undecodable, is_unreadable }
import ./conflicts { Conflict }
import ./decoder { Decoder, Undecodable }
import ./history { Accepted, repeats }
import ./layout { Fault }
import ./merge { Merged }

pub type Reason =
  | dot_name
  | unreadable(FsError)
  | undecodable(Undecodable)
  | unsound(Fault)
  | conflict(Conflict)

// A LogLine would put a whole sentence in quotes, so those that hold no outside text are passed
// through unquoted_line. A conflict holds a file's name, so it makes its own LogLine, which quotes
// just that name.
Reason is Shown {
  fn text(self) -> LogLine {
    match self {
      :dot_name => "its name begins with a dot"
      :unreadable(error) => unquoted_line("it can't be read: {error}")
      :undecodable(problem) => unquoted_line("{problem}")
      :unsound(fault) => unquoted_line("{fault}")
      :conflict(conflict) => conflict.text()
    }
  }
}

// A file that wasn't accepted.
pub type Notice = repeated(name: Text, resent: Int) | rejected(name: Text, reason: Reason)

// What became of one file. Only proofs keep it once the file is done, as a Verdict.
type Fate = accepted(Batch) | repeated(Batch) | rejected(Reason)
data Verdict { name: Text, fate: Fate }

pub type Outcome {
  pub readonly merged: Merged,
  pub readonly notices: List<Notice>,
  samples_sent: Int,  // by the accepted and repeated batches
  verdicts: ProofOnly<List<Verdict>>,
}
  // Each file is merged or reported, and never both.
  claim identical(@merged.accepted, accepted_in(@verdicts))
  claim @notices == notices_in(@verdicts)
  claim @samples_sent == @verdicts.sum(verdict => samples_in(verdict.fate))

  // The series hold every sample of a batch that wasn't rejected, with the bits that it sent.
  claim every verdict in @verdicts {
    if verdict.fate is :accepted(batch) | :repeated(batch) { @merged.holds_batch(batch) }
  }

  // An entry whose name begins with a dot gives no samples, so it can't be in another's way.
  claim every verdict in @verdicts {
    if begins_with_dot(verdict.name) { verdict.fate is :rejected(_) }
  }

spec fn begins_with_dot(name: Str) -> Bool { name.size > 0 and name[0] == '.' }

// The first three count files. The last two count the samples of accepted and repeated batches.
pub data Total { accepted: Int, repeated: Int, rejected: Int, new: Int, resent: Int }

pub fn Outcome.total(self) -> Total {
  claim @has_total(result)

  proof verdicts_are_counted(@verdicts)
  new = @merged.sample_count()
  Total {
    accepted: @merged.batch_count(),
    repeated: @notices.count(notice => notice is :repeated(_, _)),
    rejected: @notices.count(notice => notice is :rejected(_, _)),
    new,
    resent: @samples_sent - new,
  }
}

proof fn verdicts_are_counted(verdicts: [Verdict]) {
  claim accepted_in(verdicts).size == verdicts.count(verdict => verdict.fate is :accepted(_))
  claim notices_in(verdicts).count(notice => notice is :repeated(_, _))
    == verdicts.count(verdict => verdict.fate is :repeated(_))
  claim notices_in(verdicts).count(notice => notice is :rejected(_, _))
    == verdicts.count(verdict => verdict.fate is :rejected(_))
  claim verdicts.count(verdict => verdict.fate is :accepted(_))
      + verdicts.count(verdict => verdict.fate is :repeated(_))
      + verdicts.count(verdict => verdict.fate is :rejected(_))
    == verdicts.size
}

// Each file is counted once, by its verdict. A sample that was sent, and isn't new, is resent.
pub spec fn Outcome.has_total(self, total: Total) -> Bool {
  total.accepted == @verdicts.count(verdict => verdict.fate is :accepted(_))
    and total.repeated == @verdicts.count(verdict => verdict.fate is :repeated(_))
    and total.rejected == @verdicts.count(verdict => verdict.fate is :rejected(_))
    and total.accepted + total.repeated + total.rejected == @verdicts.size
    and total.new == @merged.size()
    and total.new + total.resent == @verdicts.sum(verdict => samples_in(verdict.fate))
}

spec fn samples_in(fate: Fate) -> Int {
  if fate is :accepted(batch) | :repeated(batch) {
    batch.runs.sum(run => run.samples.size)
  } else {
    0
  }
}

spec fn accepted_in(verdicts: [Verdict]) -> [Accepted] {
  verdicts.flat_map(verdict => {
    if verdict.fate is :accepted(batch) { [Accepted { name: verdict.name, batch }] } else { [] }
  })
}

spec fn notices_in(verdicts: [Verdict]) -> [Notice] {
  verdicts.flat_map(verdict => match verdict.fate {
    :accepted(_) => []
    :repeated(batch) => [Notice.repeated(verdict.name, batch.sample_count())]
    :rejected(reason) => [Notice.rejected(verdict.name, reason)]
  })
}

// Whether the verdict follows from the file of that name, and the batches accepted before it.
spec fn is_right(verdict: Verdict, earlier: [Accepted], allows_resends: Bool) -> Bool {
  if begins_with_dot(verdict.name) {
    verdict.fate is :rejected(:dot_name)
  } else if verdict.fate is :rejected(:unreadable(reason)) {
    has_failed_to_read(verdict.name, reason)
  } else {
    any io.Folder.open(_, name) returned file {
      name == verdict.name and is_read_from(file.name, verdict.fate) and every contents: List<u8> {
        if io.holds(file.name, contents) {
          is_fate_of(verdict.fate, contents, earlier, allows_resends)
        }
      }
    }
  }
}

// Batch.read's claims say that its batch is from one version of a file, even one that changes.
spec fn is_read_from(name: Str, fate: Fate) -> Bool {
  if fate is :accepted(batch) | :repeated(batch) {
    any Batch.read(file) returned found { file.name == name and identical(found, batch) }
  } else {
    true
  }
}

spec fn has_failed_to_read(name: Str, reason: FsError) -> Bool {
  (any io.Folder.open(_, opened) failed error { opened == name and error.reason == reason })
    or any io.Folder.open(_, opened) returned file {
      opened == name and is_unreadable(file.name, reason)
    }
}

spec fn is_fate_of(fate: Fate, file: [u8], earlier: [Accepted], allows_resends: Bool) -> Bool {
  match fate {
    :accepted(batch) => decodes_to(file, batch) and not (allows_resends and repeats(batch, earlier))
    :repeated(batch) => decodes_to(file, batch) and allows_resends and repeats(batch, earlier)
    :rejected(:conflict(conflict)) => any batch: Batch {
      decodes_to(file, batch) and conflict.is_true_of(batch, earlier, allows_resends)
    }
    :rejected(:undecodable(problem)) => is_undecodable(file, problem)
    :rejected(:unsound(fault)) => has_fault(file, fault)
    :rejected(:dot_name | :unreadable(_)) => false
  }
}

spec fn is_opened(folder: io.Folder) -> Bool {
  any io.Folder.open_to_read(_) returned opened { opened.name == folder.name }
}

pub fn merge_folder(path: Path, allows_resends: Bool) -> Outcome {
  claim if succeeds { result.merged.allows_resends == allows_resends }

  // Each entry of the folder gets one verdict, and it's the right one.
  claim if succeeds {
    any io.Folder.list_names(_, below) returned names {
      below == "" and is_permutation(result.verdicts.map(verdict => verdict.name), names)
    }
  }

  claim if succeeds {
    every at, verdict in result.verdicts {
      is_right(verdict, accepted_in(result.verdicts[..at]), allows_resends)
    }
  }

  // The files are taken in order of name, byte by byte.
  claim if succeeds {
    every i in 1..result.verdicts.size {
      system.raw_name_bytes(result.verdicts[i - 1].name)
        <= system.raw_name_bytes(result.verdicts[i].name)
    }
  }

  // It's this folder whose entries are read, and no file of it can make the whole run fail.
  claim before io.Folder.open_to_read(opened) { opened == path }
  claim before io.Folder.list_names(from, _) { is_opened(from) }
  claim before io.Folder.open(from, _) { is_opened(from) }
  claim if fails {
    io.Folder.open_to_read failed _ or io.Folder.list_names failed _
  }

  // An entry whose name begins with a dot is never opened.
  claim before io.Folder.open(_, name) { not begins_with_dot(name) }

  // However large a file is, no read asks for more than the longest header.
  claim before io.File.read_exact(_, _, size) { size <= 16 + 12 * 65_535 }
  claim never uses files except [
    io.Folder.open_to_read,
    io.Folder.list_names,
    io.Folder.open,
    io.File.size,
    io.File.stat,
    io.File.read_exact,
  ]

  folder = io.Folder.open_to_read(path)
  var outcome = Outcome {
    merged: Merged.new(allows_resends),
    notices: [],
    samples_sent: 0,
    verdicts: proof_only([]),
  }

  // This order decides which batch is a hub's previous one. The listing's own order differs from it
  // where a name isn't UTF-8.
  names = folder.list_names().sorted_by(name => system.raw_name_bytes(name))
  for done, name in names {
    invariant outcome.merged.allows_resends == allows_resends
    invariant outcome.verdicts.map(verdict => verdict.name) == names[..done]
    invariant every at, verdict in outcome.verdicts {
      is_right(verdict, accepted_in(outcome.verdicts[..at]), allows_resends)
    }

    outcome.add_file(folder, name)
  }

  outcome
}

fn Outcome.add_file(edit self, folder: io.Folder, name: Str) {
  claim @verdicts.last() is some(verdict)
    and identical(@verdicts, old @verdicts + [verdict])
    and verdict.name == name
    and is_right(verdict, old @merged.accepted, @merged.allows_resends)
  claim Decoder.decode.calls.size <= 1

  fate = merge_file(edit @merged, folder, name)
  @verdicts = proof_only(@verdicts + [Verdict { name, fate }])
  match take fate {
    :accepted(batch) => @samples_sent += batch.sample_count()
    :repeated(batch) => {
      @samples_sent += batch.sample_count()
      @notices.push(:repeated(name, batch.sample_count()))
    }
    :rejected(reason) => @notices.push(:rejected(name, reason))
  }
}

fn merge_file(edit merged: Merged, folder: io.Folder, name: Str) -> Fate {
  // This may be an upload in progress, which would sort before its hub's earlier batches.
  if name.starts_with(".") { return :rejected(:dot_name) }

  batch = Batch.read(folder.open(name)) catch failure {
    return :rejected(match failure {
      io.Error(error) => :unreadable(error.reason)
      Undecodable(problem) => :undecodable(problem)
      Fault(fault) => :unsound(fault)
    })
  }

  added = merged.add(name, batch) catch conflict { return :rejected(:conflict(conflict)) }
  match added {
    :accepted => :accepted(batch)
    :repeated => :repeated(batch)
  }
}
