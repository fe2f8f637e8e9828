// Adds a manifest to the room's folder, as a log of its own.
import codec
import io
import sha256
import system
import uuid
import ./manifests { Manifest, Unclear }
import ./notes { Note, Receipt, Rejection }
import ./production { Name, Production }
import ./room { read_production }
import ./transcripts

// What a manifest is taken to tell of.
pub type ImportKind = card | copy_of_card

// `folder` is the one that holds the manifest's ascmhl folder, if it's in one.
data Request { kind: ImportKind, label: Name, folder: Name? }

data Outcome { log: Text, files: Size, is_repeat: Bool }

data Refusal { reason: Text }

// Says what happened, and returns the exit code.
pub fn run(room: Path, kind: ImportKind, label: Name, manifest: Path) -> u8 {
  claim never uses files except [files.read, io.save_new, io.sync_parent]
  claim io.save_new.calls.size <= 1

  outcome = import_manifest(room, kind, label, manifest) catch e {
    reason = match e {
      production.Invalid(invalid) => "production.json: {invalid.reason}"
      Refusal(refusal) => copy refusal.reason
      io.Error(error) => "{error}"
    }

    return io.report(1, "wipeboard: {manifest} wasn't imported: {system.unquoted_line(reason)}")
  }

  verb = if outcome.is_repeat { "Already imported" } else { "Imported" }
  Console.print("{verb} {outcome.files.with_noun("file", "files")} as {outcome.log}")
  0
}

fn import_manifest(room: Path, kind: ImportKind, label: Name, path: Path) -> Outcome {
  claim if Request.transcribe failed _ { fails }
  claim after Request.transcribe(_, _, _) failed _ { leave_problem called }

  production = read_production(room)
  source = io.read(path)
  real_path = io.real_path(path)
  request = Request { kind, label, folder: holder_of(real_path) }

  // The name depends on the bytes alone, so however many imports run at once, only one can have it.
  log = "import-{codec.hex(sha256.sha256(source)[..16])}.jsonl"
  if io.exists("{room}/{log}") { return request.repeat(room, log, production) }

  (files, text) = request.transcribe(source, production) catch e {
    leave_problem(room, Rejection { manifest: real_path, card: label, reason: e.reason })
    fail Refusal { reason: e.reason }
  }

  io.save_new("{room}/{log}", text) catch io.Error { reason: :exists, .. } {
    return request.repeat(room, log, production)
  }

  Outcome { log, files, is_repeat: false }
}

// Each rejection has a log of its own, so an old dismissal never covers a new one, and the manifest
// stays unused.
fn leave_problem(room: Path, rejection: Rejection) {
  log = "refused-{uuid.v4(Random.bytes(16))}.jsonl"
  io.save_new("{room}/{log}", "{Note.refused(rejection).to_json(Clock.now())}\n") catch e {
    fail Refusal { reason: "{rejection.reason}, and the boards couldn't be told: {e}" }
  }
}

fn holder_of(real_path: Str) -> Name? {
  holder = try real_path.cut_last('/').0.strip_suffix("/ascmhl")
  Name.of(if holder.is_empty() { "/" } else { holder })
}

// Returns the number of files, and the log, whose first line is its receipt.
fn Request.transcribe(self, source: [u8], production: Production) -> (Size, Text) {
  manifest = Manifest.parse(source, production.hash)
  var receipt = Receipt { card: @label, files: manifest.files.size }
  lines = match @kind {
    :card => [transcripts.of_card(manifest, @label)]
    :copy_of_card => {
      folder = @folder else fail Unclear { reason: "it's a copy's, and isn't in an ascmhl folder" }
      receipt.folder = folder
      transcripts.of_copy(manifest, @label, folder)
    }
  }

  var text = "{Note.imported(receipt).to_json(manifest.created)}\n"
  for line in lines { text.add("{line.to_json()}\n") }
  (manifest.files.size, text)
}

// The manifest already has a log, so anything but the same import again is refused.
fn Request.repeat(self, room: Path, log: Str, production: Production) -> Outcome {
  some(:imported(receipt)) = Note.parse(io.read("{room}/{log}").cut('\n').0)
    else fail Refusal { reason: "it was imported as {log}, which has been changed since" }

  if not @is_same_as(receipt, production) {
    used_as = receipt.folder.map(folder => "the copy in {folder}") else "the inventory"
    fail Refusal { reason: "{log} already has it as {used_as}, for {receipt.card}" }
  }

  io.sync_parent("{room}/{log}")  // The first import may have been killed just before it did this.
  Outcome { log, files: receipt.files, is_repeat: true }
}

fn Request.is_same_as(self, receipt: Receipt, production: Production) -> Bool {
  if @label != receipt.card { return false }
  used = receipt.folder else return @kind is :card
  (:copy_of_card, some(folder)) = (@kind, @folder) else return false
  folder == used or (production.locate(folder) is some(place) and production.locate(used) == place)
}
