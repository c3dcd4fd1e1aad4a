// The stored data, and the rules that every change to it follows.
import sha256 { Sha256 }
import server/private_rows { Private }
import server/saved_state { Tx }
import server/store
import ./access { Viewer }
import ./findings { races_just, reports_just }
import ./race_names { RaceNames }
import ./verdicts

// A project's name is used in paths, where "." and ".." would mean something else.
pub type ProjectName = Text where is_project_name(it), "must be 1 to 100 letters, digits, - or _"

fn is_project_name(name: Str) -> Bool {
  1 <= name.size <= 100 and name.bytes.all(c => c.is_letter() or c.is_digit() or c is '-' | '_')
}

// Whatever the build script calls this version of the program.
pub type Commit = Text where 1 <= it.size <= 200

pub data Submission {
  project: ProjectName,
  commit: Commit?,
  submitted_at: Moment,
  source_bytes: Size,
  report_count: Size,
  baseline: Text?,  // The id of the submission that it was compared with.
  new_report_count: Size,
  race_count: Size = 0,
  new_race_count: Size = 0,
}

pub fn Submission.has_passed(self) -> Bool { @new_report_count == 0 and @new_race_count == 0 }

// The large part of a submission, which is kept on disk. Its witness paths can be far larger than
// its source, so they aren't stored, and are worked out again when they're asked for.
pub data Contents {
  source: List<u8>,
  reported: List<Text>,  // The names of the reported functions.
  new: List<Text>,       // Those of them that the baseline didn't report.
  races: RaceNames = RaceNames {},
  new_races: List<Size> = [],  // The indexes of those that the baseline didn't have.
}

pub type Digest = [u8; 32]

// Tells contents apart without reading them from the disk. It leaves out the reports and races
// themselves, which follow from the source.
pub fn Contents.digest(self) -> Digest {
  var hash = Sha256()
  hash.add(@source)
  hash.add(@new.join(" "))
  for index in @new_races { hash.add(u64(index).le_bytes()) }
  hash.digest()
}

pub data Baseline { submission: Text }

// A row's owner, and then its id or, for a baseline, its project.
pub type RowKey = (Text, Text)

pub data SubmissionIndexes {
  source_bytes: store.Index<Text>,
  commit: store.Index<(Text, Text)>,  // By owner, and then by commit.
}

pub SubmissionIndexes is store.Indexes<RowKey, Private<Submission>> {
  fn add_keys(edit self, key: RowKey, stored: Private<Submission>) {
    bytes = stored.read_for_index(@source_bytes).source_bytes
    @source_bytes.add_amount(key.0, bytes)
    commit = copy stored.read_for_index(@commit).commit else return
    @commit.add((key.0, commit))
  }
}

pub data ContentsIndexes { digest: store.Index<(Text, Digest)> }

pub ContentsIndexes is store.Indexes<RowKey, Private<Contents>> {
  fn add_keys(edit self, key: RowKey, stored: Private<Contents>) {
    digest = stored.read_for_index(@digest).digest()
    @digest.add((key.0, digest))
  }
}

pub data BaselineIndexes { submission: store.Index<RowKey> }

pub BaselineIndexes is store.Indexes<RowKey, Private<Baseline>> {
  fn add_keys(edit self, key: RowKey, stored: Private<Baseline>) {
    id = copy stored.read_for_index(@submission).submission
    @submission.add((key.0, id))
  }
}

// Any module can find, count, save and remove a `Private` row, but can only look inside one through
// access.stet.
pub type State {
  pub submissions: store.Table<RowKey, Private<Submission>, store.InMemory, SubmissionIndexes> =
    store.Table(),
  // Only `add_submission` adds to this, so its names are always what the analysis found.
  pub readonly contents: store.Table<RowKey, Private<Contents>, store.OnDisk, ContentsIndexes> =
    store.Table(),
  pub baselines: store.Table<RowKey, Private<Baseline>, store.InMemory, BaselineIndexes> =
    store.Table(),
}

pub State is store.Tables

pub const database = saved_state.Database<State>.new()

const max_submissions = 10_000
const max_source_bytes_kept = 1 << 30

pub fn State.add_submission(
  edit self,
  viewer: Viewer,
  id: Str,
  take submission: Submission,
  take contents: Contents,
) {
  proved require reports_just(contents.source, contents.reported)
  proved require races_just(contents.source, contents.races)

  // The saved names are those that the saved source reports.
  claim @contents.row(viewer.key(id)) is some(row)
    and access.open(viewer, row) is some(saved)
    and saved.source == (old contents).source
    and reports_just(saved.source, saved.reported)
    and races_just(saved.source, saved.races)

  @submissions.insert(viewer.key(id), Private(viewer.member(), submission))
  @contents.insert(viewer.key(id), Private(viewer.member(), contents))
}

pub fn State.remove_submission(edit self, key: RowKey) {
  @submissions.remove(key)
  @contents.remove(key)
}

// Deletes some of a removed member's rows, and returns whether any are left. The batches are small
// because the rules read each row that's removed. The library calls it as that member.
pub fn State.remove_member(edit self, edit tx: Tx, _member_id: Str) -> Bool {
  // A new table won't compile until it's listed here.
  State { submissions: _, contents: _, baselines: _ } = self
  _ = @baselines.remove_range(:under(tx.user_id))
  for key in @submissions.all().under(tx.user_id).limit(8).keys() { @remove_submission(key) }
  @submissions.count_under(tx.user_id) > 0
}

// Whether a change touched only this member's rows, and left them as the owner of each.
fn has_only_own_changes<T: Equal + Copy + Owned, In: store.Place<Private<T>>, By: store.Indexes<RowKey, Private<T>>>(
  before: store.Table<RowKey, Private<T>, In, By>,
  after: store.Table<RowKey, Private<T>, In, By>,
  member: Str,
) -> Bool {
  after.all_changes(before, ((owner, _), _, row) => {
    owner == member and (row is none or row?.owner == member)
  })
}

pub State is saved_state.Stored {
  keeps_members = true

  // This runs after every change, whichever route or job made it. If a rule is broken, nothing is
  // saved.
  fn rules(before: State, after: State, edit tx: Tx) {
    // A new table won't compile until it's listed here.
    State { submissions, contents, baselines } = after
    member = copy tx.user_id

    only_own_rows = has_only_own_changes(before.submissions, submissions, member)
      and has_only_own_changes(before.contents, contents, member)
      and has_only_own_changes(before.baselines, baselines, member)
    kept_only_own_rows = tx.keeps_rule("a member can change only their own rows", only_own_rows)
    proved require kept_only_own_rows

    have_contents = submissions.all_changes(before.submissions, (key, _, row) => {
      contents.has(key) == (row is not none)
    })

    have_submissions = contents.all_changes(before.contents, (key, _, row) => {
      submissions.has(key) == (row is not none)
    })

    is_whole = have_contents and have_submissions
    kept_whole =
      tx.keeps_rule("a submission and its contents are saved and removed together", is_whole)
    proved require kept_whole

    is_unedited = submissions.all_changes(
      before.submissions,
      (_, was, now) => was is none or now is none,
    ) and contents.all_changes(before.contents, (_, was, now) => was is none or now is none)
    kept_unedited = tx.keeps_rule("a submission is never edited", is_unedited)
    proved require kept_unedited

    viewer = access.writer_for(tx)
    is_same_project = baselines.all_changes(before.baselines, ((owner, project), _, row) => {
      stored = row else return true
      baseline = access.open(viewer, stored) else return false
      submissions.get((owner, baseline.submission)) is some(chosen)
        and access.open(viewer, chosen)?.project == project
    })

    kept_same_project =
      tx.keeps_rule("a baseline is a submission to the same project", is_same_project)
    proved require kept_same_project

    // Otherwise a build that failed could pass when it's run again.
    is_submitting = not submissions.all_changes(before.submissions, (_, _, row) => row is none)
    moves_no_baseline = baselines.all_changes(before.baselines, (_, _, _) => false)
    kept_baselines_still =
      tx.keeps_rule("submitting moves no baseline", not is_submitting or moves_no_baseline)
    proved require kept_baselines_still

    if not tx.skips_proof {
      proved require verdicts.are_right(before, after, viewer)
    }

    keeps_baselines = submissions.all_changes(before.submissions, (key, _, row) => {
      row is not none or baselines.count_by(it => it.submission, key) == 0
    })

    tx.guard_rule(
      "a baseline's submission isn't removed",
      keeps_baselines,
      message: "This submission is its project's baseline. Move or delete the baseline first.",
    )

    bytes = submissions.sum_by(it => it.source_bytes, member)
    tx.guard_rule(
      "a member keeps at most 1 GiB of source",
      bytes <= max_source_bytes_kept
        or bytes <= before.submissions.sum_by(it => it.source_bytes, member),
      message: "Your submissions take too much space. Delete some old ones.",
    )

    count = submissions.count_under(member)
    tx.guard_rule(
      "a member has at most 10,000 submissions",
      count <= max_submissions or count <= before.submissions.count_under(member),
      message: "You have too many submissions. Delete some old ones.",
    )
  }
}
